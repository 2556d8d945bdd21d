// The line above the tiles, which says what they show.
import ../journal
import ../rules/chapters { Grain }
import ../rules/example
import ../rules/race { Overtaking, Race }
import ../rules/weeks
import ../scene
import ../wording
import ./race_wording { date_of, mention }

pub view Caption() {
  <div class="caption">
    <p>
      if scene.headline_race is some(race) {
        <AboutRace race={race}/>
      } else if scene.chosen is :chapters {
        <AboutChapters/>
      } else {
        <AboutWeeks/>
      }
    </p>
    if scene.chosen is :chapters { <GrainButtons/> }
  </div>
}

view AboutWeeks() {
  if journal.life.spans.is_empty() {
    <strong>"These are your weeks, a year to a row."</strong>
    " Add a home, a school, a job or a companion to color them in."
  } else {
    <strong>"Each tile is a week, and each row is a year."</strong>
    " Stripes are things that overlap, and dots lead to the big birthday."
  }
}

view AboutChapters() {
  found = journal.chapters.size - 1

  <strong>
    if found == 0 { "No chapters yet." } else { "{found.with_noun("chapter", "chapters")}." }
  </strong>
  " A chapter begins where several things changed within four months."
  if journal.chapters.any(it => it.starts_at_a_cut) { " A very long one is cut in two." }
}

view GrainButtons() {
  <div class="segmented" role="group" aria-label="How many chapters">
    for grain in Grain.all {
      <button
        class="small"
        aria-pressed={journal.grain == grain}
        on.click={scene.choose_grain(grain)}
      >
        {grain.label}
      </button>
    }
  </div>
}

view AboutRace(race: Race) {
  match race.contest {
    :names(theme) if not journal.life.spans.any(it => it.theme == theme) => {
      <strong>"No {theme.noun}s yet."</strong>
      " Add one, and its weeks will get a heap of their own."
    }
    :names(_) | :heaps(_) => {
      <strong>{overtaking_headline(race)}</strong>
      " Point at a heap for its story."
    }
    :halves(_) => {
      <strong>{halves_headline(race)}</strong>
      " Press the name again for all the heaps."
    }
  }
}

fn overtaking_headline(race: Race) -> Text {
  overtaking = race.headline() else return "Every week is in just one heap."
  (winner, loser) = (mention(race, overtaking.winner), mention(race, overtaking.loser))
  verb = if race.has_happened(overtaking) { "overtook" } else { "is on course to overtake" }
  "{winner} {verb} {loser} on {date_and_age(overtaking)}."
}

// The followed name's heap is the first.
fn halves_headline(race: Race) -> Text {
  name = mention(race, 0)
  whose = if journal.is_example { "{example.name}’s" } else { "your" }
  overtaking = race.headline() else {
    own = race.size_before(0, race.lived)
    return "{name} has {own.with_commas()} of {whose} {wording.weeks(race.lived)}."
  }

  verb = verb_for_half(overtaking.winner == 0, race.has_happened(overtaking))
  "{name} {verb} half of {whose} life on {date_and_age(overtaking)}."
}

table verb_for_half(is_win: Bool, has_happened: Bool) -> Str {
  true  | true  => "passed"
  true  | false => "will pass"
  false | true  => "fell below"
  false | false => "will fall below"
}

fn date_and_age(overtaking: Overtaking) -> Text {
  age = weeks.age_on(journal.life.birth, journal.timeline.first_day(overtaking.week))
  "{date_of(overtaking)}, at age {age}"
}
