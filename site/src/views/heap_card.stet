// What's said of a heap while someone points at it.
import locale
import ../journal
import ../rules/direction
import ../rules/example
import ../rules/race { Overtaking, Race }
import ../rules/weeks
import ../wording
import ./race_chart { RaceChart }

pub view HeapCard(race: Race, heap: Size, rival_noun: Str) {
  live size = race.size_before(heap, race.lived)
  live story = race.story_of(heap)
  live shared = race.heaps[heap].threads().filter(it => journal.timeline.weeks_with(it) > @size)

  <article class="heap-card">
    <header>
      <h3>{race.heaps[heap].label(journal.timeline, race.heaps)}</h3>
      <span>{wording.duration(@size)}</span>
    </header>
    if not @shared.is_empty() {
      <div class="totals">
        for thread in @shared {
          (name, total) =
            (journal.timeline.threads[thread].name, journal.timeline.weeks_with(thread))
          <p>"{direction.closed(name)} has {wording.weeks(total)} across all the heaps."</p>
        }
      </div>
    }
    if not @story.told.is_empty() {
      <RaceChart race={race} heap={heap} marks={@story.told}/>
      <ol>
        for i, overtaking in @story.told key i {
          <li class.to-come={not race.has_happened(overtaking)}>
            <span>{from_side_of(heap, race, overtaking)}</span>
            <time>{date_of(overtaking)}</time>
          </li>
        }
      </ol>
    }
    if @story.untold > 0 { <p>"And {@story.untold} more."</p> }
    if not @story.told.any(it => it.winner == heap) {
      <p>"It hasn’t overtaken another {rival_noun}, and isn’t on course to."</p>
    }
    if @story.told.any(it => not race.has_happened(it)) {
      <p>"Dates to come assume that life goes on as entered."</p>
    }
  </article>
}

// One sentence on the names' race, to go above the heaps.
pub fn headline(race: Race) -> Text {
  overtaking = race.headline() else return "Every week is in just one heap."
  (winner, loser) = (name_of(race, overtaking.winner), name_of(race, overtaking.loser))
  verb = if race.has_happened(overtaking) { "overtook" } else { "is on course to overtake" }
  "{winner} {verb} {loser} on {date_and_age(overtaking)}."
}

// The same while a name is followed. Its heap is the first.
pub fn halves_headline(race: Race) -> Text {
  name = name_of(race, 0)
  whose = if journal.is_example { "{example.name}’s" } else { "your" }
  overtaking = race.headline() else {
    own = race.size_before(0, race.lived)
    return "{name} has {own.with_commas()} of {whose} {wording.weeks(race.lived)}."
  }

  verb = verb_for_half(overtaking.winner == 0, race.has_happened(overtaking))
  "{name} {verb} half of {whose} life on {date_and_age(overtaking)}."
}

table verb_for_half(is_win: Bool, has_happened: Bool) -> Str {
  true  | true  => "passed"
  true  | false => "will pass"
  false | true  => "fell below"
  false | false => "will fall below"
}

fn date_and_age(overtaking: Overtaking) -> Text {
  age = weeks.age_on(journal.life.birth, journal.timeline.first_day(overtaking.week))
  "{date_of(overtaking)}, at age {age}"
}

fn from_side_of(heap: Size, race: Race, overtaking: Overtaking) -> Text {
  is_win = overtaking.winner == heap
  rival = name_of(race, if is_win { overtaking.loser } else { overtaking.winner })
  "{verb_for(is_win, race.has_happened(overtaking))} {rival}"
}

table verb_for(is_win: Bool, has_happened: Bool) -> Str {
  true  | true  => "Overtook"
  true  | false => "Will overtake"
  false | true  => "Overtaken by"
  false | false => "Will be overtaken by"
}

fn name_of(race: Race, heap: Size) -> Text {
  label = race.heaps[heap].label(journal.timeline, race.heaps)
  if race.heaps[heap].threads().is_empty() { "“{label}”" } else { label }
}

fn date_of(overtaking: Overtaking) -> Text {
  locale.date(journal.timeline.first_day(overtaking.week))
}
