// What's said of a heap while someone points at it.
import ../journal
import ../rules/race { Contest, Overtaking, Race }
import ../scene
import ../wording
import ./race_chart { RaceChart }
import ./race_wording { date_of, label_of, mention }

// A followed name's heap also runs among the names, and its card tells of that race.
pub view HeapCard(race: Race, heap: Size) {
  if scene.name_race is some(names) and names.place_of(race.heaps[heap].contents) is some(place) {
    <Story race={names} heap={place}/>
  } else {
    <Story race={race} heap={heap}/>
  }
}

view Story(race: Race, heap: Size) {
  live size = race.size_before(heap, race.lived)
  live story = race.story_of(heap)
  live shared = race.heaps[heap].threads().filter(it => journal.timeline.weeks_with(it) > @size)

  <article class="heap-card">
    <header>
      <h3>{label_of(race, heap)}</h3>
      <span>{wording.duration(@size)}</span>
    </header>
    if not @shared.is_empty() {
      <div class="totals">
        for thread in @shared {
          (name, total) =
            (journal.timeline.threads[thread].label(), journal.timeline.weeks_with(thread))
          <p>"{name} has {wording.weeks(total)} across all the heaps."</p>
        }
      </div>
    }
    if not @story.told.is_empty() {
      <RaceChart race={race} heap={heap} marks={@story.told}/>
      <ol>
        for i, overtaking in @story.told key i {
          <li class.to-come={not race.has_happened(overtaking)}>
            <span>{from_side_of(heap, race, overtaking)}</span>
            <time>{date_of(overtaking)}</time>
          </li>
        }
      </ol>
    }
    if @story.untold > 0 { <p>"And {@story.untold} more."</p> }
    if not @story.told.any(it => it.winner == heap) {
      <p>"It hasn’t overtaken another {rival_noun(race.contest)}, and isn’t on course to."</p>
    }
    if @story.told.any(it => not race.has_happened(it)) {
      <p>"Dates to come assume that life goes on as entered."</p>
    }
  </article>
}

table rival_noun(contest: Contest) -> Str {
  :names(_)               => "name"
  :heaps(_) or :halves(_) => "heap"
}

fn from_side_of(heap: Size, race: Race, overtaking: Overtaking) -> Text {
  is_win = overtaking.winner == heap
  rival = mention(race, if is_win { overtaking.loser } else { overtaking.winner })
  "{verb_for(is_win, race.has_happened(overtaking))} {rival}"
}

table verb_for(is_win: Bool, has_happened: Bool) -> Str {
  true  | true  => "Overtook"
  true  | false => "Will overtake"
  false | true  => "Overtaken by"
  false | false => "Will be overtaken by"
}
