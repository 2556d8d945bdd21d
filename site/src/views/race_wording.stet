// How the headline and the cards speak of a race's runners and dates.
import locale
import ../journal
import ../rules/race { Overtaking, Race }

pub fn label_of(race: Race, heap: Size) -> Text {
  race.heaps[heap].label(journal.timeline, race.heaps)
}

// Within a sentence, a label that isn't a name goes in quotes.
pub fn mention(race: Race, heap: Size) -> Text {
  label = label_of(race, heap)
  if race.heaps[heap].threads().is_empty() { "“{label}”" } else { label }
}

pub fn date_of(overtaking: Overtaking) -> Text {
  locale.date(journal.timeline.first_day(overtaking.week))
}
