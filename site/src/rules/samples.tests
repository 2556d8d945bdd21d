// Helpers that build lives for the tests.
import time { Date }
import ./life { Life, Span, Theme }

pub fn day(text: Str) -> Date { Date.parse(text) else panic("not a date") }

pub fn span(theme: Theme, name: Str, start: Str, end: Str = "") -> Span {
  Span { id: "{name} {start}", theme, name, start: day(start), end: Date.parse(end) }
}

// This person's weeks start on January 1, 8, 15, 22 and 29 of 2000.
pub fn born_in_2000(spans: [Span]) -> Life {
  var life = Life(day("2000-01-01"))
  for entered in spans { life.put(entered) }
  life
}
