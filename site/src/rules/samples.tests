// Helpers that build lives for the tests.
import time { Date }
import ./life { Life, Span, Theme }
import ./timeline { Timeline }
import ./weeks

pub fn day(text: Str) -> Date { Date.parse(text) else panic("not a date") }

pub fn span(theme: Theme, name: Str, start: Str, end: Str = "") -> Span {
  Span { id: "{name} {start}", theme, name, start: day(start), end: Date.parse(end) }
}

// This person's weeks start on January 1, 8, 15, 22 and 29 of 2000.
pub fn born_in_2000(spans: [Span]) -> Life {
  var life = Life(day("2000-01-01"))
  for entered in spans { life.put(entered) }
  life
}

// A span that fills whole weeks of that person's life.
pub fn over_weeks(theme: Theme, name: Str, first: Int, last: Int? = none) -> Span {
  birth = day("2000-01-01")
  end = last.map(week => weeks.last_day(birth, week))
  Span { id: "{name} {first}", theme, name, start: weeks.first_day(birth, first), end }
}

// That person's timeline, once they've lived this many weeks.
pub fn after_weeks(lived: Int, spans: [Span]) -> Timeline {
  Timeline(born_in_2000(spans), weeks.last_day(day("2000-01-01"), lived - 1))
}

pub type Days = Int where 0 <= it <= 4000
pub type Name = ash | birch | cedar

// A span to generate. There are few names and days, so that spans often meet.
pub data Sketch { theme: Theme, name: Name, start: Days, length: Days? }

// Its spans are in no order, and may start before the birth or after today.
pub fn sketched(sketches: [Sketch], days_old: Days) -> Timeline {
  birth = day("1996-02-29")
  var life = Life(birth)
  for i, sketch in sketches {
    start = weeks.days_after(birth, sketch.start - 30)
    end = sketch.length.map(days => weeks.days_after(start, days))
    life.put(Span { id: "{i}", theme: sketch.theme, name: sketch.name.name, start, end })
  }

  Timeline(life, weeks.days_after(birth, days_old))
}
