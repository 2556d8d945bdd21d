// Helpers that build lives for the tests.
import random
import time { Date }
import ./draft { Draft }
import ./life { Life, Span, Theme }
import ./timeline { Timeline }
import ./weeks

pub fn day(text: Str) -> Date { Date.parse(text) else panic("not a date") }

pub fn span(theme: Theme, name: Str, start: Str, end: Str = "") -> Span {
  Span { id: "{name} {start}", theme, name, start: day(start), end: Date.parse(end) }
}

// This person's weeks start on January 1, 8, 15, 22 and 29 of 2000.
pub fn born_in_2000(spans: [Span]) -> Life {
  var life = Life(day("2000-01-01"))
  for entered in spans { life.put(entered) }
  life
}

// A span that fills whole weeks of that person's life.
pub fn over_weeks(theme: Theme, name: Str, first: Int, last: Int? = none) -> Span {
  birth = day("2000-01-01")
  end = last.map(week => weeks.last_day(birth, week))
  Span { id: "{name} {first}", theme, name, start: weeks.first_day(birth, first), end }
}

// That person's timeline, once they've lived this many weeks.
pub fn after_weeks(lived: Int, spans: [Span]) -> Timeline {
  Timeline(born_in_2000(spans), weeks.last_day(day("2000-01-01"), lived - 1))
}

pub type Days = Int where 0 <= it <= 4000
pub type Name = ash | birch | cedar

// A span to generate. There are few names and days, so that spans often meet.
pub data Sketch { theme: Theme, name: Name, start: Days, length: Days? }

// Its spans are in no order, and may start before the birth or after today.
pub fn sketched(sketches: [Sketch], days_old: Days) -> Timeline {
  birth = day("1996-02-29")
  var life = Life(birth)
  for i, sketch in sketches {
    start = weeks.days_after(birth, sketch.start - 30)
    end = sketch.length.map(days => weeks.days_after(start, days))
    life.put(Span { id: "{i}", theme: sketch.theme, name: sketch.name.name, start, end })
  }

  Timeline(life, weeks.days_after(birth, days_old))
}

// A life of 40 to 90 years, with up to 60 spans. Generated lists and numbers lean small, so this
// grows from a seed. Its dates bunch around a few moments, as real ones do, and those may be
// before the birth or after today.
pub fn long_life(seed: u32) -> Timeline {
  var rng = random.new(seed)
  (today, days_old) = (day("2027-03-01"), 14_610 + rng.below(18_263))
  birth = weeks.days_after(today, -days_old)
  moments = List.filled_by(2 + rng.below(30), _ => rng.below(days_old + 2000) - 500)
  spread = [1, 14, 150][rng.below(3)]
  var life = Life(birth)
  for i in 0..rng.below(61) {
    days = List.filled_by(2, _ => moments[rng.below(moments.size)] + rng.below(spread)).sorted()
    end = if rng.chance(0.9) { some(weeks.days_after(birth, days[1])) } else { none }
    (theme, name) = (Theme.all[rng.below(4)], "Name {rng.below(5)}")
    life.put(Span { id: "{i}", theme, name, start: weeks.days_after(birth, days[0]), end })
  }

  Timeline(life, today)
}

// Someone born on June 14, 1967, whose spans are typed as in the form: a name, From and Until.
pub fn born_in_1967(theme: Theme, typed: [(Text, Text, Text)]) -> Life {
  var life = Life(day("1967-06-14"))
  for i, (name, from, until) in typed {
    draft = Draft { id: "{i}", theme, name, from, until }
    life.put(draft.to_span(life.birth) catch _ { panic("the span has a mistake") })
  }

  life
}

pub fn seven_companions() -> Life {
  born_in_1967(:companion, [
    ("Mum", "1967", "2015"),
    ("Dad", "1967", "2004"),
    ("Pete", "1986", "1990"),
    ("David", "1993", ""),
    ("Amy", "1997", ""),
    ("Tom", "2000", ""),
    ("Rex", "2009", "2021"),
  ])
}

pub fn eight_homes() -> Life {
  born_in_1967(:home, [
    ("Hull", "1967", "1975"),
    ("Derby", "1975", "1985"),
    ("Bristol", "1985", "1988"),
    ("Brixton", "1988", "1991"),
    ("Hackney", "1991", "1996"),
    ("Reading", "1996", "2009"),
    ("Oxford", "2009", "2019"),
    ("Lewes", "2019", ""),
  ])
}
