// An invented life, which the page shows until someone begins their own.
import time { Date }
import ./life { Life, Span, Theme }

pub const name = "Nora"

const entries: List<(Theme, Text, Text, Text)> = [
  (:home, "Whitby", "1977-11-19", "1985-08-23"),
  (:home, "Leeds", "1985-08-24", "1996-09-20"),
  (:home, "Glasgow", "1996-09-21", "2000-07-31"),
  (:home, "London", "2001-04-07", "2013-02-28"),
  (:home, "Leeds", "2013-03-01", "2016-08-19"),
  (:home, "Lisbon", "2016-08-20", ""),
  (:school, "West Cliff Infants", "1982-09-06", "1985-07-19"),
  (:school, "Moortown Primary", "1985-09-03", "1989-07-21"),
  (:school, "Roundhay School", "1989-09-05", "1996-06-21"),
  (:school, "Art school", "1996-09-30", "2000-06-16"),
  (:job, "The record shop", "1997-10-04", "2000-07-15"),
  (:job, "Harbour Press", "2001-04-23", "2013-01-25"),
  (:job, "Freelance", "2010-05-03", "2016-07-29"),
  (:job, "Estúdio Azul", "2016-09-05", ""),
  (:companion, "Biscuit the dog", "1989-08-12", "1996-02-09"),
  (:companion, "Callum", "1998-02-14", "2003-10-05"),
  (:companion, "Tiago", "2007-06-23", ""),
  (:companion, "Inês", "2013-04-11", ""),
]

pub fn life() -> Life {
  var made = Life(day("1977-11-19"))
  for i, (theme, label, start, end) in entries {
    made.put(Span { id: "{i}", theme, name: label, start: day(start), end: Date.parse(end) })
  }

  made
}

fn day(text: Str) -> Date { Date.parse(text) else panic("the example has a bad date") }
