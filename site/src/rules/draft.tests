import ./samples { born_in_2000, day, span }

fn typed(name: Str, from: Str, until: Str) -> Span {
  Draft { id: "1", theme: :job, name, from, until }.to_span(day("2000-01-01"))
}

test "rough dates take in the whole of their month or year" {
  job = typed(" Bakery ", "2018", "2018")
  expect (job.name, job.start, job.end) == ("Bakery", day("2018-01-01"), some(day("2018-12-31")))
  expect typed("Bakery", "2018", " ").end is none
  expect Draft.of(job).to_span(day("2000-01-01")) == job
}

test "each mistake in a span is named" {
  expect typed(" ", "2018", "") fails Mistake.no_name
  expect typed("A", "", "") fails Mistake.unclear_start
  expect typed("A", "2018", "later") fails Mistake.unclear_end
  expect typed("A", "2 May 2018", "1 May 2018") fails Mistake.backward
  expect typed("A", "1990", "1999") fails Mistake.before_birth
}

test "a birth is between 1900 and today" {
  today = day("2027-03-01")
  expect check_birth(today, today) == today
  expect check_birth(none, today) fails Mistake.no_birth
  expect check_birth(day("2027-03-02"), today) fails Mistake.birth_in_future
  expect check_birth(day("1899-12-31"), today) fails Mistake.birth_too_early
}

test "a new span starts where its theme left off" {
  life =
    born_in_2000([span(:job, "B", "2020-01-01", end: "2021-12-31"), span(:job, "A", "2018-01-01")])
  starts = Theme.all.map(theme => Draft.next_in(life, theme, "new").from)
  expect starts == ["1 Jan 2000", "", "1 Jan 2022", ""]
}

test "a span that's being renamed doesn't overlap its old self" {
  leeds = span(:home, "Leeds", "2000-01-01")
  renamed = Draft { ..Draft.of(leeds), name: "York" }
  expect renamed.overlapped_names(born_in_2000([leeds])).is_empty()
  expect Draft { ..renamed, id: "new" }.overlapped_names(born_in_2000([leeds])) == ["Leeds"]
}

test "a span may last one day, or end on the day of birth" {
  expect typed("A", "2 May 2018", "2 May 2018").end == day("2018-05-02")
  expect typed("A", "1990", "1 Jan 2000").end == day("2000-01-01")
}

test "moving in on the day of moving out isn't an overlap, but sharing a bare year is" {
  life = born_in_2000([span(:home, "Leeds", "2000-01-01", end: "2013-12-31")])
  york = Draft { id: "new", theme: :home, name: "York", from: "31 Dec 2013" }
  expect york.overlapped_names(life).is_empty()
  expect Draft { ..york, from: "2013" }.overlapped_names(life) == ["Leeds"]
}
