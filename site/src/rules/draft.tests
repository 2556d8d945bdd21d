import random
import ./chapters
import ./race { Race }
import ./timeline { Timeline }
import ./samples { born_in_2000, day, span }

fn typed(name: Str, from: Str, until: Str) -> Span {
  Draft { id: "1", theme: :job, name, from, until }.to_span(day("2000-01-01"))
}

test "rough dates take in the whole of their month or year" {
  job = typed(" Bakery ", "2018", "2018")
  expect (job.name, job.start, job.end) == ("Bakery", day("2018-01-01"), some(day("2018-12-31")))
  expect typed("Bakery", "2018", " ").end is none
  expect Draft.of(job).to_span(day("2000-01-01")) == job
}

test "each mistake in a span is named" {
  expect typed(" ", "2018", "") fails Mistake.no_name
  expect typed("A", "", "") fails Mistake.unclear_start
  expect typed("A", "2018", "later") fails Mistake.unclear_end
  expect typed("A", "2 May 2018", "1 May 2018") fails Mistake.backward
  expect typed("A", "1990", "1999") fails Mistake.before_birth
}

test "a birth is between 1900 and today" {
  today = day("2027-03-01")
  expect check_birth(today, today) == today
  expect check_birth(none, today) fails Mistake.no_birth
  expect check_birth(day("2027-03-02"), today) fails Mistake.birth_in_future
  expect check_birth(day("1899-12-31"), today) fails Mistake.birth_too_early
}

test "a new span starts where its theme left off" {
  life =
    born_in_2000([span(:job, "B", "2020-01-01", end: "2021-12-31"), span(:job, "A", "2018-01-01")])
  starts = Theme.all.map(theme => Draft.next_in(life, theme, "new").from)
  expect starts == ["1 Jan 2000", "", "1 Jan 2022", ""]
}

test "a span that's being renamed doesn't overlap its old self" {
  leeds = span(:home, "Leeds", "2000-01-01")
  renamed = Draft { ..Draft.of(leeds), name: "York" }
  expect renamed.overlapped_names(born_in_2000([leeds])).is_empty()
  expect Draft { ..renamed, id: "new" }.overlapped_names(born_in_2000([leeds])) == ["Leeds"]
}

test "a span may last one day, or end on the day of birth" {
  expect typed("A", "2 May 2018", "2 May 2018").end == day("2018-05-02")
  expect typed("A", "1990", "1 Jan 2000").end == day("2000-01-01")
}

test "moving in on the day of moving out isn't an overlap, but sharing a bare year is" {
  life = born_in_2000([span(:home, "Leeds", "2000-01-01", end: "2013-12-31")])
  york = Draft { id: "new", theme: :home, name: "York", from: "31 Dec 2013" }
  expect york.overlapped_names(life).is_empty()
  expect Draft { ..york, from: "2013" }.overlapped_names(life) == ["Leeds"]
}

test "the form gives the day that an Until means, even before there's a name" {
  derby = span(:home, "Derby", "2010-09-01")
  (life, hull) =
    (born_in_2000([derby]), Draft { id: "new", theme: :home, from: "2005", until: "2010" })
  expect hull.end_in(life) == day("2010-09-01")
  expect Draft { ..hull, from: each("", "Sep 2010") }.end_in(life) == day("2010-12-31")
  expect Draft { ..hull, id: derby.id }.end_in(life) == day("2010-12-31")
}

fn entered(drafts: [Draft]) -> Timeline {
  var life = born_in_2000([])
  for draft in drafts { life.put(draft.to_span(life.birth)) }
  Timeline(life, day("2006-01-01"))
}

test "a chapter that opens with endings isn't dated by a rough end's unused last day" {
  timeline = entered([
    Draft { id: "1", theme: :home, name: "Hull", from: "2000", until: "2002" },
    Draft { id: "2", theme: :home, name: "Derby", from: "2002" },
    Draft { id: "3", theme: :companion, name: "Ann", from: "2000", until: "2 Jan 2003" },
    Draft { id: "4", theme: :companion, name: "Bo", from: "2000", until: "2 Jan 2003" },
  ])

  expect chapters.propose(timeline, :natural)[1].first_day(timeline) == day("2003-01-02")
}

// It's written like 2003, 2003-02 or 2003-02-28. There are few of them, so that they often meet.
fn any_date(edit rng: random.Rng) -> Text {
  (month, day_of_month) = (["01", "02", "09", "12"][rng.below(4)], ["01", "02", "31"][rng.below(3)])
  whole = "{2000 + rng.below(4)}-{month}-{day_of_month}"
    .replace("02-31", "02-28")
    .replace("09-31", "09-30")
  whole.first_bytes([4, 7, 10][rng.below(3)])
}

fn first_day_of(date: Str) -> Text { "{date}-01-01".first_bytes(10) }

// Goes through the days of the Until, and stops at one on which a later span of the theme starts.
fn with_exact_days(draft: Draft, all: [Draft]) -> Draft {
  var exact = Draft { ..draft, from: first_day_of(draft.from) }
  if draft.until.is_empty() { return exact }
  starts = all.filter(it => it.theme == draft.theme).map(it => first_day_of(it.from))
  for date in day(first_day_of(draft.until)).through(day("2004-01-01")) {
    if not "{date}".starts_with(draft.until) { break }
    exact.until = "{date}"
    if exact.until > exact.from and starts.has(exact.until) { break }
  }

  exact
}

test "rough dates, entered in any order, give the life that their exact days do" (seed: u32) {
  set_time_limit(120s)
  var rng = random.new(seed), drafts = List<Draft>()
  for i in 0..2 + rng.below(9) {
    dates = [any_date(edit rng), any_date(edit rng)].sorted()
    (theme, name) = ([Theme.home, :companion][rng.below(2)], "Name {rng.below(5)}")
    until = if rng.chance(0.9) { dates[1] } else { "" }
    drafts.push(Draft { id: "{i}", theme, name, from: dates[0], until })
  }

  exact_drafts = drafts.map(it => with_exact_days(it, drafts))
  (rough, exact) = (entered(drafts), entered(exact_drafts))
  for week in 0..rough.lived {
    expect rough.threads_in(week, Theme.all) == exact.threads_in(week, Theme.all)
  }

  expect Race(rough, :heaps(:home)).overtakings == Race(exact, :heaps(:home)).overtakings
  proposed = chapters.propose(rough, :fine)
  expect proposed == chapters.propose(exact, :fine)
  expect proposed.all(it => it.first_day(rough) == it.first_day(exact))
  for i, draft in drafts {
    names = exact_drafts[i].overlapped_names(exact.life)
    expect draft.overlapped_names(rough.life) == names
    expect draft.overlapped_names(entered(drafts.filter(it => it != draft)).life) == names
  }
}

test "homes that each start when the last one ended never overlap, however rough the dates" (
  seed: u32,
) {
  var rng = random.new(seed)
  moves = List.filled_by(6, i => ["", "Mar ", "9 Nov "][rng.below(3)] + "{2000 + i}")
  var homes = List.filled_by(5, i => Draft {
    id: "{i}",
    theme: :home,
    name: "{i}",
    from: moves[i],
    until: moves[i + 1],
  })

  rng.shuffle(edit homes)
  timeline = entered(homes)
  for week in 0..timeline.lived { expect timeline.threads_in(week, [:home]).size <= 1 }
  expect timeline.life.spans.map(Draft.of) == homes
}
