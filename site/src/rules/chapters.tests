import ./life { Span, Theme }
import ./samples { after_weeks, day, long_life, over_weeks, span }

fn starts(spans: [Span], grain: Grain = :natural) -> List<Int> {
  propose(after_weeks(1000, spans), grain).map(it => it.start)
}

// A turning point in this week, with this many things beginning and ending.
fn turning(week: Int, began: Size = 2, ended: Size = 0) -> List<Span> {
  List.filled_by(began, i => over_weeks(:job, "New {week} {i}", week))
    + List.filled_by(ended, i => over_weeks(:companion, "Old {week} {i}", 0, last: week))
}

test "a move by itself isn't a chapter" {
  expect starts([]) == [0]
  expect starts([over_weeks(:home, "A", 0, last: 299), over_weeks(:home, "B", 300)]) == [0]
}

test "two changes make a chapter if they're within seventeen weeks" {
  expect starts([over_weeks(:home, "A", 317), over_weeks(:job, "B", 300)]) == [0, 300]
  expect starts([over_weeks(:home, "A", 318), over_weeks(:job, "B", 300)]) == [0]
}

test "a chapter starts with the new thing, and not with the ending before it" {
  expect starts([over_weeks(:school, "A", 9, last: 290), over_weeks(:job, "B", 300)]) == [0, 300]
}

test "plans don't make a chapter until they've happened" {
  expect starts([over_weeks(:home, "A", 999), over_weeks(:job, "B", 1000)]) == [0]
  expect starts([over_weeks(:home, "A", 999), over_weeks(:job, "B", 999)]) == [0, 999]
}

test "a span that's renewed, or entered twice, adds no change" {
  job = over_weeks(:job, "B", 300)
  expect starts([over_weeks(:home, "A", 0, last: 299), over_weeks(:home, "A", 300), job]) == [0]
  expect starts([job, Span { ..job, id: "again" }]) == [0]
}

test "of two turning points that are close, the stronger wins, unless the grain is fine" {
  weaker = each(400, 600)
  spans = [
    over_weeks(:home, "A", weaker),
    over_weeks(:job, "B", weaker),
    over_weeks(:school, "C", 500),
    over_weeks(:companion, "D", 501),
    over_weeks(:companion, "E", 502),
  ]

  expect starts(spans) == [0, 500]
  expect starts(spans, grain: :fine) == [0, weaker, 500].sorted()
}

test "a finished chapter lasts at least 365, 130 or 40 weeks" {
  (grain, shortest) = each((Grain.broad, 365), (Grain.natural, 130), (Grain.fine, 40))
  (strong, weak, nearer) = each((500, 500 + shortest, 499 + shortest), (500 + shortest, 500, 501))
  spans = turning(strong, began: 3)
  expect starts(spans + turning(weak), grain: grain) == [0, 500, 500 + shortest]
  expect starts(spans + turning(nearer), grain: grain) == [0, strong]
}

test "a beginning weighs just two endings, and a tie goes to the earlier turning point" {
  (early, late) = (400, 450)
  expect starts(turning(early) + turning(late, began: 0, ended: 4)) == [0, early]
  expect starts(turning(early) + turning(late, began: 0, ended: 5)) == [0, late]
  expect starts(turning(early, began: 0, ended: 4) + turning(late)) == [0, early]
  expect starts(turning(early, began: 0, ended: 3) + turning(late)) == [0, late]
}

test "the prologue isn't held to the shortest chapter's length" {
  grain = each(Grain.all)
  expect starts(turning(1), grain: grain) == [0, 1]

  var life = Life(day("1980-05-05"))
  life.put(span(:home, "Whitby", "1980-05-05", end: "1981-06-30"))
  life.put(span(:home, "Leeds", "1981-07-01"))
  life.put(span(:companion, "Biscuit", "1981-07-01"))
  timeline = Timeline(life, day("2027-03-01"))
  proposed = propose(timeline, grain)
  expect proposed.map(it => it.first_day(timeline)) == [day("1980-05-05"), day("1981-07-01")]
}

test "a move is one change, even if the old home was entered twice with ends a week apart" {
  expect starts([
    span(:home, "A", "2000-01-01", end: "2010-01-01"),
    span(:home, "A", "2005-01-01", end: "2010-01-03"),
    span(:home, "B", "2010-01-04"),
  ]) == [0]
}

// December 31, 2010 is the last day of one of this person's weeks.
test "a job that's renewed just as another begins adds no change" {
  expect starts([
    span(:job, "Bakery", "2005-01-01", end: "2010-12-31"),
    span(:job, "Bakery", "2011-01-01"),
    span(:job, "Band", "2010-12-31"),
  ]) == [0]
}

// Compares each week with the ones on either side, going by the dates as they were entered.
fn changes_slowly(timeline: Timeline) -> List<Change> {
  var found = List<Change>()
  for thread, named in timeline.threads {
    own = timeline.stretches.filter(it => it.thread == thread).map(it => it.span)
    is_there = List.filled_by(timeline.lived + 1, week => {
      (first, last) = (timeline.first_day(week), weeks.last_day(timeline.life.birth, week))
      own.any(it => it.start <= last and (it.end else last) >= first)
    })

    for week in 1..timeline.lived {
      for (kind, neighbor) in [(Kind.began, week - 1), (Kind.ended, week + 1)] {
        if is_there[week] and not is_there[neighbor] {
          found.push(Change { week, kind, theme: named.theme, thread })
        }
      }
    }
  }

  found
}

fn starts_slowly(timeline: Timeline, shortest: Int) -> List<Int> {
  changes = changes_slowly(timeline)
  var candidates = List<(Int, Int)>(), taken = List<Int>()
  for opening in changes {
    together = changes.filter(it => 0 <= it.week - opening.week <= 17)
    (began, ended) =
      (together.filter(it => it.kind == :began), together.filter(it => it.kind == :ended))
    is_a_move = began.size == 1
      and ended.size == 1
      and began[0].theme == ended[0].theme
      and ended[0].theme != :companion
    if together.size == 1 or is_a_move { continue }
    candidates.push(
      (-2 * began.size - ended.size, began.map(it => it.week).min() else opening.week)
    )
  }

  for (_, week) in candidates.sorted() {
    if taken.all(it => (it - week).abs() >= shortest) { taken.push(week) }
  }

  [0] + taken.sorted()
}

test "a long life's chapters agree with a week-by-week search" (seed: u32, grain: Grain) {
  set_time_limit(120s)
  timeline = long_life(seed)
  proposed = propose(timeline, grain)
  expect proposed.map(it => it.start) == starts_slowly(timeline, [365, 130, 40][Int(grain)])
}
