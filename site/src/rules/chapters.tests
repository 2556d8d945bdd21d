import random
import ./life { Life, Span, Theme }
import ./samples { after_weeks, day, long_life, over_weeks, span }

fn starts(spans: [Span], grain: Grain = :natural) -> List<Int> {
  propose(after_weeks(1000, spans), grain).map(it => it.start)
}

// A turning point in this week, with this many things beginning and ending.
fn turning(week: Int, began: Size = 2, ended: Size = 0) -> List<Span> {
  List.filled_by(began, i => over_weeks(:job, "New {week} {i}", week))
    + List.filled_by(ended, i => over_weeks(:companion, "Old {week} {i}", 0, last: week))
}

test "a move by itself isn't a chapter" {
  expect starts([]) == [0]
  expect starts([over_weeks(:home, "A", 0, last: 299), over_weeks(:home, "B", 300)]) == [0]
}

test "two changes make a chapter if they're within seventeen weeks" {
  expect starts([over_weeks(:home, "A", 317), over_weeks(:job, "B", 300)]) == [0, 300]
  expect starts([over_weeks(:home, "A", 318), over_weeks(:job, "B", 300)]) == [0]
}

test "a chapter starts with the new thing, and not with the ending before it" {
  expect starts([over_weeks(:school, "A", 9, last: 290), over_weeks(:job, "B", 300)]) == [0, 300]
}

test "plans don't make a chapter until they've happened" {
  expect starts([over_weeks(:home, "A", 999), over_weeks(:job, "B", 1000)]) == [0]
  expect starts([over_weeks(:home, "A", 999), over_weeks(:job, "B", 999)]) == [0, 999]
}

test "a span that's renewed, or entered twice, adds no change" {
  job = over_weeks(:job, "B", 300)
  expect starts([over_weeks(:home, "A", 0, last: 299), over_weeks(:home, "A", 300), job]) == [0]
  expect starts([job, Span { ..job, id: "again" }]) == [0]
}

test "of two turning points that are close, the stronger wins, unless the grain is fine" {
  weaker = each(400, 600)
  spans = [
    over_weeks(:home, "A", weaker),
    over_weeks(:job, "B", weaker),
    over_weeks(:school, "C", 500),
    over_weeks(:companion, "D", 501),
    over_weeks(:companion, "E", 502),
  ]

  expect starts(spans) == [0, 500]
  expect starts(spans, grain: :fine) == [0, weaker, 500].sorted()
}

test "a finished chapter lasts at least 365, 130 or 40 weeks" {
  (grain, shortest) = each((Grain.broad, 365), (Grain.natural, 130), (Grain.fine, 40))
  (strong, weak, nearer) = each((500, 500 + shortest, 499 + shortest), (500 + shortest, 500, 501))
  spans = turning(strong, began: 3)
  expect starts(spans + turning(weak), grain: grain) == [0, 500, 500 + shortest]
  expect starts(spans + turning(nearer), grain: grain) == [0, strong]
}

test "a beginning weighs just two endings, and a tie goes to the earlier turning point" {
  (early, late) = (400, 450)
  expect starts(turning(early) + turning(late, began: 0, ended: 4)) == [0, early]
  expect starts(turning(early) + turning(late, began: 0, ended: 5)) == [0, late]
  expect starts(turning(early, began: 0, ended: 4) + turning(late)) == [0, early]
  expect starts(turning(early, began: 0, ended: 3) + turning(late)) == [0, late]
}

test "the prologue isn't held to the shortest chapter's length" {
  grain = each(Grain.all)
  expect starts(turning(1), grain: grain) == [0, 1]

  var life = Life(day("1980-05-05"))
  life.put(span(:home, "Whitby", "1980-05-05", end: "1981-06-30"))
  life.put(span(:home, "Leeds", "1981-07-01"))
  life.put(span(:companion, "Biscuit", "1981-07-01"))
  timeline = Timeline(life, day("2027-03-01"))
  proposed = propose(timeline, grain)
  expect proposed.map(it => it.first_day(timeline)) == [day("1980-05-05"), day("1981-07-01")]
}

test "a move is one change, even if the old home was entered twice with ends a week apart" {
  expect starts([
    span(:home, "A", "2000-01-01", end: "2010-01-01"),
    span(:home, "A", "2005-01-01", end: "2010-01-03"),
    span(:home, "B", "2010-01-04"),
  ]) == [0]
}

// December 31, 2010 is the last day of one of this person's weeks.
test "a job that's renewed just as another begins adds no change" {
  expect starts([
    span(:job, "Bakery", "2005-01-01", end: "2010-12-31"),
    span(:job, "Bakery", "2011-01-01"),
    span(:job, "Band", "2010-12-31"),
  ]) == [0]
}

// A chapter runs from week 100 to `stop`, and a companion comes in each of these weeks by itself.
fn with_arrivals(arrivals: [Int], stop: Int = 1100) -> Timeline {
  alone = arrivals.map(week => over_weeks(:companion, "Friend {week}", week))
  after_weeks(stop + 50, turning(100) + alone + turning(stop))
}

fn cuts(timeline: Timeline, grain: Grain = :natural) -> List<Int> {
  propose(timeline, grain).filter(it => it.starts_at_a_cut).map(it => it.start)
}

test "a chapter of more than 780 weeks is cut, except with Fewer" {
  grain = each(Grain.all)
  expect cuts(with_arrivals([490], stop: 880), grain: grain) == []
  expect cuts(with_arrivals([490], stop: 881), grain: grain)
    == if grain == :broad { [] } else { [490] }
}

test "the cut is the nearest to the middle, or the earlier of two" {
  expect cuts(with_arrivals([400, 550, 650])) == [550]
  expect cuts(with_arrivals([400, 550, 649])) == [649]
  expect cuts(with_arrivals([550, 650], stop: 1101)) == [650]
}

test "a cut leaves no part shorter than a finished chapter has to be" {
  (grain, shortest) = each((Grain.natural, 130), (Grain.fine, 40))
  (enough, too_near) = each((100 + shortest, 99 + shortest), (1100 - shortest, 1101 - shortest))
  expect cuts(with_arrivals([enough]), grain: grain) == [enough]
  expect cuts(with_arrivals([too_near]), grain: grain) == []
}

test "each part of a cut chapter is cut in its turn, if it's still too long" {
  expect cuts(with_arrivals([500, 880, 1200], stop: 1661)) == [880, 1200]
  expect cuts(with_arrivals([500, 881, 1200], stop: 1661)) == [500, 881]
  expect cuts(with_arrivals([300, 500, 700, 2000], stop: 4000)) == [700, 2000]
}

test "the prologue and the chapter that's under way are never cut" {
  alone = [500, 1500].map(week => over_weeks(:companion, "Friend {week}", week))
  expect cuts(after_weeks(2000, alone)) == []
  expect cuts(after_weeks(2000, alone + turning(1000))) == []
}

test "a renewal is nowhere to cut" {
  renewed = [over_weeks(:home, "A", 0, last: 599), over_weeks(:home, "A", 600)]
  expect cuts(after_weeks(1200, turning(100) + renewed + turning(1100))) == []
}

test "a cut chapter's second part has just the changes of its first week" {
  move = [over_weeks(:home, "A", 0, last: 599), over_weeks(:home, "B", 600)]
  timeline = after_weeks(1200, turning(100) + move + turning(1100))
  expect propose(timeline, :natural)[2].changes.map(it => (it.week, it.kind)) == [(600, :began)]
}

// Compares each week with the ones on either side, going by the dates as they were entered.
fn changes_slowly(timeline: Timeline) -> List<Change> {
  var found = List<Change>()
  for thread, named in timeline.threads {
    own = timeline.stretches.filter(it => it.thread == thread).map(it => it.span)
    is_there = List.filled_by(timeline.lived + 1, week => {
      (first, last) = (timeline.first_day(week), weeks.last_day(timeline.life.birth, week))
      own.any(it => it.start <= last and (it.end else last) >= first)
    })

    for week in 1..timeline.lived {
      for (kind, neighbor) in [(Kind.began, week - 1), (Kind.ended, week + 1)] {
        if is_there[week] and not is_there[neighbor] {
          found.push(Change { week, kind, theme: named.theme, thread })
        }
      }
    }
  }

  found
}

fn starts_slowly(timeline: Timeline, shortest: Int) -> List<Int> {
  changes = changes_slowly(timeline)
  var candidates = List<(Int, Int)>(), taken = List<Int>()
  for opening in changes {
    together = changes.filter(it => 0 <= it.week - opening.week <= 17)
    (began, ended) =
      (together.filter(it => it.kind == :began), together.filter(it => it.kind == :ended))
    is_a_move = began.size == 1
      and ended.size == 1
      and began[0].theme == ended[0].theme
      and ended[0].theme != :companion
    if together.size == 1 or is_a_move { continue }
    candidates.push(
      (-2 * began.size - ended.size, began.map(it => it.week).min() else opening.week)
    )
  }

  for (_, week) in candidates.sorted() {
    if taken.all(it => (it - week).abs() >= shortest) { taken.push(week) }
  }

  [0] + taken.sorted()
}

// Tries each week of the chapter, from the first on.
fn cuts_slowly(start: Int, stop: Int, changes: [Change], shortest: Int) -> List<Int> {
  if stop - start <= 780 { return [] }
  var best: Int? = none, best_difference = stop - start
  for week in start..stop {
    (first, second) = (week - start, stop - week)
    if min(first, second) < shortest or not changes.any(it => it.week == week) { continue }
    if (first - second).abs() < best_difference {
      (best, best_difference) = (some(week), (first - second).abs())
    }
  }

  cut = best else return []
  cuts_slowly(start, cut, changes, shortest) + [cut] + cuts_slowly(cut, stop, changes, shortest)
}

fn expect_as_found_slowly(timeline: Timeline, grain: Grain) {
  (shortest, changes) = ([365, 130, 40][Int(grain)], changes_slowly(timeline))
  whole = starts_slowly(timeline, shortest)
  var cut_at = List<Int>()
  for i in 2..whole.size {
    if grain != :broad {
      cut_at.append(cuts_slowly(whole[i - 1], whole[i], changes, shortest))
    }
  }

  expect propose(timeline, grain).map(it => it.start) == (whole + cut_at).sorted()
  expect cuts(timeline, grain: grain) == cut_at
}

test "a long life's chapters agree with a week-by-week search" (seed: u32, grain: Grain) {
  set_time_limit(120s)
  expect_as_found_slowly(long_life(seed), grain)
}

// A long life seldom has a change by itself. Here they're on every 20th week, so ties are common.
test "the chapters of a life with few turning points agree with a week-by-week search" (
  seed: u32,
  grain: Grain,
) {
  set_time_limit(120s)
  var rng = random.new(seed)
  arrivals = List.filled_by(rng.below(20), _ => 20 * rng.below(200))
  expect_as_found_slowly(with_arrivals(arrivals, stop: 800 + 20 * rng.below(160)), grain)
}
