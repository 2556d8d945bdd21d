import ./life { Span }
import ./samples { Days, Sketch, after_weeks, long_life, over_weeks, sketched }

test "a heap overtakes in the week that it gets one more tile, even if that's still to come" {
  homes = [over_weeks(:home, "A", 0, last: 9), over_weeks(:home, "B", 10)]
  lived = each(11, 20, 21, 99)
  race = Race(after_weeks(lived, homes), :heaps(:home))
  expect race.overtakings == [Overtaking { week: 20, winner: 1, loser: 0 }]
  expect race.has_happened(race.overtakings[0]) == (lived >= 21)
  expect (race.size_before(0, 20), race.size_before(1, 20)) == (10, 10)
}

test "drawing level isn't overtaking, and nor is pulling away again" {
  homes = [
    over_weeks(:home, "A", 0, last: 9),
    over_weeks(:home, "B", 10, last: 19),
    over_weeks(:home, "A", 20),
  ]

  expect Race(after_weeks(each(15, 40), homes), :names(:home)).headline() is none
}

test "the headline is the next overtaking, or else the latest" {
  homes = [
    over_weeks(:home, "A", 0, last: 9),
    over_weeks(:home, "B", 10, last: 14),
    over_weeks(:home, "C", 15),
  ]

  races = [16, 21, 99].map(lived => Race(after_weeks(lived, homes), :names(:home)))
  expect races.map(it => it.headline()?.week else 0) == [20, 25, 25]
}

test "of those in one week, the headline has the winner and then the loser that's listed first" {
  (early, late) = (["b", "A"], ["d", "C"])
  jobs =
    early.map(it => over_weeks(:job, it, 0, last: 9)) + late.map(it => over_weeks(:job, it, 10))
  (lived, winner, loser) = each((15, 2, 0), (99, 0, 2))
  race = Race(after_weeks(lived, jobs), :names(:job))
  expect race.overtakings.map(it => it.week) == [20, 20, 20, 20]
  expect race.headline() == Overtaking { week: 20, winner, loser }
}

test "the unrecorded weeks can overtake, but that's never the headline" {
  timeline = after_weeks(99, [over_weeks(:school, "A", 0, last: 9)])
  expect Race(timeline, :heaps(:school)).overtakings.size == 1
  expect Race(timeline, :names(:school)).headline() is none
}

// The hundredth birthday is in week 5,217, and ten years from the end of week 4,999 is in 5,521.
test "a forecast looks as far as the hundredth birthday, or ten years ahead if that's later" {
  // B is level with A after its first week back, and passes it in the next.
  so_far = [over_weeks(:home, "A", 0, last: 1), over_weeks(:home, "B", 2, last: 2)]
  (lived, last_in_sight) = each((3, 5217), (4000, 5217), (5000, 5521))
  in_time =
    Race(after_weeks(lived, so_far + [over_weeks(:home, "B", last_in_sight - 1)]), :heaps(:home))
  too_late =
    Race(after_weeks(lived, so_far + [over_weeks(:home, "B", last_in_sight)]), :heaps(:home))

  // Once the blank weeks between are a heap, they pass both.
  early: List<Overtaking> = if lived == 3 {
    []
  } else {
    [Overtaking { week: 4, winner: 2, loser: 1 }, Overtaking { week: 5, winner: 2, loser: 0 }]
  }

  expect in_time.overtakings == early + [Overtaking { week: last_in_sight, winner: 1, loser: 0 }]
  expect too_late.overtakings == early
}

test "an overtaking that has happened stays, at any age" {
  homes = [over_weeks(:home, "A", 0, last: 2799), over_weeks(:home, "B", 2800)]
  expect Race(after_weeks(5700, homes), :names(:home)).headline()?.week == 5600
}

// Goes a week at a time, and remembers who last led in each pair. `gains` is given a runner and the
// week's threads.
fn tally_slowly(
  timeline: Timeline,
  theme: Theme,
  runners: Size,
  gains: fn(Size, [Size]) -> Bool,
) -> List<Overtaking> {
  var sizes = List.filled(runners, 0), leads = Set<(Size, Size)>(), found = List<Overtaking>()
  limits =
    [timeline.life.birth.plus_months(1200), timeline.today.plus_months(120)].filter_map(it => it)
  for week in 0..timeline.lived + 5218 {
    if limits.all(limit => timeline.first_day(week) >= limit) { break }
    threads = timeline.threads_in(week, [theme])
    gainers = List.filled_by(runners, it => Size(it)).filter(it => gains(it, threads))
    for gainer in gainers { sizes[gainer] += 1 }
    for winner in gainers {
      for loser, size in sizes {
        if sizes[winner] <= size { continue }
        if leads.has((loser, winner)) { found.push(Overtaking { week, winner, loser }) }
        leads.swap_remove((loser, winner))
        leads.add((winner, loser))
      }
    }
  }

  found
}

fn tally_heaps(timeline: Timeline, theme: Theme) -> List<Overtaking> {
  today = heaps.sort_weeks(timeline, [theme], timeline.lived)
  tally_slowly(
    timeline,
    theme,
    today.size,
    (heap, threads) => today[heap].contents == :exactly(threads),
  )
}

fn tally_names(timeline: Timeline, theme: Theme) -> List<Overtaking> {
  listed = names.listed(timeline, theme)
  tally_slowly(timeline, theme, listed.size, (name, threads) => threads.has(listed[name]))
}

test "a short life's heaps and names overtake as a week-by-week tally says" (
  sketches: List<Sketch>,
  days_old: Days,
) {
  timeline = sketched(sketches.map(it => Sketch { ..it, theme: :job }), days_old)
  expect Race(timeline, :heaps(:job)).overtakings == tally_heaps(timeline, :job)
  expect Race(timeline, :names(:job)).overtakings == tally_names(timeline, :job)
}

// The page takes a heap's label from the race, and its tiles from today's heap in that position.
test "a long life's runners are today's heaps, and overtake as a week-by-week tally says" (
  seed: u32,
  theme: Theme,
) {
  set_time_limit(120s)
  timeline = long_life(seed)
  race = Race(timeline, :heaps(theme))
  so_far = race.heaps.map(it => Heap { ..it, weeks: it.weeks.filter(week => week < race.lived) })
  expect so_far == heaps.sort_weeks(timeline, [theme], timeline.lived)
  expect race.overtakings == tally_heaps(timeline, theme)
}

test "a long life's names overtake as a week-by-week tally says" (seed: u32, theme: Theme) {
  set_time_limit(120s)
  timeline = long_life(seed)
  expect Race(timeline, :names(theme)).overtakings == tally_names(timeline, theme)
}

test "a followed name's runners are its two heaps, and overtake as a week-by-week tally says" (
  seed: u32,
  theme: Theme,
) {
  set_time_limit(120s)
  timeline = long_life(seed)
  for thread in names.listed(timeline, theme) {
    race = Race(timeline, :halves(thread))
    so_far = race.heaps.map(it => Heap { ..it, weeks: it.weeks.filter(week => week < race.lived) })
    expect so_far == heaps.halves(timeline, thread, timeline.lived)
    expect race.overtakings == tally_slowly(
      timeline,
      theme,
      so_far.size,
      (heap, threads) => threads.has(thread) == (heap == 0),
    )
  }
}

test "the other weeks don't race until there's one of them" {
  homes = [over_weeks(:home, "A", 0, last: 9)]
  expect Race(after_weeks(10, homes), :halves(0)).headline() is none
  expect Race(after_weeks(11, homes), :halves(0)).headline()
    == Overtaking { week: 20, winner: 1, loser: 0 }
}

// Each bit says whether a name has that week, so they're often level, and often gain together.
test "two names overtake as a week-by-week tally says, whichever of five weeks each has" {
  set_time_limit(120s)
  for bits in 0..1024 {
    var spans = List<Span>()
    for bit in 0..10 {
      week = bit % 5
      if (bits >> bit) % 2 == 1 { spans.push(over_weeks(:job, "{bit / 5}", week, last: week)) }
    }

    timeline = after_weeks(5, spans)
    expect Race(timeline, :names(:job)).overtakings == tally_names(timeline, :job)
  }
}

test "names that stay level while both gain have one overtaking, when one gets ahead" {
  timeline = after_weeks(99, [
    over_weeks(:companion, "Ann", 0, last: 9),
    over_weeks(:companion, "Bob", 10),
    over_weeks(:companion, "Ann", 20, last: 29),
  ])

  expect Race(timeline, :names(:companion)).overtakings
    == [Overtaking { week: 30, winner: 0, loser: 1 }]
}

test "a name doesn't overtake one that was never ahead, or race before it has a week" {
  jobs = [over_weeks(:job, "A", 0, last: 9), over_weeks(:job, "B", 0, last: 4)]
  race = Race(after_weeks(20, jobs + [over_weeks(:job, "C", 20)]), :names(:job))
  expect race.heaps.size == 2 and race.overtakings == []
}

test "a long story keeps the overtakings nearest to today, and counts the rest" {
  var homes = List.filled_by(6, i => over_weeks(:home, "{i}", 10 * i, last: 10 * i + i))
  homes.push(over_weeks(:home, "Settled", 60))

  // The six stays last 1 to 6 weeks, and the gaps after them come to 39.
  story = Race(after_weeks(70, homes), :heaps(:home)).story_of(7)
  expect story.told.map(it => it.week) == [63, 64, 65, 66, 99]
  expect story.untold == 2
}
