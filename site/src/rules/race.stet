// When one heap or name overtakes another. To look ahead, spans with no end are taken to carry on,
// and dates in the future to come true.
import time
import ./heaps { Contents, Heap }
import ./life { Theme }
import ./names
import ./timeline { Timeline }
import ./weeks as dates

part proofs/race

// Forecasts run to this birthday, or for this many years if that's later.
const oldest_age = 100
const years_ahead = 10

// `winner` and `loser` are positions in the race's heaps.
pub data Overtaking { week: Size, winner: Size, loser: Size }

// Who runs in a race.
pub type Contest =
  // The theme's heaps, as they are today.
  | heaps(Theme)
  // The theme's listed names. Each has all of its weeks, so two may gain in the same week.
  | names(Theme)
  // A name and the other weeks, so whichever is ahead has more than half of the life.
  | halves(thread: Size)

// Each runner is a heap, with its weeks to come as well. `horizon` is the first week that's too far
// off to forecast.
pub type Race {
  pub readonly contest: Contest,
  pub readonly lived: Size,
  pub readonly horizon: Size,
  pub readonly heaps: List<Heap>,
  pub readonly overtakings: List<Overtaking>,
}
  claim every heap in @heaps { heaps.is_ascending(heap.weeks) }
  // Every overtaking that's listed is true, and none is missing.
  claim every it: Overtaking { @overtakings.has(it) == it.is_true_of(@heaps) }
  claim is_by_date(@overtakings)

pub spec fn tiles_before(weeks: [Size], week: Int) -> Int { weeks.count(it => it < week) }

// How many more tiles we have than they do, as a week begins.
pub spec fn lead(ours: [Size], theirs: [Size], week: Int) -> Int {
  tiles_before(ours, week) - tiles_before(theirs, week)
}

// This week's tile puts us ahead, and they were the last to be ahead.
pub spec fn overtakes(ours: [Size], theirs: [Size], week: Int) -> Bool {
  opaque

  lead(ours, theirs, week + 1) > 0 and any behind in 0..week {
    lead(ours, theirs, behind) < 0
      and every since in behind + 1..=week { lead(ours, theirs, since) == 0 }
  }
}

pub spec fn Overtaking.is_true_of(self, runners: [Heap]) -> Bool {
  @winner < runners.size
    and @loser < runners.size
    and overtakes(runners[@winner].weeks, runners[@loser].weeks, @week)
}

pub spec fn is_by_date(listed: [Overtaking]) -> Bool {
  every later in 0..listed.size {
    every earlier in 0..later { listed[earlier].week <= listed[later].week }
  }
}

// The week begins before the hundredth birthday, or less than ten years from today.
pub spec fn is_in_sight(timeline: Timeline, week: Int) -> Bool {
  day = timeline.life.birth.day_number() + 7 * week
  day < dates.birthday_number(timeline.life.birth, 100)
    or day < dates.birthday_number(timeline.today, 10)
}

pub fn Race.new(timeline: Timeline, contest: Contest) -> Race {
  claim result.contest == contest and result.lived == timeline.lived
  claim every week: Int { (week < result.horizon) == is_in_sight(timeline, week) }

  // Nobody is promised a date that they can't hope to see.
  claim every it in result.overtakings { is_in_sight(timeline, it.week) } by {
    overtaking_takes_a_tile(result.heaps[it.winner].weeks, result.heaps[it.loser].weeks, it.week)
  }

  claim if contest is :heaps(theme) { are_heaps_of(result.heaps, timeline, theme, result.horizon) }
  claim if contest is :names(theme) { are_names_of(result.heaps, timeline, theme, result.horizon) }
  claim if contest is :halves(thread) {
    are_halves_of(result.heaps, timeline, thread, result.horizon)
  }

  (lived, horizon) = (timeline.lived, horizon_of(timeline))
  runners = match contest {
    :heaps(theme) => heaps_of(timeline, theme, horizon)
    :names(theme) => names_of(timeline, theme, horizon)
    :halves(thread) => halves_of(timeline, thread, horizon)
  }

  Race { contest, lived, horizon, heaps: runners, overtakings: overtakings_among(runners) }
}

// Each runner has a week that's been lived, and each such week has a runner.
spec fn are_todays(runners: [Heap], lived: Size) -> Bool {
  (every heap in runners { heap.weeks[0] < lived }) and every week in 0..lived {
    any heap in runners { heap.weeks.has(week) }
  }
}

// The runners are today's heaps, and each has just its own weeks, as far as the horizon.
spec fn are_heaps_of(runners: [Heap], timeline: Timeline, theme: Theme, horizon: Size) -> Bool {
  are_todays(runners, timeline.lived) and every heap in runners {
    every week: Size {
      heap.weeks.has(week)
        == (week < horizon and heap.contents == :exactly(timeline.threads_in(week, [theme])))
    }
  }
}

fn heaps_of(timeline: Timeline, theme: Theme, horizon: Size) -> List<Heap> {
  proved require timeline.lived <= horizon
  claim are_heaps_of(result, timeline, theme, horizon)

  heaps.sort_weeks(timeline, [theme], horizon).filter(it => it.weeks[0] < timeline.lived)
}

// The runners are the listed names, in order. Each has just its own weeks, as far as the horizon,
// and today it has the total that the list gives.
spec fn are_names_of(runners: [Heap], timeline: Timeline, theme: Theme, horizon: Size) -> Bool {
  listed = names.listed(timeline, theme)
  runners.size == listed.size and every i, heap in runners {
    heap.contents == :all_of(listed[i])
      and tiles_before(heap.weeks, timeline.lived) == timeline.weeks_with(listed[i])
      and every week: Size {
        heap.weeks.has(week) == (week < horizon and timeline.runs_through(listed[i], week))
      }
  }
}

fn names_of(timeline: Timeline, theme: Theme, horizon: Size) -> List<Heap> {
  proved require timeline.lived <= horizon
  claim are_names_of(result, timeline, theme, horizon)

  names.listed(timeline, theme).map(thread => {
    Heap { contents: :all_of(thread), weeks: timeline.part_weeks(thread, horizon).0 }
  })
}

// The runners are today's halves, and each has just its own weeks, as far as the horizon. A listed
// name runs first, and today it has the total that the list gives.
spec fn are_halves_of(runners: [Heap], timeline: Timeline, thread: Size, horizon: Size) -> Bool {
  total = timeline.weeks_with(thread)
  are_todays(runners, timeline.lived)
    and (every heap in runners {
      every week: Size {
        heap.weeks.has(week)
          == (week < horizon
            and timeline.runs_through(thread, week) == (heap.contents is :all_of(_)))
      }
    })
    and (total == 0
      or (runners.first() is some(own)
        and own.contents == :all_of(thread)
        and tiles_before(own.weeks, timeline.lived) == total))
}

fn halves_of(timeline: Timeline, thread: Size, horizon: Size) -> List<Heap> {
  proved require timeline.lived <= horizon
  claim are_halves_of(result, timeline, thread, horizon)

  heaps.halves(timeline, thread, horizon).filter(it => it.weeks[0] < timeline.lived)
}

fn horizon_of(timeline: Timeline) -> Size {
  claim every week: Int { (week < result) == is_in_sight(timeline, week) }
  claim timeline.lived <= result

  birth = timeline.life.birth
  to_birthday = time.days_between(birth, dates.birthday(birth, oldest_age))
  to_years_ahead = time.days_between(birth, dates.birthday(timeline.today, years_ahead))
  max(to_birthday, to_years_ahead).ceil_div(7)
}

fn overtakings_among(runners: [Heap]) -> List<Overtaking> {
  proved require every heap in runners { heaps.is_ascending(heap.weeks) }
  claim every it: Overtaking { result.has(it) == it.is_true_of(runners) }
  claim is_by_date(result)

  var overtakings = List<Overtaking>()
  for winner, ours in runners {
    for loser, theirs in runners {
      invariant every it: Overtaking {
        overtakings.has(it)
          == (it.is_true_of(runners)
            and (it.winner < winner or (it.winner == winner and it.loser < loser)))
      }

      spec before = overtakings
      weeks = passing_weeks(ours.weeks, theirs.weeks)
      for done, week in weeks {
        invariant every it: Overtaking {
          overtakings.has(it)
            == (before.has(it)
              or (it.winner == winner and it.loser == loser and weeks[..done].has(it.week)))
        }

        overtakings.push(Overtaking { week, winner, loser })
      }
    }
  }

  overtakings.sort_by(it => it.week)
  overtakings
}

// Whoever gets to a size first is then ahead. So we overtake when we're first to a size, and they
// were first to the last one that wasn't a dead heat. Drawing level isn't enough.
fn passing_weeks(ours: [Size], theirs: [Size]) -> List<Size> {
  proved require heaps.is_ascending(ours) and heaps.is_ascending(theirs)
  claim every week: Size { result.has(week) == overtakes(ours, theirs, week) } by {
    passing_is_overtaking(ours, theirs, week)
  }

  var found = List<Size>(), was_behind = false
  for size in 0..min(ours.size, theirs.size + 1) {
    invariant was_behind == any lost in 0..size { trails_since(ours, theirs, lost, size) }
    invariant every week: Size {
      found.has(week)
        == any done in 1..size { ours[done] == week and passes_at(ours, theirs, done) }
    }

    if size == theirs.size or ours[size] < theirs[size] {
      if was_behind { found.push(ours[size]) }
      was_behind = false
    } else if theirs[size] < ours[size] {
      was_behind = true
    }
  }

  found
}

pub fn Race.has_happened(self, overtaking: Overtaking) -> Bool { overtaking.week < @lived }

pub fn Race.place_of(self, contents: Contents) -> Size? {
  @heaps.find_where(heap => heap.contents == contents)
}

// How many tiles a heap has before a week begins.
pub fn Race.size_before(self, heap: Size, week: Int) -> Size {
  claim result == tiles_before(@heaps[heap].weeks, week)

  @heaps[heap].weeks.partition_point(it => it < week)
}

// The next overtaking, or else the latest. Of those in one week, it has the first winner, and then
// the first loser.
pub fn Race.headline(self) -> Overtaking? {
  claim (result is none) == @overtakings.is_empty()
  claim if result is some(it) { it.is_true_of(@heaps) }
  claim if result is some(it) {
    every other in @overtakings {
      if other.week >= @lived { @lived <= it.week <= other.week } else { other.week <= it.week }
    }
  }

  claim if result is some(it) {
    every other in @overtakings {
      if other.week == it.week {
        it.winner < other.winner or (it.winner == other.winner and it.loser <= other.loser)
      }
    }
  }

  nearest = @overtakings.first_where(it => not @has_happened(it)) else try @overtakings.last()
  @overtakings.filter(it => it.week == nearest.week).min_by(it => (it.winner, it.loser))
}

// The overtakings that a heap had a part in. Of its wins and of its losses, it keeps the latest few
// and the next few, so one that's left out may be nearer to today than one of another kind.
pub data Story { told: List<Overtaking>, untold: Size }

pub fn Race.story_of(self, heap: Size) -> Story {
  claim every it in result.told {
    it.is_true_of(@heaps) and (it.winner == heap or it.loser == heap)
  }

  claim result.told.size + result.untold
    == @overtakings.count(it => it.winner == heap) + @overtakings.count(it => it.loser == heap)

  // A card with no win on it says that there are none.
  claim if @overtakings.any(it => it.winner == heap) { result.told.any(it => it.winner == heap) }

  // It tells of the latest win, and of the next.
  claim every win in @overtakings {
    if win.winner == heap {
      any it in result.told {
        it.winner == heap and (win.week <= it.week < @lived or @lived <= it.week <= win.week)
      }
    }
  }

  wins = @overtakings.filter(it => it.winner == heap)
  losses = @overtakings.filter(it => it.loser == heap)
  told = @around_today(wins, past: 4, future: 3) + @around_today(losses, past: 2, future: 1)
  Story { told: told.sorted_by(it => it.week), untold: wins.size + losses.size - told.size }
}

fn Race.around_today(
  self,
  overtakings: [Overtaking],
  past: Size,
  future: Size,
) -> List<Overtaking> {
  proved require is_by_date(overtakings) and past > 0 and future > 0
  claim every other in overtakings {
    any it in result {
      other.week <= it.week < @lived or @lived <= it.week <= other.week
    }
  }

  today = overtakings.partition_point(it => @has_happened(it))
  overtakings[max(today - past, 0)..min(today + future, overtakings.size)]
}
