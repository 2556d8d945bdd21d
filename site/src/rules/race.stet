// When one heap overtakes another. To look ahead, spans with no end are taken to carry on, and
// dates in the future to come true.
import ./heaps { Heap }
import ./life { Theme }
import ./timeline { Timeline }

// A hundred years.
const weeks_ahead = 5218

// `winner` and `loser` are positions in the race's heaps.
pub data Overtaking { week: Size, winner: Size, loser: Size }

// A theme's heaps, in the same order as today's, but with their weeks to come as well.
pub data Race { lived: Size, heaps: List<Heap>, overtakings: List<Overtaking> }

pub fn Race.new(timeline: Timeline, theme: Theme) -> Race {
  lived = timeline.lived
  runners =
    heaps.sort_weeks(timeline, [theme], lived + weeks_ahead).filter(it => it.weeks[0] < lived)
  var overtakings = List<Overtaking>()
  for winner, ours in runners {
    for loser, theirs in runners {
      for week in passing_weeks(ours.weeks, theirs.weeks) {
        overtakings.push(Overtaking { week, winner, loser })
      }
    }
  }

  overtakings.sort_by(it => it.week)
  Race { lived, heaps: runners, overtakings }
}

// We overtake when they got to some size first, but we're the first to get to the next. So it isn't
// overtaking to draw level, or to pull away from a heap that has only drawn level.
fn passing_weeks(ours: [Size], theirs: [Size]) -> List<Size> {
  var found = List<Size>()
  for size in 1..min(ours.size, theirs.size + 1) {
    was_behind = theirs[size - 1] < ours[size - 1]
    gets_ahead = size == theirs.size or ours[size] < theirs[size]
    if was_behind and gets_ahead { found.push(ours[size]) }
  }

  found
}

pub fn Race.has_happened(self, overtaking: Overtaking) -> Bool { overtaking.week < @lived }

// How many tiles a heap has before a week begins.
pub fn Race.size_before(self, heap: Size, week: Int) -> Size {
  @heaps[heap].weeks.partition_point(it => it < week)
}

// The next overtaking, or else the latest. It's no news when the unrecorded weeks overtake.
pub fn Race.headline(self) -> Overtaking? {
  news = @overtakings.filter(it => not @heaps[it.winner].threads.is_empty())
  if news.first_where(it => not @has_happened(it)) is some(next) { return next }
  news.last()
}

// The overtakings that a heap had a part in. If there are many, it keeps those nearest to today.
pub data Story { told: List<Overtaking>, untold: Size }

pub fn Race.story_of(self, heap: Size) -> Story {
  wins = @overtakings.filter(it => it.winner == heap)
  losses = @overtakings.filter(it => it.loser == heap)
  told = @around_today(wins, past: 4, future: 3) + @around_today(losses, past: 2, future: 1)
  Story { told: told.sorted_by(it => it.week), untold: wins.size + losses.size - told.size }
}

fn Race.around_today(
  self,
  overtakings: [Overtaking],
  past: Size,
  future: Size,
) -> List<Overtaking> {
  today = overtakings.partition_point(it => @has_happened(it))
  overtakings[max(today - past, 0)..min(today + future, overtakings.size)]
}
