// The grid of weeks. Each row starts with the week of a birthday, so it has 52 weeks or 53.
import time { Date }
import ../rules/chapters { Chapter }
import ../rules/timeline { Timeline, is_age_in, nobody_gets_younger }
import ../rules/weeks
import ./layout { AgeMark, Area, Group, Layout, Point, Width }

part proofs/calendar

const columns = 53
pub const age_margin = 26
const notes_width = 232
const title_height = 20

// How the stage's width is shared between the tiles and the chapters' notes.
pub data Grid { width: Int, pitch: Int, has_margin: Bool } where 4 <= @pitch <= 13

pub fn Grid.new(width: Int) -> Grid {
  has_margin = width >= 690
  room = width - age_margin - (if has_margin { notes_width } else { 0 })
  Grid { width, pitch: (room / columns).clamp(4, 13), has_margin }
}

// A week's tile is in the row for its age, and as far along as it is from that birthday's week.
pub spec fn Grid.is_spot(self, birth: Date, week: Int, spot: Point) -> Bool {
  opaque

  any age: Int { @is_spot_at(birth, week, age, spot) }
}

spec fn Grid.is_spot_at(self, birth: Date, week: Int, age: Int, spot: Point) -> Bool {
  column = week - (weeks.birthday_number(birth, age) - birth.day_number()).floor_div(7)
  is_age_in(birth, week, age) and spot.y == age * @pitch and spot.x == age_margin + column * @pitch
}

pub fn Grid.spot(self, timeline: Timeline, week: Int) -> Point {
  claim if week >= 0 { @is_spot(timeline.life.birth, week, result) }
  claim if week >= 0 {
    age_margin <= result.x <= age_margin + (columns - 1) * @pitch and result.y >= 0
  }

  age = timeline.age_in(week)
  proof if week >= 0 {
    weeks.birthdays_are_a_year_apart(timeline.life.birth, age, age + 1)
  }

  Point { x: age_margin + (week - timeline.birthday_week(age)) * @pitch, y: age * @pitch }
}

pub fn Grid.spots(self, timeline: Timeline) -> List<Point> {
  claim result.size == timeline.lived
  claim every week, spot in result { @is_spot(timeline.life.birth, week, spot) }
  claim every spot in result {
    age_margin <= spot.x <= age_margin + (columns - 1) * @pitch and spot.y >= 0
  }

  claim every later in 0..result.size {
    every earlier in 0..later { layout.are_apart(result[earlier], result[later], @pitch) }
  } by {
    // A later week is further along the same row, or on a lower one.
    spots_are_in_reading_order(
      self,
      timeline.life.birth,
      earlier,
      result[earlier],
      later,
      result[later],
    )
  }

  List.filled_by(timeline.lived, week => @spot(timeline, week))
}

// The rows that a chapter has tiles in.
pub fn Grid.rows_of(self, timeline: Timeline, chapter: Chapter) -> Area {
  claim every week in chapter.start..chapter.stop {
    every spot: Point {
      if chapter.start >= 0 and @is_spot(timeline.life.birth, week, spot) {
        result.y <= spot.y <= result.y + result.height - @pitch
      }
    }
  }

  (first, last) = (timeline.age_in(chapter.start), timeline.age_in(chapter.stop - 1))
  prove every week in chapter.start..chapter.stop {
    every spot: Point {
      if chapter.start >= 0 and @is_spot(timeline.life.birth, week, spot) {
        first * @pitch <= spot.y <= last * @pitch
      }
    }
  } by {
    rows_follow_birthdays(self, timeline.life.birth, week, spot, first)
    rows_follow_birthdays(self, timeline.life.birth, week, spot, last)
  }

  Area {
    x: age_margin,
    y: first * @pitch,
    width: columns * @pitch,
    height: (last + 1 - first) * @pitch,
  }
}

pub fn Grid.margin(self, y: Int, height: Int) -> Area {
  x = age_margin + columns * @pitch + 8
  Area { x, y, width: @width - x, height }
}

pub fn arrange(timeline: Timeline, chapters: [Chapter], width: Width) -> Layout {
  claim result.spots.size == timeline.lived
  claim result.hides_no_tile() and result.fits(width)

  grid = Grid(width)
  big_age = weeks.next_big_age(timeline.life.birth, timeline.today)
  ahead = max(timeline.birthday_week(big_age) + 1 - timeline.lived, 0)
  groups: List<Group> = if grid.has_margin {
    titles_in_margin(grid, timeline, chapters)
  } else {
    []
  }

  spots = grid.spots(timeline)
  prove every week, spot in spots { spot.y <= big_age * grid.pitch } by {
    weeks.birthdays_are_a_year_apart(timeline.life.birth, big_age, big_age + 1)
    rows_follow_birthdays(grid, timeline.life.birth, week, spot, big_age)
  }

  Layout {
    pitch: grid.pitch,
    height: max((big_age + 1) * grid.pitch, groups.last()?.label.bottom() else 0),
    spots,
    groups,
    weeks_ahead: List.filled_by(ahead, i => grid.spot(timeline, timeline.lived + i)),
    ages: List.filled_by(big_age / 5 + 1, i => AgeMark { age: 5 * i, y: 5 * i * grid.pitch }),
  }
}

// Each title is level with its chapter's first row, unless the one before has pushed it down.
fn titles_in_margin(grid: Grid, timeline: Timeline, chapters: [Chapter]) -> List<Group> {
  var groups = List<Group>()
  for chapter in chapters {
    tiles = grid.rows_of(timeline, chapter)
    top = max(tiles.y, groups.last()?.label.bottom() else 0)
    label = grid.margin(top, max(tiles.bottom() - grid.pitch - top, title_height))
    groups.push(Group { tiles, label })
  }

  groups
}
