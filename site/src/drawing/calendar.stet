// The grid of weeks. Each row starts with the week of a birthday, so it has 52 weeks or 53.
import ../rules/chapters { Chapter }
import ../rules/timeline { Timeline }
import ../rules/weeks
import ./layout { AgeMark, Area, Group, Layout, Point }

const columns = 53
pub const age_margin = 26
const notes_width = 232
const title_height = 20

// How the stage's width is shared between the tiles and the chapters' notes.
pub data Grid { width: Int, pitch: Int, has_margin: Bool }

pub fn Grid.new(width: Int) -> Grid {
  has_margin = width >= 690
  room = width - age_margin - (if has_margin { notes_width } else { 0 })
  Grid { width, pitch: (room / columns).clamp(4, 13), has_margin }
}

pub fn Grid.spot(self, timeline: Timeline, week: Int) -> Point {
  age = timeline.age_in(week)
  Point { x: age_margin + (week - timeline.birthday_week(age)) * @pitch, y: age * @pitch }
}

// The rows that a chapter has tiles in.
pub fn Grid.rows_of(self, timeline: Timeline, chapter: Chapter) -> Area {
  (first, last) = (timeline.age_in(chapter.start), timeline.age_in(chapter.stop - 1))
  Area {
    x: age_margin,
    y: first * @pitch,
    width: columns * @pitch,
    height: (last + 1 - first) * @pitch,
  }
}

pub fn Grid.margin(self, y: Int, height: Int) -> Area {
  x = age_margin + columns * @pitch + 8
  Area { x, y, width: @width - x, height }
}

pub fn arrange(timeline: Timeline, chapters: [Chapter], width: Int) -> Layout {
  claim result.spots.size == timeline.lived

  grid = Grid(width)
  big_age = weeks.next_big_age(timeline.life.birth, timeline.today)
  ahead = max(timeline.birthday_week(big_age) + 1 - timeline.lived, 0)
  groups: List<Group> = if grid.has_margin {
    titles_in_margin(grid, timeline, chapters)
  } else {
    []
  }

  Layout {
    pitch: grid.pitch,
    height: max((big_age + 1) * grid.pitch, groups.last()?.label.bottom() else 0),
    spots: List.filled_by(timeline.lived, week => grid.spot(timeline, week)),
    groups,
    weeks_ahead: List.filled_by(ahead, i => grid.spot(timeline, timeline.lived + i)),
    ages: List.filled_by(big_age / 5 + 1, i => AgeMark { age: 5 * i, y: 5 * i * grid.pitch }),
  }
}

// Each title is level with its chapter's first row, unless the one before has pushed it down.
fn titles_in_margin(grid: Grid, timeline: Timeline, chapters: [Chapter]) -> List<Group> {
  var groups = List<Group>()
  for chapter in chapters {
    tiles = grid.rows_of(timeline, chapter)
    top = max(tiles.y, groups.last()?.label.bottom() else 0)
    label = grid.margin(top, max(tiles.bottom() - grid.pitch - top, title_height))
    groups.push(Group { tiles, label })
  }

  groups
}
