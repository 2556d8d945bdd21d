// The grid, pulled apart between chapters. Each has its note beside it, or above it on a phone.
import ../rules/chapters { Chapter }
import ../rules/timeline { Timeline }
import ./calendar { Grid }
import ./layout { AgeMark, Area, Group, Layout, Point }

const note_height = 88
const gap = 20

pub fn arrange(timeline: Timeline, chapters: [Chapter], width: Int) -> Layout {
  claim result.spots.size == timeline.lived

  grid = Grid(width)
  var groups = List<Group>(), ages = List<AgeMark>(), drops = List<Int>(), top = 0
  for chapter in chapters {
    rows = grid.rows_of(timeline, chapter)
    group = place(grid, rows, top)
    ages.push(AgeMark { age: timeline.age_in(chapter.start), y: group.tiles.y })
    drops.push(group.tiles.y - rows.y)
    top = max(group.tiles.bottom(), group.label.bottom()) + gap
    groups.push(group)
  }

  spots = List.filled_by(timeline.lived, week => {
    spot = grid.spot(timeline, week)
    Point { ..spot, y: spot.y + drops[chapters.partition_point(it => it.stop <= week)] }
  })

  Layout { pitch: grid.pitch, height: top, spots, groups, ages }
}

fn place(grid: Grid, rows: Area, top: Int) -> Group {
  if grid.has_margin {
    Group { tiles: Area { ..rows, y: top }, label: grid.margin(top, max(rows.height, note_height)) }
  } else {
    label = Area { x: rows.x, y: top, width: grid.width - rows.x, height: note_height }
    Group { tiles: Area { ..rows, y: label.bottom() }, label }
  }
}
