// The grid, pulled apart between chapters. Each has its note beside it, or above it on a phone.
import ../rules/chapters { Chapter, run_end_to_end }
import ../rules/timeline { Timeline }
import ./calendar { Grid }
import ./layout { AgeMark, Area, Group, Layout, Point, Width }

const note_height = 88
const gap = 20

pub fn arrange(timeline: Timeline, chapters: [Chapter], width: Width) -> Layout {
  claim result.spots.size == timeline.lived
  claim if run_end_to_end(chapters, timeline.lived) {
    result.hides_no_tile() and result.fits(width)
  }

  grid = Grid(width)
  in_grid = grid.spots(timeline)
  var groups = List<Group>(), ages = List<AgeMark>(), drops = List<Int>(), top = 0
  for done, chapter in chapters {
    invariant groups.size == done and drops.size == done and top >= 0
    invariant every group in groups {
      group.tiles.y >= 0 and group.tiles.y + group.tiles.height <= top
    }

    invariant every later in 0..done {
      every earlier in 0..later {
        groups[earlier].tiles.y + groups[earlier].tiles.height <= groups[later].tiles.y
      }
    }

    invariant every i in 0..done {
      every week, spot in in_grid {
        if 0 <= chapters[i].start <= week < chapters[i].stop {
          0 <= spot.y + drops[i] - groups[i].tiles.y <= groups[i].tiles.height - grid.pitch
        }
      }
    }

    rows = grid.rows_of(timeline, chapter)
    group = place(grid, rows, top)
    ages.push(AgeMark { age: timeline.age_in(chapter.start), y: group.tiles.y })
    drops.push(group.tiles.y - rows.y)
    top = max(group.tiles.bottom(), group.label.bottom()) + gap
    groups.push(group)
  }

  spots = List.filled_by(timeline.lived, week => {
    spot = in_grid[week]
    Point { ..spot, y: spot.y + drops[chapters.partition_point(it => it.stop <= week)] }
  })

  Layout { pitch: grid.pitch, height: top, spots, groups, ages }
}

fn place(grid: Grid, rows: Area, top: Int) -> Group {
  if grid.has_margin {
    Group { tiles: Area { ..rows, y: top }, label: grid.margin(top, max(rows.height, note_height)) }
  } else {
    label = Area { x: rows.x, y: top, width: grid.width - rows.x, height: note_height }
    Group { tiles: Area { ..rows, y: label.bottom() }, label }
  }
}
