import ../rules/example
import ../rules/life { Life }
import ../rules/samples { Days, Sketch, day, sketched }

type Width = Int where 240 <= it <= 1400

fn arranged(chosen: Arrangement, timeline: Timeline, width: Size) -> Layout {
  chosen.lay_out(timeline, chapters.propose(timeline, :fine), width)
}

fn expect_every_tile_shows(laid_out: Layout, width: Int) {
  size = laid_out.tile_size()

  // Tiles that overlap have corners in the same square of this size, or in neighboring ones.
  var corners = Map<(Int, Int), layout.Point>()
  for spot in laid_out.spots {
    expect 0 <= spot.x <= width - size and 0 <= spot.y <= laid_out.height - size
    for near in 0..9 {
      other =
        corners.get((spot.x / size + near % 3 - 1, spot.y / size + near / 3 - 1)) else continue
      expect (other.x - spot.x).abs() >= size or (other.y - spot.y).abs() >= size
    }

    corners[(spot.x / size, spot.y / size)] = spot
  }
}

test "no tile is hidden or off the edge" (
  sketches: List<Sketch>,
  days_old: Days,
  chosen: Arrangement,
  width: Width,
) {
  expect_every_tile_shows(arranged(chosen, sketched(sketches, days_old), width), width)
}

test "nor is one in the example, in the longest life, or in one that hasn't begun" {
  lived = each(example.life(), Life(day("1900-01-01")), Life(day("2030-01-01")))
  chosen = each(Arrangement.calendar, :chapters, :heaps(:job))
  width = each(240, 1100)
  expect_every_tile_shows(arranged(chosen, Timeline(lived, day("2027-03-01")), width), width)
}

test "each week stands in its own heap, over that heap's label" (
  sketches: List<Sketch>,
  days_old: Days,
  width: Width,
) {
  timeline = sketched(sketches, days_old)
  laid_out = arranged(:heaps(:home), timeline, width)
  for i, heap in heaps.sort_weeks(timeline, [:home], timeline.lived) {
    group = laid_out.groups[i]
    expect group.label.y == group.tiles.bottom() and group.label.x <= group.tiles.x
    expect heap.weeks.all(week => group.tiles.holds(laid_out.spots[week]))
  }
}
