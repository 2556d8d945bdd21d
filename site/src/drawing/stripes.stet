// How tiles are painted. Thousands of elements would move too slowly, so all the tiles that look
// alike are one path, with a short line for each tile. That path is stroked once for each stripe.
import ../rules/life { Theme }
import ./colors { Paint }
import ./layout { Point }

// `middle` is measured down from the tile's top edge.
pub data Stripe { color: Literal, middle: F64, thickness: F64 }

// The threads share the tile by their strengths. If those come to less than one whole stripe, the
// rest of the tile is blank.
pub fn of(threads: [Size], palette: [Paint], tile_size: Int, strengths: [F64]) -> List<Stripe> {
  whole = max(threads.sum(thread => strengths[thread]), 1.0)
  var stripes = List<Stripe>(), top = 0.0
  for thread in threads {
    thickness = F64(tile_size) * strengths[thread] / whole
    if thickness == 0.0 { continue }
    stripes.push(Stripe { color: palette[thread].color, middle: top + thickness / 2.0, thickness })
    top += thickness
  }

  stripes
}

test "the stripes that show fill the tile, side by side" {
  palette = Theme.all.map(theme => Paint { theme, color: "red" })
  shown = of([0, 1, 2], palette, 10, [1.0, 0.0, 1.0, 0.0])
  expect shown.map(it => (it.middle, it.thickness)) == [(2.5, 5.0), (7.5, 5.0)]
}

// A line of this length from each spot, as the `d` of a path.
pub fn lines(spots: [Point], length: Int) -> Text {
  var path = ""
  for spot in spots { path.add("M{spot.x} {spot.y}h{length}") }
  path
}
