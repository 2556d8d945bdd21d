// How tiles are painted. Thousands of elements would move too slowly, so all the tiles that look
// alike are one path, with a short line for each tile. That path is stroked once for each stripe.
import ../rules/timeline { Thread }
import ./colors
import ./layout { Point }

// `middle` is measured down from the tile's top edge.
pub data Stripe { color: Literal, middle: F64, thickness: F64 }

pub fn of(threads: [Thread], tile_size: Int) -> List<Stripe> {
  var stripes = List<Stripe>()
  for i, thread in threads {
    thickness = F64(tile_size) / F64(threads.size)
    stripes.push(Stripe { color: colors.of(thread), middle: (F64(i) + 0.5) * thickness, thickness })
  }

  stripes
}

// A line of this length from each spot, as the `d` of a path.
pub fn lines(spots: [Point], length: Int) -> Text {
  var path = ""
  for spot in spots { path.add("M{spot.x} {spot.y}h{length}") }
  path
}
