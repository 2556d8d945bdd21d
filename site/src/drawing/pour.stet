// The tiles' flight from one arrangement to the next. They leave in the order that they were
// lived, so the heaps grow and overtake each other just as they did.
import ./layout { Layout, Point }

// The part of the whole pour for which any one tile is in the air.
const flight = 0.32

// The tiles at one instant. `strengths` says how fully each thread's stripes show, from 0 to 1.
pub data Pose { spots: List<Point>, tile_size: Int, strengths: List<F64> }

pub fn at_rest(layout: Layout, shown_threads: [Bool]) -> Pose {
  strengths = shown_threads.map(is_shown => if is_shown { 1.0 } else { 0.0 })
  Pose { spots: layout.spots, tile_size: layout.tile_size(), strengths }
}

// `progress` goes from 0 to 1.
pub fn between(from: Pose, to: Pose, progress: F64) -> Pose {
  claim result.spots.size == to.spots.size

  spots = List.filled_by(to.spots.size, week => {
    // If the life has grown since the pour began, the new weeks are already in place.
    start = from.spots.get(week) else return to.spots[week]
    turn = 0.95 * F64(week) / F64(to.spots.size) + 0.05 * scatter(week)
    along_arc(start, to.spots[week], (progress - turn * (1.0 - flight)) / flight)
  })

  // Tiles shrink before they land, and grow once most have left, so that they seldom overlap.
  early = ease(progress / flight)
  growth = if to.tile_size < from.tile_size { early } else { ease(progress) }

  // If a name has come or gone since the pour began, the positions are no longer the same threads'.
  faded = if from.strengths.size == to.strengths.size { from.strengths } else { to.strengths }
  strengths = List.filled_by(faded.size, i => mix(faded[i], to.strengths[i], early))
  Pose {
    spots,
    tile_size: to_pixel(mix(F64(from.tile_size), F64(to.tile_size), growth)),
    strengths,
  }
}

// The curve bends toward a point above its end, so that a tile drops into its place.
fn along_arc(start: Point, end: Point, time: F64) -> Point {
  if time <= 0.0 { return start }
  if time >= 1.0 { return end }
  bend = Point { x: end.x, y: min(start.y, end.y) - min((end.x - start.x).abs() / 2, 110) }
  part = ease(time)
  Point { x: curve(start.x, bend.x, end.x, part), y: curve(start.y, bend.y, end.y, part) }
}

fn curve(start: Int, bend: Int, end: Int, part: F64) -> Int {
  to_pixel(mix(mix(F64(start), F64(bend), part), mix(F64(bend), F64(end), part), part))
}

// A number from 0 to 1 that looks random, but is the same for a week in every frame.
fn scatter(week: Int) -> F64 { F64(week * week * 7919 % 1009) / 1009.0 }

fn ease(time: F64) -> F64 {
  part = time.clamp(0.0, 1.0)
  part * part * (3.0 - 2.0 * part)
}

fn mix(from: F64, to: F64, part: F64) -> F64 { from + (to - from) * part }

fn to_pixel(value: F64) -> Int { value.round().to_int() else panic("a position isn't finite") }
