// Where everything goes in one arrangement. It's all in whole pixels, which keeps the tiles crisp.

// The stage is never laid out narrower than this.
pub const narrowest = 240
pub type Width = Size where it >= narrowest

pub data Point { x: Int, y: Int }
pub data Area { x: Int, y: Int, width: Int, height: Int }
pub data AgeMark { age: Int, y: Int }

// A heap or a chapter.
pub data Group { tiles: Area, label: Area }

pub fn Area.bottom(self) -> Int { @y + @height }

pub fn Area.holds(self, point: Point) -> Bool {
  @x <= point.x < @x + @width and @y <= point.y < @bottom()
}

// `spots` has the top left corner of each week's tile, by the week's number. So a week can't be in
// two places, and none is missing if there are as many spots as weeks. `pitch` is a tile's size
// with its gap.
pub data Layout {
  pitch: Int,
  height: Int,
  spots: List<Point>,
  groups: List<Group> = [],
  weeks_ahead: List<Point> = [],
  ages: List<AgeMark> = [],
}

// Squares of this size, with their corners at these points, share no pixel.
pub spec fn are_apart(a: Point, b: Point, size: Int) -> Bool {
  a.x + size <= b.x or b.x + size <= a.x or a.y + size <= b.y or b.y + size <= a.y
}

pub spec fn Area.encloses(self, corner: Point, size: Int) -> Bool {
  @x <= corner.x <= @x + @width - size and @y <= corner.y <= @y + @height - size
}

pub spec fn Layout.hides_no_tile(self) -> Bool {
  @pitch >= 4 and every later in 0..@spots.size {
    every earlier in 0..later { are_apart(@spots[earlier], @spots[later], @pitch) }
  }
}

pub spec fn Layout.fits(self, width: Int) -> Bool {
  every spot in @spots {
    0 <= spot.x <= width - @pitch and 0 <= spot.y <= @height - @pitch
  }
}

pub fn Layout.tile_size(self) -> Int {
  claim if @pitch >= 4 { 3 <= result < @pitch }

  if @pitch >= 10 { @pitch - 2 } else { @pitch - 1 }
}

// The gap to the right of a tile and below it counts as the tile's.
pub fn Layout.week_at(self, x: F64, y: F64) -> Size? {
  point = Point { x: try x.floor().to_int(), y: try y.floor().to_int() }
  @spots.find_where(
    spot => Area { x: spot.x, y: spot.y, width: @pitch, height: @pitch }.holds(point)
  )
}

// Moves everything from `y` on further down, and lets the labels that end there fill the gap.
pub fn Layout.open_gap(edit self, y: Int, gap: Size) {
  claim @spots.size == old @spots.size
  claim if (old self).hides_no_tile() { @hides_no_tile() }

  @spots = @spots.map(spot => if spot.y >= y { Point { ..spot, y: spot.y + gap } } else { spot })
  for edit group in @groups {
    if group.label.bottom() == y { group.label.height += gap }
    if group.label.y >= y { group.label.y += gap }
    if group.tiles.y >= y { group.tiles.y += gap }
  }

  @height += gap
}
