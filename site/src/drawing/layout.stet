// Where everything goes in one arrangement. It's all in whole pixels, which keeps the tiles crisp.

pub data Point { x: Int, y: Int }
pub data Area { x: Int, y: Int, width: Int, height: Int }
pub data AgeMark { age: Int, y: Int }

// A heap or a chapter.
pub data Group { tiles: Area, label: Area }

pub fn Area.bottom(self) -> Int { @y + @height }

pub fn Area.holds(self, point: Point) -> Bool {
  @x <= point.x < @x + @width and @y <= point.y < @bottom()
}

// `spots` has the top left corner of each week's tile, by the week's number. So a week can't be in
// two places, and none is missing if there are as many spots as weeks.
pub data Layout {
  pitch: Int,
  height: Int,
  spots: List<Point>,
  groups: List<Group> = [],
  weeks_ahead: List<Point> = [],
  ages: List<AgeMark> = [],
}

pub fn Layout.tile_size(self) -> Int {
  if @pitch >= 10 { @pitch - 2 } else { @pitch - 1 }
}

// The gap to the right of a tile and below it counts as the tile's.
pub fn Layout.week_at(self, x: F64, y: F64) -> Size? {
  point = Point { x: try x.floor().to_int(), y: try y.floor().to_int() }
  @spots.find_where(
    spot => Area { x: spot.x, y: spot.y, width: @pitch, height: @pitch }.holds(point)
  )
}
