// Why no tile on the shelves hides another: a heap's tiles are apart, and so are the heaps.
part of shelves

spec fn is_sized_for(area: Area, shape: Mound, pitch: Size) -> Bool {
  area.width == shape.columns * pitch and area.height == shape.levels * pitch
}

spec fn is_within(area: Area, width: Int, height: Int) -> Bool {
  0 <= area.x <= width - area.width and 0 <= area.y <= height - area.height
}

spec fn is_corner(spot: Point, cell: mound.Cell, area: Area, pitch: Size) -> Bool {
  spot.x == area.x + cell.column * pitch
    and spot.y == area.y + area.height - (cell.level + 1) * pitch
}

// These weeks' tiles are all in the area, and none is on another.
spec fn is_filled(spots: [Point], weeks: [Size], area: Area, pitch: Size) -> Bool {
  opaque

  (every week in weeks { week < spots.size and area.encloses(spots[week], pitch) })
    and every a in weeks {
      every b in weeks { a == b or layout.are_apart(spots[a], spots[b], pitch) }
    }
}

spec fn comes_before(a: Area, b: Area) -> Bool { a.y + a.height <= b.y or a.x + a.width <= b.x }

spec fn are_in_reading_order(groups: [Group]) -> Bool {
  every later in 0..groups.size {
    every earlier in 0..later { comes_before(groups[earlier].tiles, groups[later].tiles) }
  }
}

spec fn room_for_all(mounds: [Mound], pitch: Size) -> Int {
  mounds.sum(it => max(it.columns * pitch, label_width) + gap)
}

proof fn stays_filled(before: [Point], after: [Point], weeks: [Size], area: Area, pitch: Size) {
  require is_filled(before, weeks, area, pitch) and after.size == before.size
  require every week in weeks { after[week] == before[week] }
  claim is_filled(after, weeks, area, pitch)
}

proof fn heaps_keep_weeks_apart(
  spots: [Point],
  heaps: [Heap],
  groups: [Group],
  pitch: Size,
  a: Size,
  b: Size,
) {
  require share_out(heaps, spots.size) and a < b < spots.size
  require groups.size == heaps.size and are_in_reading_order(groups)
  require every i, heap in heaps { is_filled(spots, heap.weeks, groups[i].tiles, pitch) }
  claim layout.are_apart(spots[a], spots[b], pitch)
}

// Two mounds are widest when they're equal, and then each has 97 columns.
proof fn a_century_fits(columns: Size, tiles: Size, other_columns: Size, other_tiles: Size) {
  require 100 * columns * columns <= 361 * tiles + 1
  require 100 * other_columns * other_columns <= 361 * other_tiles + 1
  require tiles + other_tiles <= 5218
  claim columns + other_columns <= 194 and columns <= 137 and other_columns <= 137
}
