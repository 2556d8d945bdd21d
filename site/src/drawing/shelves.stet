// Stands heaps side by side, on as many shelves as they need.
import ../rules/heaps { Heap, is_ascending }
import ./layout { Area, Group, Layout, Point, Width }
import ./mound { Mound }

part proofs/shelves

const label_width = 118
const label_height = 62
const gap = 12

// The tiles shrink until the shelves are about a screen high, but they stay large enough to see.
const wanted_height = 680
const largest_pitch = 12
const smallest_pitch = 4

// Each of the weeks is in one of the heaps, and in no other.
pub spec fn share_out(heaps: [Heap], lived: Size) -> Bool {
  opaque

  (every week in 0..lived {
    any heap in heaps { heap.weeks.has(week) }
  })
    and (every heap in heaps { is_ascending(heap.weeks) })
    and every i, heap in heaps {
      every week in heap.weeks {
        week < lived and every earlier in 0..i { not heaps[earlier].weeks.has(week) }
      }
    }
}

pub spec fn stands_in_heaps(laid_out: Layout, heaps: [Heap]) -> Bool {
  laid_out.groups.size == heaps.size and every i, heap in heaps {
    every week in heap.weeks {
      week < laid_out.spots.size
        and laid_out.groups[i].tiles.encloses(laid_out.spots[week], laid_out.pitch)
    }
  }
}

pub spec fn are_level(groups: [Group]) -> Bool {
  every a in groups {
    every b in groups { a.label.y == b.label.y }
  }
}

// A hundred years is 5,218 weeks.
spec fn are_two_of_a_century(heaps: [Heap]) -> Bool {
  heaps.size == 2
    and heaps.all(it => it.weeks.size > 0)
    and heaps[0].weeks.size + heaps[1].weeks.size <= 5218
}

// With `side_by_side`, the tiles also shrink until the heaps are all on one shelf.
pub fn arrange(heaps: [Heap], lived: Size, width: Width, side_by_side: Bool = false) -> Layout {
  proved require share_out(heaps, lived)
  claim result.spots.size == lived
  claim result.hides_no_tile() and result.fits(width) and stands_in_heaps(result, heaps)
  claim if side_by_side and are_two_of_a_century(heaps) and width >= 800 {
    are_level(result.groups)
  }

  for pitch in reverse smallest_pitch + 1..=largest_pitch {
    tried = arrange_at(pitch, heaps, lived, width)
    if side_by_side and not is_one_shelf(tried.groups) { continue }
    if tried.height <= wanted_height { return tried }
  }

  arrange_at(smallest_pitch, heaps, lived, width)
}

fn is_one_shelf(groups: [Group]) -> Bool { groups.all(it => it.label.y == groups[0].label.y) }

fn arrange_at(pitch: Size, heaps: [Heap], lived: Size, width: Width) -> Layout {
  proved require share_out(heaps, lived) and smallest_pitch <= pitch <= largest_pitch
  claim result.spots.size == lived
  claim stands_in_heaps(result, heaps)
  claim result.fits(width)
  claim result.hides_no_tile()
  claim if pitch == 4 and are_two_of_a_century(heaps) and width >= 800 { are_level(result.groups) }

  mounds = heaps.map(heap => mound.pile_up(heap.weeks.size, (width - gap) / pitch))
  proof if are_two_of_a_century(heaps) {
    a_century_fits(mounds[0].columns, heaps[0].weeks.size, mounds[1].columns, heaps[1].weeks.size)
  }

  groups = stand(mounds, pitch, width)
  var spots = List.filled(lived, Point { x: 0, y: 0 })
  for i, heap in heaps {
    spec before = spots
    fill(edit spots, heap.weeks, mounds[i], groups[i].tiles, pitch)

    prove every done in 0..i {
      is_filled(spots, heaps[done].weeks, groups[done].tiles, pitch)
    } by {
      stays_filled(before, spots, heaps[done].weeks, groups[done].tiles, pitch)
    }
  }

  prove every later in 0..lived {
    every earlier in 0..later { layout.are_apart(spots[earlier], spots[later], pitch) }
  } by {
    heaps_keep_weeks_apart(spots, heaps, groups, pitch, earlier, later)
  }

  prove every week in 0..lived {
    any group in groups { group.tiles.encloses(spots[week], pitch) }
  }

  Layout { pitch, height: groups.last()?.label.bottom() else 0, spots, groups }
}

// Puts each of a heap's weeks in its cell of the mound.
fn fill(edit spots: [Point], weeks: [Size], shape: Mound, area: Area, pitch: Size) {
  proved require is_sized_for(area, shape, pitch) and is_ascending(weeks)
  claim is_filled(spots, weeks, area, pitch)
  claim every week, spot in old spots { weeks.has(week) or spots[week] == spot }

  for rank, week in weeks {
    invariant rank <= shape.cells.size
    invariant every done in 0..rank {
      weeks[done] < spots.size and is_corner(spots[weeks[done]], shape.cells[done], area, pitch)
    }

    cell = shape.cells[rank]
    y = area.bottom() - (cell.level + 1) * pitch
    spots[week] = Point { x: area.x + cell.column * pitch, y }
  }
}

// Fills each shelf in turn, and shares out its spare room.
fn stand(mounds: [Mound], pitch: Size, width: Width) -> List<Group> {
  proved require every it in mounds { it.columns * pitch + gap <= width }
  claim result.size == mounds.size and are_in_reading_order(result)
  claim every i, group in result { is_sized_for(group.tiles, mounds[i], pitch) }
  claim every group in result {
    is_within(
      group.tiles,
      width,
      result[result.size - 1].label.y + result[result.size - 1].label.height,
    )
  }

  claim if room_for_all(mounds, pitch) <= width { are_level(result) }

  var groups = List<Group>(), top = 0
  while groups.size < mounds.size {
    invariant if room_for_all(mounds, pitch) <= width {
      groups.size == 0 or (groups.size == mounds.size and are_level(groups))
    }

    invariant groups.size <= mounds.size and are_in_reading_order(groups) and top >= 0
    invariant every i, group in groups {
      is_sized_for(group.tiles, mounds[i], pitch) and is_within(group.tiles, width, top)
    }

    spec placed = groups.size
    waiting = mounds[groups.size..]
    shelf = waiting[..how_many_fit(waiting, pitch, width)]
    ground = top + gap + (shelf.map(it => it.levels).max() else 0) * pitch
    spare = (width - shelf.sum(it => room_for(it, pitch))) / shelf.size
    prove spare >= 0 and room_for_all(shelf, pitch) + shelf.size * spare <= width
    var left = 0
    for done, standing in shelf {
      invariant groups.size == placed + done and are_in_reading_order(groups)
      invariant left == room_for_all(shelf[..done], pitch) + done * spare and left >= 0
      invariant every i, group in groups {
        is_sized_for(group.tiles, mounds[i], pitch) and is_within(group.tiles, width, ground)
      }

      invariant every group in groups {
        group.tiles.y + group.tiles.height <= top or group.tiles.x + group.tiles.width <= left
      }

      invariant every i in placed..groups.size { groups[i].label.y == ground }
      invariant if done > 0 and groups.last() is some(last) {
        last.label.y + last.label.height == ground + label_height
      }

      proof scaling_keeps_order(done, shelf.size, spare)
      room = room_for(standing, pitch) + spare
      label = Area { x: left + gap / 2, y: ground, width: room - gap, height: label_height }
      groups.push(Group { tiles: area_above(label, standing, pitch), label })
      left += room
    }

    top = ground + label_height
  }

  groups
}

fn how_many_fit(mounds: [Mound], pitch: Size, width: Width) -> Size {
  proved require every it in mounds { it.columns * pitch + gap <= width }
  claim min(mounds.size, 1) <= result <= mounds.size
    and room_for_all(mounds[..result], pitch) <= width
  claim if room_for_all(mounds, pitch) <= width { result == mounds.size }

  var used = 0
  for i, next in mounds {
    used += room_for(next, pitch)
    if used > width { return max(i, 1) }
  }

  mounds.size
}

fn room_for(standing: Mound, pitch: Size) -> Int {
  max(standing.columns * pitch, label_width) + gap
}

fn area_above(label: Area, standing: Mound, pitch: Size) -> Area {
  (width, height) = (standing.columns * pitch, standing.levels * pitch)
  Area { x: label.x + (label.width - width) / 2, y: label.y - height, width, height }
}
