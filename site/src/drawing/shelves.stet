// Stands heaps side by side, on as many shelves as they need.
import ../rules/heaps { Heap }
import ./layout { Area, Group, Layout, Point }
import ./mound { Mound }

const label_width = 118
const label_height = 62
const gap = 12

// The tiles shrink until the shelves are about a screen high, but they stay large enough to see.
const wanted_height = 680
const largest_pitch = 12
const smallest_pitch = 4

pub fn arrange(heaps: [Heap], lived: Size, width: Size) -> Layout {
  claim result.spots.size == lived

  for pitch in reverse smallest_pitch + 1..=largest_pitch {
    tried = arrange_at(pitch, heaps, lived, width)
    if tried.height <= wanted_height { return tried }
  }

  arrange_at(smallest_pitch, heaps, lived, width)
}

fn arrange_at(pitch: Size, heaps: [Heap], lived: Size, width: Size) -> Layout {
  mounds = heaps.map(heap => mound.pile_up(heap.weeks.size, (width - gap) / pitch))
  groups = stand(mounds, pitch, width)
  var spots = List.filled(lived, Point { x: 0, y: 0 })
  for i, heap in heaps {
    area = groups[i].tiles
    for rank, week in heap.weeks {
      cell = mounds[i].cells[rank]
      y = area.bottom() - (cell.level + 1) * pitch
      spots[week] = Point { x: area.x + cell.column * pitch, y }
    }
  }

  Layout { pitch, height: groups.last()?.label.bottom() else 0, spots, groups }
}

// Fills each shelf in turn, and shares out its spare room.
fn stand(mounds: [Mound], pitch: Size, width: Size) -> List<Group> {
  var groups = List<Group>(), top = 0
  while groups.size < mounds.size {
    waiting = mounds[groups.size..]
    shelf = waiting[..how_many_fit(waiting, pitch, width)]
    ground = top + gap + (shelf.map(it => it.levels).max() else 0) * pitch
    spare = (width - shelf.sum(it => room_for(it, pitch))) / shelf.size
    var left = 0
    for standing in shelf {
      room = room_for(standing, pitch) + spare
      label = Area { x: left + gap / 2, y: ground, width: room - gap, height: label_height }
      groups.push(Group { tiles: area_above(label, standing, pitch), label })
      left += room
    }

    top = ground + label_height
  }

  groups
}

fn how_many_fit(mounds: [Mound], pitch: Size, width: Size) -> Size {
  var used = 0
  for i, next in mounds {
    used += room_for(next, pitch)
    if used > width { return max(i, 1) }
  }

  mounds.size
}

fn room_for(standing: Mound, pitch: Size) -> Int {
  max(standing.columns * pitch, label_width) + gap
}

fn area_above(label: Area, standing: Mound, pitch: Size) -> Area {
  (width, height) = (standing.columns * pitch, standing.levels * pitch)
  Area { x: label.x + (label.width - width) / 2, y: label.y - height, width, height }
}
