// Why comparing two heaps' weeks, size by size, finds the same overtakings as counting their tiles.
part of race

// They got to the size at `lost` first, and every later one before `size` was a dead heat.
spec fn trails_since(ours: [Size], theirs: [Size], lost: Int, size: Int) -> Bool {
  0 <= lost < size
    and size <= ours.size
    and size <= theirs.size
    and theirs[lost] < ours[lost]
    and every tied in lost + 1..size { ours[tied] == theirs[tied] }
}

spec fn passes_at(ours: [Size], theirs: [Size], size: Int) -> Bool {
  1 <= size < ours.size
    and size <= theirs.size
    and (size == theirs.size or ours[size] < theirs[size])
    and any lost in 0..size { trails_since(ours, theirs, lost, size) }
}

proof fn counts_up_to(weeks: [Size], week: Int, size: Int) {
  require heaps.is_ascending(weeks) and 0 <= size <= weeks.size
  claim (tiles_before(weeks, week) >= size) == (size == 0 or weeks[size - 1] < week)
  claim (tiles_before(weeks, week) <= size) == (size == weeks.size or weeks[size] >= week)
}

proof fn stays_level(ours: [Size], theirs: [Size], lost: Int, size: Int, week: Int) {
  require heaps.is_ascending(ours) and heaps.is_ascending(theirs)
  require trails_since(ours, theirs, lost, size) and passes_at(ours, theirs, size)
  require ours[lost] < week <= ours[size]
  claim lead(ours, theirs, week) == 0

  tiles = tiles_before(ours, week)
  counts_up_to(ours, week, tiles)
  counts_up_to(theirs, week, tiles)
}

proof fn passing_overtakes(ours: [Size], theirs: [Size], lost: Int, size: Int) {
  require heaps.is_ascending(ours) and heaps.is_ascending(theirs)
  require trails_since(ours, theirs, lost, size) and passes_at(ours, theirs, size)
  claim overtakes(ours, theirs, ours[size])

  (behind, week) = (ours[lost], ours[size])
  counts_up_to(ours, behind, lost)
  counts_up_to(theirs, behind, lost + 1)
  counts_up_to(ours, week + 1, size + 1)
  prove every since in behind + 1..=week { lead(ours, theirs, since) == 0 } by {
    stays_level(ours, theirs, lost, size, since)
  }
}

proof fn one_tile_a_week(weeks: [Size], week: Int) {
  require heaps.is_ascending(weeks)

  spec size = tiles_before(weeks, week)
  claim 0 <= size <= weeks.size
  claim tiles_before(weeks, week + 1)
    == if size < weeks.size and weeks[size] == week { size + 1 } else { size }
}

proof fn overtaking_takes_a_tile(ours: [Size], theirs: [Size], week: Size) {
  require heaps.is_ascending(ours) and heaps.is_ascending(theirs) and overtakes(ours, theirs, week)
  claim ours.has(week)

  one_tile_a_week(ours, week)
}

// If they're level both before and after one of our weeks, it's one of theirs too.
proof fn is_dead_heat(ours: [Size], theirs: [Size], size: Int) {
  require heaps.is_ascending(ours) and heaps.is_ascending(theirs) and 0 <= size < ours.size
  require lead(ours, theirs, ours[size]) == 0 and lead(ours, theirs, ours[size] + 1) == 0
  claim size < theirs.size and ours[size] == theirs[size]

  counts_up_to(ours, ours[size], size)
  one_tile_a_week(theirs, ours[size])
}

proof fn overtaking_passes(ours: [Size], theirs: [Size], behind: Int, week: Int) {
  require heaps.is_ascending(ours) and heaps.is_ascending(theirs) and behind < week
  require lead(ours, theirs, behind) < 0 and lead(ours, theirs, week + 1) > 0
  require every since in behind + 1..=week { lead(ours, theirs, since) == 0 }

  spec size = tiles_before(ours, week)
  claim passes_at(ours, theirs, size) and ours[size] == week

  lost = tiles_before(ours, behind)
  one_tile_a_week(ours, behind)
  one_tile_a_week(ours, week)
  one_tile_a_week(theirs, week)
  counts_up_to(theirs, behind, lost + 1)
  counts_up_to(theirs, week + 1, size)
  prove ours[lost] == behind and ours[size] == week
  prove every tied in lost + 1..size { ours[tied] == theirs[tied] } by {
    is_dead_heat(ours, theirs, tied)
  }
}

proof fn passing_is_overtaking(ours: [Size], theirs: [Size], week: Int) {
  require heaps.is_ascending(ours) and heaps.is_ascending(theirs)
  claim overtakes(ours, theirs, week)
    == any size in 1..ours.size { ours[size] == week and passes_at(ours, theirs, size) }

  prove every size in 1..ours.size {
    if passes_at(ours, theirs, size) { overtakes(ours, theirs, ours[size]) }
  } by {
    prove every lost in 0..size {
      if trails_since(ours, theirs, lost, size) and passes_at(ours, theirs, size) {
        overtakes(ours, theirs, ours[size])
      }
    } by {
      passing_overtakes(ours, theirs, lost, size)
    }
  }

  tiles = tiles_before(ours, week)
  prove every behind in 0..week {
    if lead(ours, theirs, week + 1) > 0
        and lead(ours, theirs, behind) < 0
        and (every since in behind + 1..=week { lead(ours, theirs, since) == 0 }) {
      passes_at(ours, theirs, tiles) and ours[tiles] == week
    }
  } by {
    overtaking_passes(ours, theirs, behind, week)
  }
}
