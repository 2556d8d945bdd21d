// Why comparing two heaps' weeks, size by size, finds the same overtakings as counting their tiles.
part of race

spec fn share_no_week(ours: [Size], theirs: [Size]) -> Bool {
  every week in ours { not theirs.has(week) }
}

spec fn passes_at(ours: [Size], theirs: [Size], size: Int) -> Bool {
  1 <= size < ours.size
    and size <= theirs.size
    and theirs[size - 1] < ours[size - 1]
    and (size == theirs.size or ours[size] < theirs[size])
}

proof fn counts_up_to(weeks: [Size], week: Int, size: Int) {
  require heaps.is_ascending(weeks) and 0 <= size <= weeks.size
  claim (tiles_before(weeks, week) >= size) == (size == 0 or weeks[size - 1] < week)
  claim (tiles_before(weeks, week) <= size) == (size == weeks.size or weeks[size] >= week)
}

proof fn passing_overtakes(ours: [Size], theirs: [Size], size: Int) {
  require heaps.is_ascending(ours) and heaps.is_ascending(theirs) and passes_at(ours, theirs, size)
  claim overtakes(ours, theirs, ours[size])

  (behind, week) = (ours[size - 1], ours[size])
  counts_up_to(theirs, behind, size)
  prove every since in behind + 1..=week { lead(ours, theirs, since) == 0 }
}

proof fn one_tile_a_week(weeks: [Size], week: Int) {
  require heaps.is_ascending(weeks)

  spec size = tiles_before(weeks, week)
  claim 0 <= size <= weeks.size
  claim tiles_before(weeks, week + 1)
    == if size < weeks.size and weeks[size] == week { size + 1 } else { size }
}

proof fn overtaking_takes_a_tile(ours: [Size], theirs: [Size], week: Size) {
  require heaps.is_ascending(ours) and heaps.is_ascending(theirs) and overtakes(ours, theirs, week)
  claim ours.has(week)

  one_tile_a_week(ours, week)
}

// Two heaps never grow in the same week, so while they stay level, neither grows.
proof fn level_heaps_stand_still(ours: [Size], theirs: [Size], from: Int, to: Int) {
  require heaps.is_ascending(ours) and heaps.is_ascending(theirs) and from <= to
  require share_no_week(ours, theirs)
  require every since in from..=to { lead(ours, theirs, since) == 0 }
  decreases to - from
  claim tiles_before(ours, from) == tiles_before(ours, to)

  if from < to { level_heaps_stand_still(ours, theirs, from + 1, to) }
}

proof fn overtaking_passes(ours: [Size], theirs: [Size], behind: Int, week: Int) {
  require heaps.is_ascending(ours) and heaps.is_ascending(theirs) and behind < week
  require share_no_week(ours, theirs)
  require lead(ours, theirs, behind) < 0 and lead(ours, theirs, week + 1) > 0
  require every since in behind + 1..=week { lead(ours, theirs, since) == 0 }

  spec size = tiles_before(ours, week)
  claim passes_at(ours, theirs, size) and ours[size] == week

  level_heaps_stand_still(ours, theirs, behind + 1, week)
  one_tile_a_week(ours, behind)
  counts_up_to(theirs, behind, size)
}

proof fn passing_is_overtaking(ours: [Size], theirs: [Size], week: Int) {
  require heaps.is_ascending(ours) and heaps.is_ascending(theirs)
  require ours == theirs or share_no_week(ours, theirs)
  claim overtakes(ours, theirs, week)
    == any size in 1..ours.size { ours[size] == week and passes_at(ours, theirs, size) }

  prove every size in 1..ours.size {
    if passes_at(ours, theirs, size) { overtakes(ours, theirs, ours[size]) }
  } by {
    passing_overtakes(ours, theirs, size)
  }

  tiles = tiles_before(ours, week)
  prove every behind in 0..week {
    if lead(ours, theirs, week + 1) > 0
        and lead(ours, theirs, behind) < 0
        and (every since in behind + 1..=week { lead(ours, theirs, since) == 0 }) {
      passes_at(ours, theirs, tiles) and ours[tiles] == week
    }
  } by {
    overtaking_passes(ours, theirs, behind, week)
  }
}
