// Divides a life into chapters at its strongest turning points, and cuts the very long ones in two.
import json { Json }
import time { Date }
import ./timeline { Timeline }
import ./turning_points { Change, Kind, TurningPoint, a_span_starts_or_ends, things_changed }
import ./weeks

part proofs/chapters

// How finely to divide. A finished chapter lasts at least this many weeks, but the prologue
// needn't.
pub table Grain | label: Str | shortest: Int {
  broad         | "Fewer"    | 365
  natural       | "Natural"  | 130
  fine          | "More"     | 40
}

pub Grain is Json

// A finished chapter of more weeks than this is cut in two, if it can be.
const longest = 780

// It holds the weeks from `start` up to, but not including, `stop`.
pub data Chapter { start: Int, stop: Int, changes: List<Change>, starts_at_a_cut: Bool = false }

pub spec fn run_end_to_end(chapters: [Chapter], lived: Size) -> Bool {
  chapters.size > 0
    and chapters[0].start == 0
    and chapters[chapters.size - 1].stop == lived
    and every i in 1..chapters.size {
      chapters[i - 1].stop == chapters[i].start and chapters[i].start > 0
    }
}

spec fn strength(changes: [Change]) -> Int {
  2 * changes.count(it => it.kind == :began) + changes.count(it => it.kind == :ended)
}

// The chapter starts at the turning point, or close by at one that outranks it.
pub spec fn stands_for(chapter: Chapter, point: TurningPoint, shortest: Int) -> Bool {
  chapter.start > 0 and (chapter.start - point.week).abs() < shortest and outranks(chapter, point)
}

spec fn outranks(chapter: Chapter, point: TurningPoint) -> Bool {
  (ours, theirs) = (strength(chapter.changes), strength(point.changes))
  ours > theirs or (ours == theirs and chapter.start <= point.week)
}

spec fn is_too_long(chapter: Chapter, lived: Size) -> Bool {
  chapter.start > 0 and chapter.stop < lived and chapter.stop - chapter.start > 780
}

spec fn can_cut_at(week: Int, start: Int, stop: Int, shortest: Int) -> Bool {
  week - start >= shortest and stop - week >= shortest
}

spec fn needs_no_cut(chapter: Chapter, all: [Change], lived: Size, shortest: Int) -> Bool {
  not is_too_long(chapter, lived) or every change in all {
    not can_cut_at(change.week, chapter.start, chapter.stop, shortest)
  }
}

// The chapter is among the parts, or else it was too long and its first part is.
spec fn lives_on(chapter: Chapter, parts: [Chapter], lived: Size) -> Bool {
  any part in parts {
    part.start == chapter.start
      and part.changes == chapter.changes
      and not part.starts_at_a_cut
      and (part.stop == chapter.stop or is_too_long(chapter, lived))
  }
}

// Only a chapter that's too long has parts, and a later one has just the changes of its first week.
spec fn is_part_of(part: Chapter, chapter: Chapter, all: [Change], lived: Size) -> Bool {
  if not is_too_long(chapter, lived) { return part == chapter }
  part.stop <= chapter.stop
    and if part.starts_at_a_cut {
      part.start > chapter.start
        and part.changes.size > 0
        and part.changes == all.filter(it => it.week == part.start)
    } else {
      part.start == chapter.start and part.changes == chapter.changes
    }
}

// The first of these is the prologue. It isn't proposed: it's what comes before the first chapter,
// and it's there so that every week has a place.
pub fn propose(timeline: Timeline, grain: Grain) -> List<Chapter> {
  claim every i in 1..result.size { a_span_starts_or_ends(timeline.life, result[i].start) }
  claim every i in 1..result.size {
    result[i].starts_at_a_cut or things_changed(result[i].changes) >= 2
  }

  // They run from birth to today with no gap or overlap, and no proposed chapter is empty.
  claim run_end_to_end(result, timeline.lived)
  claim every i in 1..result.size { 0 < result[i].start < result[i].stop }

  // The figures are written out again, so that a slip in the table breaks the proof.
  spec shortest = match grain {
    :broad => 365
    :natural => 130
    :fine => 40
  }

  claim every i in 1..result.size - 1 { result[i].stop - result[i].start >= shortest }

  // A turning point is only passed over for one that's too close, and at least as strong.
  claim every point in turning_points.find(timeline) {
    any chapter in result { stands_for(chapter, point, shortest) }
  }

  // Cutting moves no chapter's start or notes, and leaves alone any that isn't too long.
  spec uncut = at_turning_points(timeline, grain)
  claim if grain == :broad { result == uncut }
  claim every chapter in uncut { lives_on(chapter, result, timeline.lived) }

  // There are no other chapters but the second parts, and what's left too long can't be cut.
  spec all = turning_points.changes_so_far(timeline)
  claim every part in result {
    any it in uncut { is_part_of(part, it, all, timeline.lived) }
  }

  claim every chapter in result {
    grain == :broad or needs_no_cut(chapter, all, timeline.lived, shortest)
  }

  whole = at_turning_points(timeline, grain)
  if grain == :broad { return whole }
  cut_long_ones(whole, timeline, grain.shortest)
}

// The prologue is first and the chapter that's under way is last, so only those between are cut.
fn cut_long_ones(whole: [Chapter], timeline: Timeline, shortest: Int) -> List<Chapter> {
  proved require shortest > 0 and are_sound(whole, timeline, shortest)
  proved require every chapter in whole { not chapter.starts_at_a_cut }
  spec known = turning_points.changes_so_far(timeline)
  claim are_sound(result, timeline, shortest)
  claim every chapter in whole { lives_on(chapter, result, timeline.lived) }
  claim every part in result {
    any it in whole { is_part_of(part, it, known, timeline.lived) }
  }

  claim every chapter in result { needs_no_cut(chapter, known, timeline.lived, shortest) }

  all = turning_points.changes_so_far(timeline)
  var chapters: List<Chapter> = whole, position = 1
  while position < chapters.size - 1 {
    invariant 1 <= position <= chapters.size and are_sound(chapters, timeline, shortest)
    invariant every chapter in whole { lives_on(chapter, chapters, timeline.lived) }

    // Cutting a part again gives two parts of the same chapter.
    invariant every part in chapters {
      any it in whole { is_part_of(part, it, all, timeline.lived) }
    }

    invariant every i in 0..position { needs_no_cut(chapters[i], all, timeline.lived, shortest) }

    (start, stop) = (chapters[position].start, chapters[position].stop)
    if stop - start > longest and best_cut(start, stop, all, shortest) is some(week) {
      spec before = chapters
      changes = all.filter(it => it.week == week)
      chapters[position].stop = week
      chapters.insert(position + 1, Chapter { start: week, stop, changes, starts_at_a_cut: true })
      prove is_cut_at(position, before, chapters)
      prove every chapter in whole { lives_on(chapter, chapters, timeline.lived) } by {
        still_lives_on(chapter, position, before, chapters, timeline.lived)
      }
    } else {
      position += 1
    }
  }

  chapters
}

// Of the weeks with a change that leave both parts long enough, the one nearest to the middle.
fn best_cut(start: Int, stop: Int, all: [Change], shortest: Int) -> Int? {
  claim if result is some(week) {
    all.any(it => it.week == week) and can_cut_at(week, start, stop, shortest)
  }

  // No other cut makes the parts more nearly equal, and none that's as good is earlier.
  claim every other in all {
    if can_cut_at(other.week, start, stop, shortest) {
      result is some(week) and is_as_good(week, other.week, start, stop)
    }
  }

  allowed = all.map(it => it.week).filter(week => start + shortest <= week <= stop - shortest)
  allowed.min_by(week => ((2 * week - start - stop).abs(), week))
}

spec fn is_as_good(week: Int, other: Int, start: Int, stop: Int) -> Bool {
  (ours, theirs) = (max(week - start, stop - week), max(other - start, stop - other))
  ours < theirs or (ours == theirs and week <= other)
}

fn at_turning_points(timeline: Timeline, grain: Grain) -> List<Chapter> {
  spec shortest = grain.shortest
  claim are_sound(result, timeline, shortest)
  claim every i in 1..result.size { things_changed(result[i].changes) >= 2 }
  claim every chapter in result { not chapter.starts_at_a_cut }
  claim every point in turning_points.find(timeline) {
    any chapter in result { stands_for(chapter, point, shortest) }
  }

  var chapters: List<Chapter> = [Chapter { start: 0, stop: timeline.lived, changes: [] }]
  ranked = turning_points.find(timeline).sorted_by(rank)
  for done, point in ranked {
    invariant every i in 1..chapters.size { chapters[i].start < timeline.lived }
    invariant every seen in ranked[..done] {
      any chapter in chapters { stands_for(chapter, seen, shortest) }
    }

    invariant every chapter in chapters {
      every waiting in ranked[done..] { chapter.start == 0 or outranks(chapter, waiting) }
    }

    proof some_chapter_has(chapters, timeline.lived, point.week)
    spec before = chapters
    position = chapters.find_where(it => it.start < point.week < it.stop) else continue
    (start, stop) = (chapters[position].start, chapters[position].stop)
    if point.week - start < grain.shortest and start > 0 { continue }
    if stop - point.week < grain.shortest and stop < timeline.lived { continue }
    chapters[position].stop = point.week
    chapters.insert(position + 1, Chapter { start: point.week, stop, changes: point.changes })

    // The other chapters are all still there, and those after the new one are a place further on.
    prove every i, chapter in before {
      chapters[if i > position { i + 1 } else { i }].start == chapter.start
        and chapters[if i > position { i + 1 } else { i }].changes == chapter.changes
    }

    prove stands_for(chapters[position + 1], point, shortest)
  }

  chapters
}

proof fn some_chapter_has(chapters: [Chapter], lived: Size, week: Int) {
  require run_end_to_end(chapters, lived) and 0 <= week < lived
  claim any chapter in chapters { chapter.start <= week < chapter.stop }
}

// The strongest turning points come first, and then the earliest. A beginning counts for twice as
// much as an ending, since it says more about the years that follow.
fn rank(point: TurningPoint) -> (Int, Int) {
  claim result.0 == -strength(point.changes) and result.1 == point.week

  (-point.changes.sum(it => if it.kind == :began { 2 } else { 1 }), point.week)
}

// The day that the chapter starts from, on which one of the spans starts or ends.
pub fn Chapter.first_day(self, timeline: Timeline) -> Date {
  claim weeks.week_of(timeline.life.birth, result) == @start

  (birth, stretches) = (timeline.life.birth, timeline.stretches[..])
  if @start == 0 { return birth }
  days = stretches.map(it => it.span.start).sorted() + stretches.filter_map(it => it.end).sorted()
  days.first_where(day => weeks.week_of(birth, day) == @start) else panic("no span opens it")
}

pub fn first_days(all: [Chapter], timeline: Timeline) -> List<Date> {
  all.map(chapter => chapter.first_day(timeline))
}

// The threads that began, or that ended, as the chapter opened.
pub fn Chapter.threads_that(self, kind: Kind) -> List<Size> {
  var threads = List<Size>()
  for change in @changes {
    if change.kind == kind and not threads.has(change.thread) { threads.push(change.thread) }
  }

  threads.sorted()
}
