// Cuts a life into chapters at its strongest turning points.
import json { Json }
import time { Date }
import ./life { Life }
import ./timeline { Timeline }
import ./turning_points { Change, Kind, TurningPoint, a_span_starts_or_ends, things_changed }
import ./weeks

// How finely to cut. A finished chapter lasts at least this many weeks, but the prologue needn't.
pub table Grain | label: Str | shortest: Int {
  broad         | "Fewer"    | 365
  natural       | "Natural"  | 130
  fine          | "More"     | 40
}

pub Grain is Json

// It holds the weeks from `start` up to, but not including, `stop`.
pub data Chapter { start: Int, stop: Int, changes: List<Change> }

pub spec fn run_end_to_end(chapters: [Chapter], lived: Size) -> Bool {
  chapters.size > 0
    and chapters[0].start == 0
    and chapters[chapters.size - 1].stop == lived
    and every i in 1..chapters.size {
      chapters[i - 1].stop == chapters[i].start and chapters[i].start > 0
    }
}

// The first of these is the prologue. It isn't proposed: it's what comes before the first chapter,
// and it's there so that every week has a place.
pub fn propose(timeline: Timeline, grain: Grain) -> List<Chapter> {
  claim every i in 1..result.size { a_span_starts_or_ends(timeline.life, result[i].start) }
  claim every i in 1..result.size { things_changed(result[i].changes) >= 2 }

  // They run from birth to today with no gap or overlap, and no proposed chapter is empty.
  claim run_end_to_end(result, timeline.lived)
  claim every i in 1..result.size { 0 < result[i].start < result[i].stop }

  var chapters: List<Chapter> = [Chapter { start: 0, stop: timeline.lived, changes: [] }]
  for point in turning_points.find(timeline).sorted_by(rank) {
    position = chapters.find_where(it => it.start < point.week < it.stop) else continue
    (start, stop) = (chapters[position].start, chapters[position].stop)
    if point.week - start < grain.shortest and start > 0 { continue }
    if stop - point.week < grain.shortest and stop < timeline.lived { continue }
    chapters[position].stop = point.week
    chapters.insert(position + 1, Chapter { start: point.week, stop, changes: point.changes })
  }

  chapters
}

// The strongest turning points come first, and then the earliest. A beginning counts for twice as
// much as an ending, since it says more about the years that follow.
fn rank(point: TurningPoint) -> (Int, Int) {
  (-point.changes.sum(it => if it.kind == :began { 2 } else { 1 }), point.week)
}

// The date, as it was entered, that the chapter starts from.
pub fn Chapter.first_day(self, life: Life) -> Date {
  if @start == 0 { return life.birth }
  days = life.spans.map(it => it.start).sorted() + life.spans.filter_map(it => it.end).sorted()
  days.first_where(day => weeks.week_of(life.birth, day) == @start) else panic("no span opens it")
}

// The threads that began, or that ended, as the chapter opened.
pub fn Chapter.threads_that(self, kind: Kind) -> List<Size> {
  var threads = List<Size>()
  for change in @changes {
    if change.kind == kind and not threads.has(change.thread) { threads.push(change.thread) }
  }

  threads.sorted()
}
