// Finds the moments when several things changed together.
import ./life { Life, Theme }
import ./timeline { Stretch, Timeline }
import ./weeks

// Changes are "together" within about four months, which reaches across a summer holiday.
const reach = 17

pub type Kind = began | ended
pub data Change { week: Int, kind: Kind, theme: Theme, thread: Size }
pub data TurningPoint { week: Int, changes: List<Change> }

pub spec fn a_span_starts_or_ends(life: Life, week: Int) -> Bool {
  any span in life.spans {
    weeks.week_of(life.birth, span.start) == week
      or (life.end_of(span) is some(end) and weeks.week_of(life.birth, end) == week)
  }
}

// Whether one of a thread's spans has a day in this week, going by the days that its dates mean.
spec fn has_a_day_in(timeline: Timeline, thread: Size, week: Int) -> Bool {
  opens = timeline.life.birth.day_number() + 7 * week
  any stretch in timeline.stretches {
    stretch.thread == thread
      and stretch.span.start.day_number() <= opens + 6
      and if stretch.end is some(end) { opens <= end.day_number() } else { true }
  }
}

// What began wasn't there the week before, and what ended isn't there the week after.
spec fn Change.is_true_of(self, timeline: Timeline) -> Bool {
  neighbor = if @kind == :began { @week - 1 } else { @week + 1 }
  has_a_day_in(timeline, @thread, @week)
    and not has_a_day_in(timeline, @thread, neighbor)
    and timeline.threads[@thread].theme == @theme
}

spec fn TurningPoint.is_opened_by(self, opening: Change, all: [Change]) -> Bool {
  @changes == all.filter(it => opening.week <= it.week <= opening.week + 17)
    and opening.week <= @week <= opening.week + 17
}

// A turning point has all the changes of some 17 weeks, and no such weeks are overlooked.
pub spec fn are_all_turning_points(points: [TurningPoint], timeline: Timeline) -> Bool {
  opaque

  all = changes_so_far(timeline)
  (every point in points {
    any opening in all { point.is_opened_by(opening, all) }
  })
    and every opening in all {
      if things_changed(all.filter(it => opening.week <= it.week <= opening.week + 17)) >= 2 {
        any point in points { point.is_opened_by(opening, all) }
      }
    }
}

// Neighboring turning points may share changes, since each change opens a window of its own.
pub fn find(timeline: Timeline) -> List<TurningPoint> {
  claim every point in result {
    0 < point.week < timeline.lived and a_span_starts_or_ends(timeline.life, point.week)
  }

  claim every point in result { things_changed(point.changes) >= 2 }
  claim are_all_turning_points(result, timeline)

  all = changes_so_far(timeline)
  var points = List<TurningPoint>()
  for opening in all {
    changes = all.filter(it => opening.week <= it.week <= opening.week + reach)
    if things_changed(changes) < 2 { continue }

    // People date a chapter from when the new thing began, if anything did.
    first = changes.first_where(it => it.kind == :began) else opening
    points.push(TurningPoint { week: first.week, changes })
  }

  points
}

// To leave one home for another is one change, and not two. But no companion replaces another.
pub fn things_changed(changes: [Change]) -> Int {
  // Any two changes are enough for a turning point, unless they're just a move.
  spec is_a_move = changes.size == 2
    and changes[0].kind != changes[1].kind
    and changes[0].theme == changes[1].theme
    and changes[0].theme != :companion
  claim (result >= 2) == (changes.size >= 2 and not is_a_move)

  Theme.all.sum(theme => {
    began = changes.count(it => it.theme == theme and it.kind == :began)
    ended = changes.count(it => it.theme == theme and it.kind == :ended)
    if theme == :companion { began + ended } else { max(began, ended) }
  })
}

// Nothing changes where a thread just carries on into another of its spans.
pub fn changes_so_far(timeline: Timeline) -> List<Change> {
  claim every change in result {
    0 < change.week < timeline.lived and a_span_starts_or_ends(timeline.life, change.week)
  }

  // Every change is true, and none since the week of birth is missing.
  claim every it: Change {
    result.has(it) == (0 < it.week < timeline.lived and it.is_true_of(timeline))
  }

  var changes = List<Change>()
  for done, stretch in timeline.stretches {
    invariant every change in changes { change.is_true_of(timeline) }
    invariant every seen in timeline.stretches[..done] {
      every it: Change {
        if it.is_true_of(timeline) and it.is_dated_by(seen, timeline.life) { changes.has(it) }
      }
    }

    (theme, thread) = (stretch.span.theme, stretch.thread)
    prove timeline.threads[thread].theme == theme
    if not touches(timeline, thread, stretch.first - 1) {
      add_once(edit changes, Change { week: stretch.first, kind: :began, theme, thread })
    }

    week = weeks.week_of(timeline.life.birth, stretch.end else continue)
    if not touches(timeline, thread, week + 1) {
      add_once(edit changes, Change { week, kind: :ended, theme, thread })
    }
  }

  changes.filter(it => 0 < it.week < timeline.lived).sorted_by(it => it.week)
}

spec fn Change.is_dated_by(self, stretch: Stretch, life: Life) -> Bool {
  day = if @kind == :began { some(stretch.span.start) } else { stretch.end }
  @thread == stretch.thread and day is some(date) and weeks.week_of(life.birth, date) == @week
}

// This includes a week whose tile was handed over to the next span, since that's no break.
fn touches(timeline: Timeline, thread: Size, week: Int) -> Bool {
  claim result == has_a_day_in(timeline, thread, week)

  timeline.stretches.any(it => {
    last = it.end.map(end => weeks.week_of(timeline.life.birth, end))
    it.thread == thread and it.first <= week <= (last else week)
  })
}

// A span that was entered twice is still one change.
fn add_once(edit changes: List<Change>, change: Change) {
  if not changes.has(change) { changes.push(change) }
}
