// A theme's names, each taken by itself. Unlike a heap, a name has all of its weeks, shared or not.
import extra/text_order
import ./heaps
import ./life { Theme }
import ./timeline { Timeline }

// The threads that have a week lived. The largest comes first, and ties are alphabetical.
pub fn listed(timeline: Timeline, theme: Theme) -> List<Size> {
  claim every thread: Size {
    result.has(thread)
      == (thread < timeline.threads.size
        and timeline.threads[thread].theme == theme
        and timeline.weeks_with(thread) > 0)
  }

  claim every later in 0..result.size {
    every earlier in 0..later {
      result[earlier] != result[later]
        and timeline.weeks_with(result[earlier]) >= timeline.weeks_with(result[later])
    }
  }

  claim every later in 0..result.size {
    every earlier in 0..later {
      (first, second) = (result[earlier], result[later])
      timeline.weeks_with(first) != timeline.weeks_with(second)
        or text_order.sort_key(timeline.threads[first].name)
          <= text_order.sort_key(timeline.threads[second].name)
    }
  }

  var found = List<Size>()
  for position, thread in timeline.threads {
    invariant every later in 0..found.size {
      found[later] < position and every earlier in 0..later { found[earlier] != found[later] }
    }

    if thread.theme == theme and timeline.weeks_with(position) > 0 { found.push(position) }
  }

  found.sorted_by(it => (-timeline.weeks_with(it), text_order.sort_key(timeline.threads[it].name)))
}

pub proof fn total_is_sum_of_heaps(timeline: Timeline, thread: Size) {
  require thread < timeline.threads.size

  spec theme = timeline.threads[thread].theme
  claim timeline.weeks_with(thread)
    == heaps.weeks_across(heaps.sort_weeks(timeline, [theme], timeline.lived), thread)

  prove every week in 0..timeline.lived {
    timeline.threads_in(week, [theme]).has(thread) == timeline.runs_through(thread, week)
  }
}
