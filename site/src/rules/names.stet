// A theme's names, each taken by itself. Unlike a heap, a name has all of its weeks, shared or not.
import extra/text_order
import ./life { Theme }
import ./timeline { Timeline }

// The threads that have a week lived. The largest comes first, and ties are alphabetical.
pub fn listed(timeline: Timeline, theme: Theme) -> List<Size> {
  claim every thread: Size {
    result.has(thread)
      == (thread < timeline.threads.size
        and timeline.threads[thread].theme == theme
        and timeline.weeks_with(thread) > 0)
  }

  claim every later in 0..result.size {
    every earlier in 0..later {
      result[earlier] != result[later]
        and timeline.weeks_with(result[earlier]) >= timeline.weeks_with(result[later])
    }
  }

  var found = List<Size>()
  for position, thread in timeline.threads {
    invariant every later in 0..found.size {
      found[later] < position and every earlier in 0..later { found[earlier] != found[later] }
    }

    if thread.theme == theme and timeline.weeks_with(position) > 0 { found.push(position) }
  }

  found.sorted_by(it => (-timeline.weeks_with(it), text_order.sort_key(timeline.threads[it].name)))
}
