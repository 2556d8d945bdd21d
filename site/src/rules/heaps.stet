// Sorts weeks into heaps. A week with two jobs can't go in both jobs' heaps, and to choose one
// would hide the other, so it goes in a heap for that pair.
import ./life { Theme }
import ./timeline { Timeline }

// Which weeks a heap is for.
pub type Contents =
  // Those that have these threads and no others. With no threads, nothing is recorded in them.
  | exactly(threads: List<Size>)
  // All of one name's, whether or not it shares them.
  | all_of(thread: Size)
  // Those that the name doesn't have.
  | all_but(thread: Size)

pub data Heap { contents: Contents, weeks: List<Size> }

// The threads that give a heap its label and its colors.
pub fn Heap.threads(self) -> List<Size> {
  match @contents {
    :exactly(threads) => threads
    :all_of(thread) => [thread]
    :all_but(_) => []
  }
}

pub spec fn is_ascending(weeks: [Size]) -> Bool {
  every later in 0..weeks.size {
    every earlier in 0..later { weeks[earlier] < weeks[later] }
  }
}

pub spec fn weeks_across(all: [Heap], thread: Size) -> Int {
  all.sum(heap => if heap.threads().has(thread) { heap.weeks.size } else { 0 })
}

// Sorts the first `count` weeks by their threads of these themes. The oldest heap comes first.
pub fn sort_weeks(timeline: Timeline, themes: [Theme], count: Size) -> List<Heap> {
  // Each week is there exactly once, and nothing else is.
  claim every week in 0..count { result.sum(heap => heap.weeks.count(it => it == week)) == 1 }
  claim result.sum(heap => heap.weeks.size) == count

  // Each week is in the right heap, and no two heaps are for the same threads.
  claim every heap in result {
    every week in heap.weeks {
      week < count and heap.contents == :exactly(timeline.threads_in(week, themes))
    }
  }

  claim every later in 0..result.size {
    every earlier in 0..later { result[earlier].contents != result[later].contents }
  }

  // A heap has all of its weeks, in order, and the heaps are in order of their first weeks.
  claim every heap in result {
    every week in 0..count {
      if heap.contents == :exactly(timeline.threads_in(week, themes)) { heap.weeks.has(week) }
    }
  }

  claim every heap in result { heap.weeks.size > 0 and is_ascending(heap.weeks) }
  claim every later in 0..result.size {
    every earlier in 0..later { result[earlier].weeks[0] < result[later].weeks[0] }
  }

  // The heaps that a thread is in add up to its weeks.
  claim every thread: Size {
    weeks_across(result, thread)
      == range_list(0, count).count(week => timeline.threads_in(week, themes).has(thread))
  }

  var heaps = List<Heap>()
  for week in 0..count {
    // Without these, the proof takes a long search, and doesn't always succeed.
    invariant every other in 0..count {
      heaps.sum(heap => heap.weeks.count(it => it == other)) == Int(other < week)
    }

    invariant every heap in heaps { heap.weeks.size > 0 and is_ascending(heap.weeks) }
    invariant every heap in heaps {
      every done in heap.weeks { done < week }
    }

    invariant every later in 0..heaps.size {
      every earlier in 0..later { heaps[earlier].weeks[0] < heaps[later].weeks[0] }
    }

    invariant every thread: Size {
      weeks_across(heaps, thread)
        == range_list(0, week).count(done => timeline.threads_in(done, themes).has(thread))
    }

    contents = Contents.exactly(timeline.threads_in(week, themes))
    match heaps.find_last_where(heap => heap.contents == contents) {
      some(position) => heaps[position].weeks.push(week)
      none => heaps.push(Heap { contents, weeks: [week] })
    }
  }

  heaps
}

// A followed name's two heaps: its own of the first `count` weeks, and the rest. An empty one is
// left out.
pub fn halves(timeline: Timeline, thread: Size, count: Size) -> List<Heap> {
  // Each week is there exactly once, and nothing else is.
  claim every week in 0..count { result.sum(heap => heap.weeks.count(it => it == week)) == 1 }
  claim result.sum(heap => heap.weeks.size) == count

  // The name's heap comes first and has just its own weeks, and the other has none of them.
  claim every heap in result {
    every week: Size {
      heap.weeks.has(week)
        == (week < count and timeline.runs_through(thread, week) == (heap.contents is :all_of(_)))
    }
  }

  claim every heap in result {
    (heap.contents == :all_of(thread) and heap.threads() == [thread])
      or (heap.contents == :all_but(thread) and heap.threads() == [])
  }

  claim result.size < 2
    or (result.size == 2 and result[0].contents is :all_of(_) and result[1].contents is :all_but(_))
  claim every heap in result { heap.weeks.size > 0 and is_ascending(heap.weeks) }

  claim every heap in result {
    if timeline.lived <= count and heap.contents is :all_of(_) {
      heap.weeks.count(it => it < timeline.lived) == timeline.weeks_with(thread)
    }
  }

  (own, rest) = timeline.part_weeks(thread, count)
  var heaps = List<Heap>()
  if not own.is_empty() { heaps.push(Heap { contents: :all_of(thread), weeks: own }) }
  if not rest.is_empty() { heaps.push(Heap { contents: :all_but(thread), weeks: rest }) }
  heaps
}

// If a job has weeks in a shared heap too, its own heap says "only". Otherwise "Overtook the
// bakery" would seem to be about all of the bakery's weeks.
pub fn Heap.label(self, timeline: Timeline, all: [Heap]) -> Text {
  names = @threads().map(thread => timeline.threads[thread].label()).join(" + ")
  match @contents {
    :exactly([]) => "Nothing recorded"
    :exactly([thread]) if count_with(all, thread) > 1 => "{names} only"
    :exactly(_) | :all_of(_) => names
    :all_but(_) => "Other weeks"
  }
}

fn count_with(all: [Heap], thread: Size) -> Size {
  all.count(heap => heap.contents is :exactly(threads) and threads.has(thread))
}
