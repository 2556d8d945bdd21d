// The ways to lay out a life.
import ../rules/chapters { Chapter, run_end_to_end }
import ../rules/heaps { Heap }
import ../rules/life { Theme }
import ../rules/timeline { Timeline }
import ../rules/weeks
import ./calendar
import ./chapter_blocks
import ./layout { Layout, Width }
import ./shelves

// The least room for any two heaps of 100 years. A window of 1,280 pixels leaves nearly 900.
const room_to_compare = 800

pub type Arrangement = calendar | chapters | heaps(Theme) | following(thread: Size)

// For each of the timeline's threads, whether its stripes show.
pub fn Arrangement.shown_threads(self, timeline: Timeline) -> List<Bool> {
  List.filled_by(timeline.threads.size, thread => match self {
    :calendar | :chapters => true
    :heaps(theme) => timeline.threads[thread].theme == theme
    :following(followed) => thread == followed
  })
}

pub fn Arrangement.heaps_in(self, timeline: Timeline) -> List<Heap> {
  match self {
    :calendar | :chapters => []
    :heaps(theme) => heaps.sort_weeks(timeline, [theme], timeline.lived)
    :following(thread) => heaps.halves(timeline, thread, timeline.lived)
  }
}

pub fn Arrangement.lay_out(self, timeline: Timeline, chapters: [Chapter], width: Width) -> Layout {
  // Whatever the spans are, there's one spot for each week from the birth to today.
  claim result.spots.size == weeks.lived(timeline.life.birth, timeline.today)

  // No two weeks are in one place, and none is off the edge. `propose` only gives such chapters.
  claim if run_end_to_end(chapters, timeline.lived) {
    result.hides_no_tile() and result.fits(width)
  }

  claim if self is :heaps(theme) {
    shelves.stands_in_heaps(result, heaps.sort_weeks(timeline, [theme], timeline.lived))
  }

  claim if self is :following(thread) {
    shelves.stands_in_heaps(result, heaps.halves(timeline, thread, timeline.lived))
  }

  // A followed name stands level with the other weeks in any life of up to 100 years.
  claim if self is :following(_) and timeline.lived <= 5218 and width >= 800 {
    shelves.are_level(result.groups)
  }

  match self {
    :calendar => calendar.arrange(timeline, chapters, width)
    :chapters => chapter_blocks.arrange(timeline, chapters, width)
    :heaps(_) | :following(_) => {
      side_by_side = self is :following(_) and width >= room_to_compare
      shelves.arrange(@heaps_in(timeline), timeline.lived, width, side_by_side: side_by_side)
    }
  }
}
