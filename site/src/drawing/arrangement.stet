// The ways to lay out a life.
import ../rules/chapters { Chapter, run_end_to_end }
import ../rules/heaps
import ../rules/life { Theme }
import ../rules/timeline { Timeline }
import ../rules/weeks
import ./calendar
import ./chapter_blocks
import ./layout { Layout, Width }
import ./shelves

pub type Arrangement = calendar | chapters | heaps(Theme)

pub fn Arrangement.label(self) -> Text {
  match self {
    :calendar => "Weeks"
    :chapters => "Chapters"
    :heaps(theme) => theme.heading
  }
}

// The themes whose stripes show.
pub fn Arrangement.themes(self) -> List<Theme> {
  if self is :heaps(theme) { [theme] } else { Theme.all }
}

pub fn Arrangement.lay_out(self, timeline: Timeline, chapters: [Chapter], width: Width) -> Layout {
  // Whatever the spans are, there's one spot for each week from the birth to today.
  claim result.spots.size == weeks.lived(timeline.life.birth, timeline.today)

  // No two weeks are in one place, and none is off the edge. `propose` only gives such chapters.
  claim if run_end_to_end(chapters, timeline.lived) {
    result.hides_no_tile() and result.fits(width)
  }

  claim if self is :heaps(theme) {
    shelves.stands_in_heaps(result, heaps.sort_weeks(timeline, [theme], timeline.lived))
  }

  match self {
    :calendar => calendar.arrange(timeline, chapters, width)
    :chapters => chapter_blocks.arrange(timeline, chapters, width)
    :heaps(theme) => {
      shelves.arrange(heaps.sort_weeks(timeline, [theme], timeline.lived), timeline.lived, width)
    }
  }
}
