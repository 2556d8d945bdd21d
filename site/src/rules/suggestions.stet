// The title that a chapter has until the person gives it one.
import unicode
import ./chapters { Chapter }
import ./timeline { Timeline }

const max_letters_in_two_names = 19
const min_weeks_in_early_years = 104

// It has the one or two new names that fill most of the chapter, or else says what ended.
pub fn title_for(chapter: Chapter, timeline: Timeline) -> Text {
  if chapter.start == 0 {
    if chapter.stop == timeline.lived { return "The story so far" }
    return if chapter.stop < min_weeks_in_early_years { "The beginning" } else { "Early years" }
  }

  var began = chapter.threads_that(:began)
  if began.is_empty() {
    return "After {timeline.threads[chapter.threads_that(:ended)[0]].name}"
  }

  began.sort_by(thread => -timeline.weeks_between(thread, chapter.start, chapter.stop))
  began.truncate(2)
  letters = began.sum(thread => timeline.threads[thread].name.char_count())
  if letters > max_letters_in_two_names { began.truncate(1) }
  match began.sorted().map(thread => timeline.threads[thread].name) {
    [first, second] if unicode.name_key(first) == unicode.name_key(second) => first
    names => names.join(" and ")
  }
}
