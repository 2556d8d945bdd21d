// What a chapter is called: the name that the person gave it, or else a suggestion.
import time { Date }
import unicode
import ./chapters { Chapter }
import ./life { BirthDate, Life, Title }
import ./timeline { Timeline }

const max_letters_in_two_names = 19

// A title stays with its chapter if a correction moves the chapter by up to this many days.
// Proposed chapters are more than twice as far apart, so no title is near two of them.
const slack = 120

spec fn days_apart(a: Date, b: Date) -> Int { (a.day_number() - b.day_number()).abs() }

spec fn has_name(life: Life, name: Text) -> Bool { any title in life.titles { title.text == name } }

fn is_near(title: Title, day: Date) -> Bool { time.days_between(title.day, day).abs() <= slack }

// Older titles were all saved without `is_after_prologue`, so it only counts near the birth.
fn is_for(title: Title, birth: Date, day: Date) -> Bool {
  names_prologue = is_near(title, birth) and not title.is_after_prologue
  if day == birth { names_prologue } else { is_near(title, day) and not names_prologue }
}

pub fn of(chapter: Chapter, timeline: Timeline) -> Text {
  given(timeline.life, chapter.first_day(timeline)) else suggested(chapter, timeline)
}

// A chapter that has moved may be near a title that it once left behind, so the newest one wins.
pub fn given(life: Life, day: Date) -> Text? {
  life.titles.last_where(it => is_for(it, life.birth, day))?.text
}

// A blank title goes back to the suggestion.
pub fn give(edit life: Life, day: Date, typed: Str) {
  claim life.birth == old life.birth and life.spans == old life.spans

  // A proposed chapter keeps its title if it moves by up to 120 days.
  claim every moved: Date {
    if day != life.birth
        and moved != life.birth
        and days_apart(day, moved) <= 120
        and not unicode.trim(typed).is_empty() {
      given(life, moved) == unicode.trim(typed)
    }
  }

  // The prologue takes a title too, and a blank one leaves none.
  claim if unicode.trim(typed).is_empty() {
    given(life, day) is none
  } else {
    given(life, day) == unicode.trim(typed)
  }

  // The prologue and a chapter never rename each other, and nor do two chapters.
  claim every other: Date {
    if (day == life.birth) != (other == life.birth) or days_apart(day, other) > 240 {
      given(life, other) == given(old life, other)
    }
  }

  // No title that's further off is lost.
  claim every title in old life.titles {
    days_apart(title.day, day) <= 120 or life.titles.has(title)
  }

  // No name is lost, except the one that's replaced.
  claim every title in old life.titles { title.text == given(old life, day) or has_name(life, title.text) }

  birth = life.birth
  life.titles.retain(it => not is_for(it, birth, day))
  text = unicode.trim(typed)
  if not text.is_empty() {
    life.titles.push(Title { day, text, is_after_prologue: day != birth })
  }
}

// Notes where a chapter with a title has got to, so that its next move is measured from there. The
// earlier day is kept too, since a chapter may only be passing through while spans are corrected.
pub fn follow(edit life: Life, day: Date) {
  claim life.birth == old life.birth and life.spans == old life.spans
  claim every title in old life.titles { life.titles.has(title) }
  claim given(life, day) == given(old life, day)
  claim every moved: Date {
    if day != life.birth and moved != life.birth and days_apart(day, moved) <= 120 {
      given(life, day) is none or given(life, moved) is not none
    }
  }

  title = life.titles.last_where(it => is_for(it, life.birth, day)) else return
  if title.day != day {
    life.titles.push(Title { day, text: title.text, is_after_prologue: day != life.birth })
  }
}

pub fn correct_birth(edit life: Life, birth: BirthDate) {
  claim life.birth == birth and life.spans == old life.spans

  // The prologue keeps its title, and no chapter gains or loses one.
  claim given(life, birth) == given(old life, old life.birth)
  claim every day: Date {
    day == birth or day == old life.birth or given(life, day) == given(old life, day)
  }

  life.titles = life.titles.map(title => {
    if is_for(title, life.birth, life.birth) {
      Title { ..title, day: birth }
    } else {
      Title { ..title, is_after_prologue: true }
    }
  })

  life.birth = birth
}

// A chapter is named for the one or two new things that fill most of it, or else for what ended.
pub fn suggested(chapter: Chapter, timeline: Timeline) -> Text {
  if chapter.start == 0 {
    return if chapter.stop == timeline.lived { "The story so far" } else { "Early years" }
  }

  var began = chapter.threads_that(:began)
  if began.is_empty() {
    return "After {timeline.threads[chapter.threads_that(:ended)[0]].name}"
  }

  began.sort_by(thread => -timeline.weeks_between(thread, chapter.start, chapter.stop))
  began.truncate(2)
  letters = began.sum(thread => timeline.threads[thread].name.char_count())
  if letters > max_letters_in_two_names { began.truncate(1) }
  began.sorted().map(thread => timeline.threads[thread].name).join(" and ")
}
