// The titles that the person has given to chapters. Chapters are worked out afresh after every
// edit, so a title is saved with a day, and belongs to the chapter that starts near it.
import time { Date }
import unicode
import ./chapters { Chapter, Grain }
import ./life { BirthDate, Life, Title }
import ./suggestions
import ./timeline { Timeline }

// A title stays with its chapter if a correction moves the chapter by up to this many days.
// One grain's proposed chapters are more than twice as far apart, so no title is near two of them.
// But two chapters of different grains may be close, and then they share a title.
const slack = 120

spec fn days_apart(a: Date, b: Date) -> Int { (a.day_number() - b.day_number()).abs() }

spec fn has_title(life: Life, title: Text) -> Bool {
  any saved in life.titles { saved.text == title }
}

fn is_near(saved: Title, day: Date) -> Bool { time.days_between(saved.day, day).abs() <= slack }

// Older titles were all saved without `is_after_prologue`, so it only counts near the birth.
fn is_for_prologue(saved: Title, birth: Date) -> Bool {
  is_near(saved, birth) and not saved.is_after_prologue
}

fn is_for(saved: Title, birth: Date, day: Date) -> Bool {
  if saved.cleared_on == day { return false }
  if is_for_prologue(saved, birth) { day == birth } else { day != birth and is_near(saved, day) }
}

fn are_two_chapters(birth: Date, day: Date, other: Date) -> Bool {
  (day == birth) != (other == birth) or time.days_between(day, other).abs() > 2 * slack
}

pub fn of(chapter: Chapter, timeline: Timeline) -> Text {
  given(timeline.life, chapter.first_day(timeline)) else suggestions.title_for(chapter, timeline)
}

// A chapter that has moved may be near a title that it once left behind, so the newest one wins.
pub fn given(life: Life, day: Date) -> Text? {
  life.titles.last_where(it => is_for(it, life.birth, day))?.text
}

// The titles that none of the chapters that start on these days has.
pub fn spare(life: Life, days: [Date]) -> List<Text> {
  claim every title: Text {
    result.has(title)
      == (has_title(life, title) and every day in days { given(life, day) != title })
  }

  claim every later in 0..result.size {
    every earlier in 0..later { result[earlier] != result[later] }
  }

  showing = days.map(day => given(life, day))
  Set.of(life.titles.map(it => it.text).filter(title => not showing.has(title))).keys()
}

pub fn forget(edit life: Life, title: Text) {
  claim life.birth == old life.birth and life.spans == old life.spans
  claim every other: Text {
    has_title(life, other) == (has_title(old life, other) and other != title)
  }

  claim every day: Date {
    given(old life, day) == title or given(life, day) == given(old life, day)
  }

  life.titles.retain(it => it.text != title)
}

// Gives a title to one of the chapters that `grain` shows. One that this grain leaves out keeps its
// own, unless that's the very title, taken from the spare ones. What's spare goes by `timeline`,
// which has the life as the person saw it, before any title caught up with its chapter.
pub fn retitle(edit life: Life, day: Date, typed: Str, timeline: Timeline, grain: Grain) {
  (seen, title) = (timeline.life, unicode.trim(typed))
  by_grain = Grain.all.map(it => chapters.first_days(chapters.propose(timeline, it), timeline))
  (showing, all) = (by_grain[Int(grain)], by_grain.flat_map(it => it))
  if spare(seen, showing).has(title) and all.any(it => given(seen, it) == title) {
    forget(edit life, title)
  }

  give(edit life, day, title, all)
}

spec fn is_shared(life: Life, day: Date, days: [Date]) -> Bool {
  any other in days {
    are_two_chapters(life.birth, day, other) and given(life, other) == given(life, day)
  }
}

// Gives a title to the chapter that starts on `day`, where `days` has every chapter's. A blank one
// goes back to the suggestion.
pub fn give(edit life: Life, day: Date, typed: Str, days: [Date]) {
  claim life.birth == old life.birth and life.spans == old life.spans

  // A proposed chapter keeps its title if it moves by up to 120 days.
  claim every moved: Date {
    if day != life.birth
        and moved != life.birth
        and days_apart(day, moved) <= 120
        and not unicode.trim(typed).is_empty() {
      given(life, moved) == unicode.trim(typed)
    }
  }

  // The prologue takes a title too, and a blank one leaves none.
  claim if unicode.trim(typed).is_empty() {
    given(life, day) is none
  } else {
    given(life, day) == unicode.trim(typed)
  }

  // The prologue and a chapter never change each other's titles, and nor do two chapters.
  claim every other: Date {
    if ((day == life.birth) != (other == life.birth) or days_apart(day, other) > 240)
        and (days.has(other) or given(old life, other) != given(old life, day)) {
      given(life, other) == given(old life, other)
    }
  }

  // No title is lost, except the one that's replaced. That only stays if another chapter has it.
  claim every title: Text {
    has_title(life, title)
      == (title == given(life, day)
        or if title == given(old life, day) {
          is_shared(old life, day, days)
        } else {
          has_title(old life, title)
        })
  }

  title = unicode.trim(typed)
  if title.is_empty() or given(life, day) != title { take_away(edit life, day, days) }
  if title.is_empty() {
    keep_clear(edit life, day)
  } else {
    life.titles.push(Title { day, text: title, is_after_prologue: day != life.birth })
  }
}

// Removes a chapter's title from all the days that it has been on, but not from other chapters.
fn take_away(edit life: Life, day: Date, days: [Date]) {
  claim life.birth == old life.birth and life.spans == old life.spans
  claim every other: Date {
    if given(old life, other) != given(old life, day)
        or (days.has(other) and are_two_chapters(life.birth, day, other)) {
      given(life, other) == given(old life, other)
    }
  }

  claim every title: Text {
    has_title(life, title)
      == if title == given(old life, day) {
        is_shared(old life, day, days)
      } else {
        has_title(old life, title)
      }
  }

  (birth, title) = (life.birth, given(life, day))
  sharers =
    days.filter(other => are_two_chapters(birth, day, other) and given(life, other) == title)
  life.titles.retain(it => it.text != title or sharers.any(other => is_for(it, birth, other)))
}

fn keep_clear(edit life: Life, day: Date) {
  claim life.birth == old life.birth and life.spans == old life.spans and given(life, day) is none
  claim every title: Text { has_title(life, title) == has_title(old life, title) }
  claim every other: Date {
    if are_two_chapters(life.birth, day, other) { given(life, other) == given(old life, other) }
  }

  life.titles = life.titles.map(saved => {
    if is_for(saved, life.birth, day) { Title { ..saved, cleared_on: day } } else { saved }
  })
}

// Notes where a chapter with a title has got to, so that its next move is measured from there. The
// earlier day is kept too, since a chapter may only be passing through while spans are corrected.
pub fn catch_up(edit life: Life, day: Date) {
  claim life.birth == old life.birth and life.spans == old life.spans
  claim every saved in old life.titles { life.titles.has(saved) }
  claim every title: Text { has_title(life, title) == has_title(old life, title) }
  claim given(life, day) == given(old life, day)
  claim every moved: Date {
    if day != life.birth and moved != life.birth and days_apart(day, moved) <= 120 {
      given(life, day) is none or given(life, moved) == given(life, day)
    }
  }

  title = given(life, day) else return
  newest = Title { day, text: title, is_after_prologue: day != life.birth }
  life.titles.retain(it => it != newest)
  life.titles.push(newest)
}

pub fn correct_birth(edit life: Life, birth: BirthDate) {
  claim life.birth == birth and life.spans == old life.spans
  claim life.titles.map(it => it.text) == (old life.titles).map(it => it.text)

  // The prologue keeps its title, and no chapter gains or loses one.
  claim given(life, birth) == given(old life, old life.birth)
  claim every day: Date {
    day == birth or day == old life.birth or given(life, day) == given(old life, day)
  }

  life.titles = life.titles.map(saved => {
    if is_for_prologue(saved, life.birth) {
      cleared_on: Date? = if saved.cleared_on == life.birth { birth } else { none }
      Title { ..saved, day: birth, cleared_on }
    } else {
      Title { ..saved, is_after_prologue: true }
    }
  })

  life.birth = birth
}
