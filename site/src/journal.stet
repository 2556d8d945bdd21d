// The life that's on the page, which is saved in the browser.
import json { Json }
import locale
import storage
import time { Date }
import widgets/toasts
import ./rules/chapters { Grain, first_days, propose }
import ./rules/example
import ./rules/life { BirthDate, Life, Span }
import ./rules/timeline { Timeline }
import ./rules/titles

// There's no life until someone gives a birth date, and meanwhile the page shows the example.
data Saved { life: Life? = none }
Saved is Json

// Once the life may be a different one, an earlier removal can't be undone into it.
live saved = storage.slot("life", Saved {}, on.outside_change: remove_span.stop())
live saved_grain = storage.slot("grain", Grain.natural)

// A life that can't be read stays where it is until the next save, when the slot sets it aside.
live saved_text = storage.slot("life", "", from_text: as_it_is)
live set_aside = storage.slot("life.unread", "", from_text: as_it_is)

fn as_it_is(text: Str) -> Text? { text }

pub var today = read_today()
pub live is_example = @saved.value.life is none
pub live is_unreadable = @saved.is_unreadable

pub live unreadable_texts = Set.of(
  [if @is_unreadable { @saved_text.found } else { none }, @set_aside.found].filter_map(it => it)
).keys()

pub live life = @saved.value.life else example.life()
pub live timeline = Timeline(@life, @today)
pub live grain = @saved_grain.value
pub live chapters = propose(@timeline, @grain)
pub live spare_titles = titles.spare(@life, first_days(@chapters, @timeline))

pub fn set_grain(next: Grain) { @saved_grain.set(next) }

pub fn set_birth(birth: BirthDate) {
  if @is_example {
    @saved.change(it => {
      if it.life is none { it.life = Life(birth) }
    })
  } else {
    change_life(own => titles.correct_birth(edit own, birth))
  }
}

pub fn replace_life(next: Life?) {
  remove_span.stop()
  @saved.set(Saved { life: next })
}

// The slot keeps a copy of any text that it couldn't read, or could only read in part.
pub fn erase() {
  replace_life(none)
  for key in ["life", "life.unread", "life.replaced"] { _ = Storage.set(:local, key, none) }
}

pub fn put_span(span: Span) { change_life(own => own.put(span)) }

pub action remove_span(id: Text) {
  overlap if running

  span = copy (@life.spans.first_where(it => it.id == id) else return)
  change_life(own => own.remove(id))
  if await toasts.show_with_button("Removed {span.name}.", "Undo") { put_span(span) }
}

pub fn give_title(day: Date, typed: Str) {
  (seen, showing) = (@timeline, @grain)
  change_life(own => titles.retitle(edit own, day, typed, seen, showing))
}

pub fn forget_title(title: Text) { change_life(own => titles.forget(edit own, title)) }

// A change may move the chapters, so their titles first catch up with them.
fn change_life(change: pure fn(edit Life)) {
  days = first_days(@chapters, @timeline)
  @saved.change(it => {
    if edit it.life is some(own) {
      for day in days { titles.catch_up(edit own, day) }
      change(edit own)
    }
  })
}

// The page may be left open overnight.
task watch_the_date {
  loop {
    await sleep(1m)
    now = read_today()
    if now != @today { @today = now }
  }
}

fn read_today() -> Date { locale.local_date(Clock.now()) else time.date(Clock.now()) }
