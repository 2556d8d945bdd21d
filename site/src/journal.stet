// The life that's on the page.
import locale
import storage
import time { Date }
import ./rules/chapters { Grain, propose }
import ./rules/example
import ./rules/timeline { Timeline }

live saved_grain = storage.slot("grain", Grain.natural)

pub var today = read_today()
pub live life = example.life()
pub live timeline = Timeline(@life, @today)
pub live grain = @saved_grain.value
pub live chapters = propose(@timeline, @grain)

pub fn set_grain(next: Grain) { @saved_grain.set(next) }

// The page may be left open overnight.
task follow_the_date {
  loop {
    await sleep(1m)
    now = read_today()
    if now != @today { @today = now }
  }
}

fn read_today() -> Date { locale.local_date(Clock.now()) else time.date(Clock.now()) }
