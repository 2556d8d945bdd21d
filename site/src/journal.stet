// The life that's on the page.
import locale
import time { Date }
import ./rules/example
import ./rules/timeline { Timeline }

pub var today = read_today()
pub live life = example.life()
pub live timeline = Timeline(@life, @today)

// The page may be left open overnight.
task follow_the_date {
  loop {
    await sleep(1m)
    now = read_today()
    if now != @today { @today = now }
  }
}

fn read_today() -> Date { locale.local_date(Clock.now()) else time.date(Clock.now()) }
