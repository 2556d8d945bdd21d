// A life's dates, turned into weeks.
import time { Date }
import unicode
import ./life { Life, Span, Theme }
import ./weeks

// One home, school, job or companion. Spans with the same theme and name share a thread, so going
// back to a place adds to the time spent there. `order` is its place among those of its theme.
pub data Thread { theme: Theme, name: Text, order: Size }

// The weeks that a span covers, with both ends included. `thread` is a position in `threads`.
pub data Stretch { span: Span, thread: Size, first: Int, last: Int? }

pub fn Stretch.covers(self, week: Int) -> Bool { @first <= week <= (@last else week) }

pub type Timeline {
  pub readonly life: Life,
  pub readonly today: Date,
  pub readonly lived: Size,
  pub readonly threads: List<Thread>,
  pub readonly stretches: List<Stretch>,
}
  // The length of a life comes from two dates, so no span can add to it.
  claim @lived == weeks.lived(@life.birth, @today)
  claim every stretch in @stretches {
    @life.spans.has(stretch.span)
      and stretch.first == weeks.week_of(@life.birth, stretch.span.start)
  }

// The threads and the stretches are in order of theme, and then of when they start.
pub fn Timeline.new(life: Life, today: Date) -> Timeline {
  claim result.life == life and result.today == today

  var threads = List<Thread>(), stretches = List<Stretch>()
  for span in life.spans.sorted_by(it => (Int(it.theme), it.start)) {
    thread = find_or_add_thread(edit threads, span)
    first = weeks.week_of(life.birth, span.start)
    stretches.push(Stretch { span, thread, first, last: last_week(life, span) })
  }

  Timeline { life, today, lived: weeks.lived(life.birth, today), threads, stretches }
}

fn find_or_add_thread(edit threads: List<Thread>, span: Span) -> Size {
  name = unicode.name_key(span.name)
  found = threads.find_where(it => it.theme == span.theme and unicode.name_key(it.name) == name)
  if found is some(position) { return position }
  order = threads.count(it => it.theme == span.theme)
  threads.push(Thread { theme: span.theme, name: span.name, order })
  threads.size - 1
}

// The week of a move belongs to the new home, and likewise in the other themes. Otherwise nearly
// every move would look like an overlap. A span always keeps the week that it starts in.
fn last_week(life: Life, span: Span) -> Int? {
  end = try span.end
  week = weeks.week_of(life.birth, end)
  is_handed_over = life.spans.any(next => {
    next.theme == span.theme and next.start >= end and weeks.week_of(life.birth, next.start) == week
  })

  if is_handed_over and week > weeks.week_of(life.birth, span.start) { week - 1 } else { week }
}

// The threads of these themes that run through a week, in order and without repeats.
pub fn Timeline.threads_in(self, week: Int, themes: [Theme]) -> List<Size> {
  claim every thread: Size {
    result.has(thread) == any stretch in @stretches {
      stretch.thread == thread and stretch.covers(week) and themes.has(stretch.span.theme)
    }
  }

  var found = List<Size>()
  for stretch in @stretches {
    if stretch.covers(week) and themes.has(stretch.span.theme) and not found.has(stretch.thread) {
      found.push(stretch.thread)
    }
  }

  found.sort()
  found
}

// How many of the weeks lived a thread runs through, whether or not it shares them.
pub fn Timeline.weeks_with(self, thread: Size) -> Size {
  claim result <= @lived

  @weeks_between(thread, 0, @lived)
}

pub fn Timeline.weeks_between(self, thread: Size, start: Int, stop: Int) -> Size {
  own = @stretches.filter(it => it.thread == thread)
  var count: Size = 0
  for week in start..stop {
    if own.any(it => it.covers(week)) { count += 1 }
  }

  count
}

pub fn Timeline.first_day(self, week: Int) -> Date { weeks.first_day(@life.birth, week) }

// The week that holds a birthday counts as the first of the new age.
pub fn Timeline.age_in(self, week: Int) -> Int {
  weeks.age_on(@life.birth, weeks.last_day(@life.birth, week))
}

pub fn Timeline.birthday_week(self, age: Int) -> Int {
  weeks.week_of(@life.birth, weeks.birthday(@life.birth, age))
}
