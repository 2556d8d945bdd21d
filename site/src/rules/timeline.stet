// A life's dates, turned into weeks.
import time { Date }
import unicode
import ./direction
import ./heaps { is_ascending }
import ./life { Life, Span, Theme }
import ./weeks

// One home, school, job or companion. Spans with the same theme and name share a thread, so going
// back to a place adds to the time spent there.
pub data Thread { theme: Theme, name: Text }

// Its name, to go in a line that has more after it.
pub fn Thread.label(self) -> Text { direction.closed(@name) }

// The weeks that a span covers, with both ends included. `thread` is a position in `threads`, and
// `end` is the day that the span's end is taken to mean.
pub data Stretch { span: Span, end: Date?, thread: Size, first: Int, last: Int? }

pub fn Stretch.covers(self, week: Int) -> Bool { @first <= week <= (@last else week) }

// Whether a week is a span's, going only by the days that the entered dates mean.
pub spec fn has_week(life: Life, span: Span, week: Int) -> Bool {
  opaque

  opens = life.birth.day_number() + 7 * week
  (start, closes) = (span.start.day_number(), opens + 6)
  end = life.end_of(span) else return start <= closes
  is_left_for_another = start < opens and any next in life.spans {
    next.theme == span.theme and end.day_number() <= next.start.day_number() <= closes
  }

  start <= closes and opens <= end.day_number() and not is_left_for_another
}

// Handing a week over never makes a span vanish, or leaves a recorded day in a blank week.
pub proof fn no_day_is_lost(life: Life, span: Span, day: Date) {
  require life.spans.has(span)
  require span.start.day_number() <= day.day_number() <= (life.end_of(span) else day).day_number()
  claim has_week(life, span, weeks.week_of(life.birth, span.start))
  claim any other in life.spans {
    other.theme == span.theme and has_week(life, other, weeks.week_of(life.birth, day))
  }
}

pub spec fn Thread.is_named(self, theme: Theme, name: Text) -> Bool {
  opaque

  @theme == theme and unicode.name_key(@name) == unicode.name_key(name)
}

pub type Timeline {
  pub readonly life: Life,
  pub readonly today: Date,
  pub readonly lived: Size,
  pub readonly threads: List<Thread>,
  pub readonly stretches: List<Stretch>,
}
  // The length of a life comes from two dates, so no span can add to it.
  claim @lived == weeks.lived(@life.birth, @today)
  // Each entered span is here once, and nothing else is.
  claim is_permutation(@stretches.map(it => it.span), @life.spans)
  claim every span in @life.spans {
    any stretch in @stretches { stretch.span == span }
  }
  claim every stretch in @stretches {
    @life.spans.has(stretch.span)
      and stretch.first == weeks.week_of(@life.birth, stretch.span.start)
      and stretch.end == @life.end_of(stretch.span)
  }
  // A stretch covers just its span's weeks.
  claim every stretch in @stretches {
    every week: Int { stretch.covers(week) == has_week(@life, stretch.span, week) }
  }
  // Those weeks go to the one thread that has the span's theme and name.
  claim every stretch in @stretches {
    stretch.thread < @threads.size
      and @threads[stretch.thread].is_named(stretch.span.theme, stretch.span.name)
  }
  claim every later, thread in @threads {
    every earlier in 0..later { not @threads[earlier].is_named(thread.theme, thread.name) }
  }

// The threads and the stretches are in order of theme, and then of when they start.
pub fn Timeline.new(life: Life, today: Date) -> Timeline {
  claim result.life == life and result.today == today

  var threads = List<Thread>(), stretches = List<Stretch>()
  in_order = life.spans.sorted_by(it => (Int(it.theme), it.start))
  for done, span in in_order {
    invariant stretches.map(it => it.span) == in_order[..done]

    // Without this, the proof takes a long search.
    invariant every later, named in threads {
      every earlier in 0..later { not threads[earlier].is_named(named.theme, named.name) }
    }

    thread = find_or_add_thread(edit threads, span)
    (first, end) = (weeks.week_of(life.birth, span.start), life.end_of(span))
    stretches.push(Stretch { span, end, thread, first, last: last_week(life, span) })
  }

  Timeline { life, today, lived: weeks.lived(life.birth, today), threads, stretches }
}

fn find_or_add_thread(edit threads: List<Thread>, span: Span) -> Size {
  claim result < threads.size and threads[result].is_named(span.theme, span.name)

  name = unicode.name_key(span.name)
  found = threads.find_where(it => it.theme == span.theme and unicode.name_key(it.name) == name)
  if found is some(position) { return position }
  threads.push(Thread { theme: span.theme, name: span.name })
  threads.size - 1
}

// The week of a move belongs to the new home, and likewise in the other themes. Otherwise nearly
// every move would look like an overlap. A span always keeps the week that it starts in.
fn last_week(life: Life, span: Span) -> Int? {
  spec first = weeks.week_of(life.birth, span.start)
  claim every week: Int {
    (first <= week <= (result else week)) == has_week(life, span, week)
  }

  end = try life.end_of(span)
  week = weeks.week_of(life.birth, end)

  is_handed_over = life.spans.any(next => {
    next.theme == span.theme and next.start >= end and weeks.week_of(life.birth, next.start) == week
  })

  if is_handed_over and week > weeks.week_of(life.birth, span.start) { week - 1 } else { week }
}

// The threads of these themes that run through a week, in order and without repeats.
pub fn Timeline.threads_in(self, week: Int, themes: [Theme]) -> List<Size> {
  claim every thread: Size {
    result.has(thread) == any stretch in @stretches {
      stretch.thread == thread and stretch.covers(week) and themes.has(stretch.span.theme)
    }
  }

  // No entered span is missing from a week of its own, and nothing is there without one.
  claim every span in @life.spans {
    if themes.has(span.theme) and has_week(@life, span, week) {
      any thread in result { @threads[thread].is_named(span.theme, span.name) }
    }
  }

  claim every thread in result {
    any span in @life.spans {
      has_week(@life, span, week) and @threads[thread].is_named(span.theme, span.name)
    }
  }

  claim every i in 1..result.size { result[i - 1] < result[i] }

  var found = List<Size>()
  for stretch in @stretches {
    invariant every later in 0..found.size {
      every earlier in 0..later { found[earlier] != found[later] }
    }

    if stretch.covers(week) and themes.has(stretch.span.theme) and not found.has(stretch.thread) {
      found.push(stretch.thread)
    }
  }

  found.sort()
  prove every stretch in @stretches {
    if stretch.covers(week) and themes.has(stretch.span.theme) { found.has(stretch.thread) }
  }

  prove every thread in found {
    any stretch in @stretches { stretch.thread == thread and stretch.covers(week) }
  }

  found
}

// Whether a week is a thread's, going only by the days that its spans' dates mean.
pub spec fn Timeline.runs_through(self, thread: Size, week: Int) -> Bool {
  any stretch in @stretches {
    stretch.thread == thread and has_week(@life, stretch.span, week)
  }
}

// Parts the first `count` weeks into those that a thread runs through, and the others.
pub fn Timeline.part_weeks(self, thread: Size, count: Size) -> (List<Size>, List<Size>) {
  claim every week: Size {
    result.0.has(week) == (week < count and @runs_through(thread, week))
  }

  claim every week: Size {
    result.1.has(week) == (week < count and not result.0.has(week))
  }

  claim is_ascending(result.0) and is_ascending(result.1)
  claim if @lived <= count { result.0.count(it => it < @lived) == @weeks_with(thread) }
  claim every week in 0..count {
    result.0.count(it => it == week) + result.1.count(it => it == week) == 1
  }

  own = @stretches.filter(it => it.thread == thread)
  var with_it = List<Size>(), without = List<Size>()
  for week in 0..count {
    invariant with_it.count(it => it < @lived)
      == range_list(0, min(week, @lived)).count(done => @runs_through(thread, done))

    invariant every other in 0..count {
      with_it.count(it => it == other) + without.count(it => it == other) == Int(other < week)
    }

    if own.any(it => it.covers(week)) { with_it.push(week) } else { without.push(week) }
  }

  (with_it, without)
}

// How many of the weeks lived a thread runs through, whether or not it shares them.
pub fn Timeline.weeks_with(self, thread: Size) -> Size {
  claim result <= @lived and result == @weeks_between(thread, 0, @lived)

  @weeks_between(thread, 0, @lived)
}

pub fn Timeline.weeks_between(self, thread: Size, start: Int, stop: Int) -> Size {
  claim result == range_list(start, stop).count(week => {
    any stretch in @stretches {
      stretch.thread == thread and has_week(@life, stretch.span, week)
    }
  })

  own = @stretches.filter(it => it.thread == thread)
  var count: Size = 0
  for week in start..stop {
    invariant count == range_list(start, week).count(done => {
      any stretch in @stretches {
        stretch.thread == thread and has_week(@life, stretch.span, done)
      }
    })

    if own.any(it => it.covers(week)) { count += 1 }
  }

  count
}

pub fn Timeline.first_day(self, week: Int) -> Date { weeks.first_day(@life.birth, week) }

// The week that holds a birthday counts as the first of the new age.
pub spec fn is_age_in(birth: Date, week: Int, age: Int) -> Bool {
  last_day = birth.day_number() + 7 * week + 6
  age >= 0 and weeks.birthday_number(birth, age) <= last_day < weeks.birthday_number(birth, age + 1)
}

pub proof fn nobody_gets_younger(birth: Date, week: Int, age: Int, later: Int, later_age: Int) {
  require is_age_in(birth, week, age) and is_age_in(birth, later, later_age) and week <= later
  claim age <= later_age
}

pub fn Timeline.age_in(self, week: Int) -> Int {
  claim if week >= 0 { is_age_in(@life.birth, week, result) }

  weeks.age_on(@life.birth, weeks.last_day(@life.birth, week))
}

pub fn Timeline.birthday_week(self, age: Int) -> Int {
  weeks.week_of(@life.birth, weeks.birthday(@life.birth, age))
}
