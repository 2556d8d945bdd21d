// What a person enters. This is all that's saved, and everything else is worked out from it.
import json { Json }
import time { Date }
import ./rough_date { Precision }

pub table Theme | noun: Str   | heading: Str {
  home          | "home"      | "Homes"
  school        | "school"    | "Schools"
  job           | "job"       | "Jobs"
  companion     | "companion" | "Companions"
}

// An earlier year is a slip of the keys, and after a later one a forecast could leave the calendar.
pub type BirthDate = Date where 1900 <= it.year <= 9000

// Both of its dates are included. A span with no end is still going. A rough start is kept as the
// first day that it could mean and a rough end as the last, so ask `Life.end_of` when a span ends.
pub data Span {
  key id: Text,
  theme: Theme,
  name: Text,
  start: Date,
  end: Date? = none,
  start_precision: Precision = :day,
  end_precision: Precision = :day,
} where @start.day_number() <= (@end else @start).day_number()

// A title as it's saved, for the chapter that starts on about this day. The first chapter may start
// just after the prologue does, so the day alone can't tell the two apart. If a chapter's newer
// title is cleared, this one mustn't show through, so `cleared_on` has that chapter's first day.
pub data Title { day: Date, text: Text, is_after_prologue: Bool = false, cleared_on: Date? = none }

pub type Life {
  pub birth: BirthDate,
  pub readonly spans: List<Span> = [],
  pub titles: List<Title> = [],
}
  // No two spans have the same id.
  // allow(slow-guard): Spans are typed in by hand, so there are only dozens.
  claim every later in 0..@spans.size {
    every earlier in 0..later { @spans[earlier].id != @spans[later].id }
  }

pub Life is Json

pub fn Life.new(birth: BirthDate) -> Life { Life { birth } }

// Adds a span, or replaces the one that has its id.
pub fn Life.put(edit self, span: Span) {
  claim @spans.has(span) and @birth == old @birth and @titles == old @titles
  claim every other in @spans { other == span or (old @spans).has(other) }
  claim every other in old @spans { other.id == span.id or @spans.has(other) }

  match @spans.find_where(other => other.id == span.id) {
    some(position) => @spans[position] = span
    none => @spans.push(span)
  }
}

pub fn Life.remove(edit self, id: Str) {
  claim @birth == old @birth and @titles == old @titles
  claim every span in @spans { span.id != id and (old @spans).has(span) }
  claim every span in old @spans { span.id == id or @spans.has(span) }

  if @spans.find_where(span => span.id == id) is some(position) { _ = @spans.remove(position) }
}

// Whether a day is in the year or the month that was typed as the span's end, or is the very day.
pub spec fn Span.could_end_on(self, day: Date) -> Bool {
  end = @end else return false
  day.year == end.year
    and (@end_precision == :year or day.month == end.month)
    and (@end_precision != :day or day.day == end.day)
}

pub spec fn Span.gives_way_to(self, next: Span) -> Bool {
  next.theme == @theme and next.start > @start and @could_end_on(next.start)
}

// Someone who left one home "in 1975", and came to another that year, most likely did both at once.
pub fn Life.end_of(self, span: Span) -> Date? {
  claim (result is none) == (span.end is none)

  // The day is one that what was typed could mean, and is never before the start.
  claim if result is some(day) {
    span.could_end_on(day) and span.start.day_number() <= day.day_number()
  }

  // It's the earliest on which a later span of the theme starts, or else the last.
  claim every next in @spans {
    if span.gives_way_to(next) { result is some(day) and day <= next.start }
  }

  claim result == span.end
    or any next in @spans { span.gives_way_to(next) and result == next.start }

  var end = try span.end
  for next in @spans {
    is_later = next.theme == span.theme and next.start > span.start
    if is_later
        and next.start < end
        and rough_date.are_written_alike(next.start, end, span.end_precision) {
      end = next.start
    }
  }

  end
}
