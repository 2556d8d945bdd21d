// What a person enters. This is all that's saved, and everything else is worked out from it.
import json { Json }
import time { Date }

pub table Theme | noun: Str   | heading: Str {
  home          | "home"      | "Homes"
  school        | "school"    | "Schools"
  job           | "job"       | "Jobs"
  companion     | "companion" | "Companions"
}

// An earlier year is a slip of the keys, and after a later one a forecast could leave the calendar.
pub type BirthDate = Date where 1900 <= it.year <= 9000

// Both of its dates are included. A span with no end is still going.
pub data Span { key id: Text, theme: Theme, name: Text, start: Date, end: Date? = none }
  where @start.day_number() <= (@end else @start).day_number()

// The person's own name for the chapter that starts on about this day. The first chapter may start
// just after the prologue does, so the day alone can't tell the two apart.
pub data Title { day: Date, text: Text, is_after_prologue: Bool = false }

pub type Life {
  pub birth: BirthDate,
  pub readonly spans: List<Span> = [],
  pub titles: List<Title> = [],
}
  // No two spans have the same id.
  // allow(slow-guard): Spans are typed in by hand, so there are only dozens.
  claim every later in 0..@spans.size {
    every earlier in 0..later { @spans[earlier].id != @spans[later].id }
  }

pub Life is Json

pub fn Life.new(birth: BirthDate) -> Life { Life { birth } }

// Adds a span, or replaces the one that has its id.
pub fn Life.put(edit self, span: Span) {
  claim @spans.has(span) and @birth == old @birth and @titles == old @titles
  claim every other in @spans { other == span or (old @spans).has(other) }
  claim every other in old @spans { other.id == span.id or @spans.has(other) }

  match @spans.find_where(other => other.id == span.id) {
    some(position) => @spans[position] = span
    none => @spans.push(span)
  }
}

pub fn Life.remove(edit self, id: Str) {
  claim @birth == old @birth and @titles == old @titles
  claim every span in @spans { span.id != id and (old @spans).has(span) }
  claim every span in old @spans { span.id == id or @spans.has(span) }

  if @spans.find_where(span => span.id == id) is some(position) { _ = @spans.remove(position) }
}
