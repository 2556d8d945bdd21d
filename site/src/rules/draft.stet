// What's typed into the forms, and how it's checked.
import time { Date }
import unicode
import ./life { BirthDate, Life, Span, Theme }
import ./rough_date

pub data Draft { id: Text, theme: Theme, name: Text = "", from: Text = "", until: Text = "" }

pub table Mistake | message: Str {
  no_name         | "Give it a name."
  unclear_start   | "Write the start like 1998, Sep 1998 or 14 Sep 1998."
  unclear_end     | "Write the end like 2004, Jun 2004 or 30 Jun 2004, or leave it empty."
  backward        | "It can’t end before it starts."
  before_birth    | "It ends before you were born."
  no_birth        | "Enter the day, month and year that you were born."
  birth_in_future | "That day hasn’t come yet."
  birth_too_early | "The year has to be 1900 or later."
}

pub fn Draft.of(span: Span) -> Draft {
  until = span.end.map(end => rough_date.write(end, precision: span.end_precision)) else ""
  Draft {
    id: span.id,
    theme: span.theme,
    name: span.name,
    from: rough_date.write(span.start, precision: span.start_precision),
    until,
  }
}

// A new home or job most likely starts where the last one stopped, and a first home at birth.
pub fn Draft.next_in(life: Life, theme: Theme, id: Str) -> Draft {
  start: Date? = match life.spans.filter(it => it.theme == theme).max_by(it => it.start) {
    some(latest) if theme != :companion => latest.end?.plus_days(1)
    none if theme == :home => life.birth
    else => none
  }

  Draft { id, theme, from: start.map(day => rough_date.write(day)) else "" }
}

pub fn Draft.to_span(self, birth: Date) -> Span fails Mistake {
  if unicode.trim(@name).is_empty() { fail Mistake.no_name }
  @read_dates(birth)
}

fn Draft.read_dates(self, birth: Date) -> Span fails Mistake {
  from = rough_date.read(@from) else fail Mistake.unclear_start
  name = unicode.trim(@name)
  open = Span { id: @id, theme: @theme, name, start: from.first, start_precision: from.precision }
  if @until.is_blank() { return open }
  until = rough_date.read(@until) else fail Mistake.unclear_end
  if until.last < from.first { fail Mistake.backward }
  if until.last < birth { fail Mistake.before_birth }
  Span { ..open, end: until.last, end_precision: until.precision }
}

// The day that it would end on, as far as that can be told from what's been typed so far.
pub fn Draft.end_in(self, take life: Life) -> Date? {
  span = @read_dates(life.birth) catch _ { return rough_date.read(@until)?.last }
  life.put(span)
  life.end_of(span)
}

// The other spans of its theme that it runs alongside. One that ends on the day that it starts
// doesn't count, and nor does one with the same name.
pub fn Draft.overlapped_names(self, take life: Life) -> List<Text> {
  span = @to_span(life.birth) catch _ { return [] }
  life.put(span)
  overlapped = life.spans.filter(other => {
    other.theme == span.theme
      and unicode.name_key(other.name) != unicode.name_key(span.name)
      and starts_before_end(life, span, other)
      and starts_before_end(life, other, span)
  })

  Set.of(overlapped.map(it => it.name)).keys()
}

fn starts_before_end(life: Life, span: Span, other: Span) -> Bool {
  end = life.end_of(other) else return true
  span.start < end
}

pub fn check_birth(typed: Date?, today: Date) -> BirthDate fails Mistake {
  birth = typed else fail Mistake.no_birth
  if birth > today { fail Mistake.birth_in_future }
  BirthDate.of(birth) else fail Mistake.birth_too_early
}
