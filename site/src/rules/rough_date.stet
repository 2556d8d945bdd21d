// Few people remember the day that they left a school, so a date may be just a month or a year.
import time { Date }

pub type Precision = day | month | year
pub data Period { first: Date, last: Date, precision: Precision = :day }

// Reads "1998", "Sep 1998", "9/1998", "14 September 1998", "Sep 14th, 1998" or "1998-09-14". It
// refuses "3/4/1998", which is March to some people and April to others.
pub fn read(text: Str) -> Period? {
  spaced = text.lower_ascii().replace(",", " ").replace("/", " ")
  if spaced.words().list().any(has_minus_sign) { return none }
  parted = spaced.replace("-", " ").replace(".", " ")
  match parted.words().list() {
    [year] => whole_year(try read_year(year))
    [year, month] if read_year(year) is not none => whole_month(year, month)
    [month, year] => whole_month(year, month)
    [year, month, day] if read_year(year) is not none => one_day(year, month, day)
    [day, month, year] if month_named(month) is not none => one_day(year, month, day)
    [month, day, year] if month_named(month) is not none => one_day(year, month, day)
    else => none
  }
}

// A form that `read` gives back as just this day, or its month or its year.
pub fn write(day: Date, precision: Precision = :day) -> Text {
  (month, year) = (time.month_names[day.month - 1].first_bytes(3), day.year.zero_pad(4))
  match precision {
    :day => "{day.day} {month} {year}"
    :month => "{month} {year}"
    :year => year
  }
}

pub fn are_written_alike(a: Date, b: Date, precision: Precision) -> Bool {
  match precision {
    :day => a == b
    :month => a.year == b.year and a.month == b.month
    :year => a.year == b.year
  }
}

// Anywhere else, a hyphen only separates two parts.
fn has_minus_sign(word: Str) -> Bool { word.size > 1 and word[0] == '-' and word[1].is_digit() }

fn whole_year(year: Int) -> Period? {
  Period { first: try Date.of(year, 1, 1), last: try Date.of(year, 12, 31), precision: :year }
}

fn whole_month(year: Str, month: Str) -> Period? {
  first = try Date.of(try read_year(year), try read_month(month), 1)
  Period { first, last: first.year_month().last_day(), precision: :month }
}

fn one_day(year: Str, month: Str, day: Str) -> Period? {
  date = try Date.of(try read_year(year), try read_month(month), try read_day(day))
  Period { first: date, last: date }
}

fn read_year(word: Str) -> Int? {
  if word.size == 4 { word.parse_digits(10) } else { none }
}

fn read_month(word: Str) -> Int? {
  if month_named(word) is some(month) { month } else { word.parse_digits(10) }
}

fn month_named(word: Str) -> Int? {
  if word.size < 3 { return none }
  time.month_names.find_where(name => name.lower_ascii().starts_with(word)).map(it => it + 1)
}

fn read_day(word: Str) -> Int? {
  for ending in ["st", "nd", "rd", "th"] {
    if word.strip_suffix(ending) is some(number) { return number.parse_digits(10) }
  }

  word.parse_digits(10)
}
