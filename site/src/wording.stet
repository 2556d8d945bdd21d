// Figures, as the page says them.

pub fn weeks(count: Int) -> Text { count.with_noun("week", "weeks") }

// A number of weeks in the unit that suits it.
pub fn duration(count: Int) -> Text {
  years = F64(count) * 7.0 / 365.2425
  if count < 9 { return weeks(count) }
  if count < 100 { return "{(years * 12.0).to_fixed(0)} months" }
  "{years.to_fixed(1).replace(".0", "")} years"
}

pub fn year_range(first: Int, last: Int) -> Text {
  if first == last { "{first}" } else { "{first}–{last}" }
}

pub fn countdown(days: Int) -> Text {
  match days {
    0 => "today"
    1 => "tomorrow"
    2..=27 => "in {days} days"
    else => "in {weeks((days + 3) / 7)}"
  }
}

// A share is never rounded to nothing or to everything.
pub fn share(part: Int, whole: Int) -> Text {
  if part == whole { return "100%" }
  percent = (200 * part + whole) / (2 * whole)
  match percent {
    0 => "<1%"
    100 => ">99%"
    else => "{percent}%"
  }
}

expect [1, 8, 9, 52].map(duration) == ["1 week", "8 weeks", "2 months", "12 months"]
expect [104, 130, 522].map(duration) == ["2 years", "2.5 years", "10 years"]
expect [0, 1, 27, 32].map(countdown) == ["today", "tomorrow", "in 27 days", "in 5 weeks"]
expect [1, 200, 299, 300].map(part => share(part, 300)) == ["<1%", "67%", ">99%", "100%"]
