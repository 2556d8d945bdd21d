import ./samples { day }

test "a year or a month stands for all of its days" {
  expect read(" 1998 ")
    == Period { first: day("1998-01-01"), last: day("1998-12-31"), precision: :year }
  month = each("Feb 1996", "FEBRUARY 1996", "1996-02", "2/1996")
  expect read(month)
    == Period { first: day("1996-02-01"), last: day("1996-02-29"), precision: :month }
}

test "what looks like a school year is a month" {
  expect read("2004-05")?.first == day("2004-05-01") and read("2004-05") == read("May 2004")
}

test "a day can be written in several ways" {
  text = each("1998-09-04", "4 Sept. 1998", "September 4th, 1998", "4 - Sep - 1998")
  expect read(text) == Period { first: day("1998-09-04"), last: day("1998-09-04") }
}

test "what's unclear or impossible is refused" {
  expect read(each("", "98", "3/4/1998", "Ju 1998", "30 Feb 1998", "1998-13", "1998-2004")) is none
}

test "what's written reads back" (date: Date) {
  expect read(write(date)) == Period { first: date, last: date }
}

test "what's written roughly reads back as rough, around the same day" (
  date: Date,
  precision: Precision,
) {
  period = read(write(date, precision: precision)) else panic("it can't be read")
  expect period.precision == precision and period.first <= date <= period.last
  expect are_written_alike(period.first, period.last, precision)
}

// Each way to write a day, its month or its year, as its words and what stands between them.
fn spellings(date: Date) -> List<(List<Text>, Text)> {
  (year, month, number) = (date.year.zero_pad(4), "{date.month}", "{date.day}")
  name = "{time.month_names[date.month - 1]}"
  [
    ([year], " "),
    ([name, year], " "),
    ([month, year], "/"),
    ([year, month], "-"),
    ([year, month, number], "-"),
    ([year, month, number], " "),
    ([number, name, year], " "),
    ([number, name, year], "-"),
    ([name, "{number}th", year], ", "),
  ]
}

test "a number with anything else before it, or in place of its first digit, is refused" (
  date: Date,
  other: Char,
) {
  for (words, between) in spellings(date) {
    expect read(words.join(between))?.first.year == date.year
    for i, word in words {
      for slip in ['+', '-', '_', '#', '٣', other] {
        is_separator =
          slip.is_space() or slip is ',' | '.' | '/' or (slip == '-' and i > 0 and between == "-")
        if slip.is_digit() or is_separator or not word[0].is_digit() { continue }
        for slipped in ["{slip}{word}", "{slip}{word[min(word.size - 1, 1)..]}"] {
          expect read((words[..i] + [slipped] + words[i + 1..]).join(between)) is none
        }
      }
    }
  }
}
