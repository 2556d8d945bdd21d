import ./samples { day }

test "a year or a month stands for all of its days" {
  expect read(" 1998 ")
    == Period { first: day("1998-01-01"), last: day("1998-12-31"), precision: :year }
  month = each("Feb 1996", "FEBRUARY 1996", "1996-02", "2/1996")
  expect read(month)
    == Period { first: day("1996-02-01"), last: day("1996-02-29"), precision: :month }
}

test "what looks like a school year is a month" {
  expect read("2004-05")?.first == day("2004-05-01") and read("2004-05") == read("May 2004")
}

test "a day can be written in several ways" {
  text = each("1998-09-04", "4 Sept. 1998", "September 4th, 1998")
  expect read(text) == Period { first: day("1998-09-04"), last: day("1998-09-04") }
}

test "what's unclear or impossible is refused" {
  expect read(each("", "98", "3/4/1998", "Ju 1998", "30 Feb 1998", "1998-13", "1998-2004")) is none
}

test "what's written reads back" (date: Date) {
  expect read(write(date)) == Period { first: date, last: date }
}

test "what's written roughly reads back as rough, around the same day" (
  date: Date,
  precision: Precision,
) {
  period = read(write(date, precision: precision)) else panic("it can't be read")
  expect period.precision == precision and period.first <= date <= period.last
  expect are_written_alike(period.first, period.last, precision)
}
