import ./samples { day }

test "a new week starts every seventh day after the birth" {
  birth = day("2000-01-01")
  expect lived(birth, day("1999-12-31")) == 0
  expect lived(birth, birth) == 1
  expect lived(birth, day("2000-01-07")) == 1
  expect lived(birth, day("2000-01-08")) == 2
  expect (first_day(birth, 9), last_day(birth, 9)) == (day("2000-03-04"), day("2000-03-10"))
}

test "a leap day's birthday is February 28 in other years" {
  birth = day("1980-02-29")
  expect age_on(birth, day("2030-02-27")) == 49
  expect age_on(birth, day("2030-02-28")) == 50
  expect age_on(birth, day("2020-02-28")) == 39
}

test "a big birthday is the next one until the day is over" {
  birth = day("1977-06-14")
  expect next_big_age(birth, birth) == 10
  expect next_big_age(birth, day("2027-06-13")) == 50
  expect next_big_age(birth, day("2027-06-14")) == 50
  expect next_big_age(birth, day("2027-06-15")) == 60
}
