// Weeks are counted from the day of birth, so week 0 is a person's first seven days.
import time { Date }

// The week that holds a day. It's negative for a day before the birth.
pub fn week_of(birth: Date, day: Date) -> Int {
  claim 7 * result <= day.day_number() - birth.day_number() < 7 * result + 7

  (day.day_number() - birth.day_number()).floor_div(7)
}

// The week that's under way counts as lived, so that today always has a tile.
pub fn lived(birth: Date, today: Date) -> Size {
  spec days = today.day_number() - birth.day_number() + 1
  claim if days <= 0 { result == 0 } else { days <= 7 * result < days + 7 }

  max(week_of(birth, today) + 1, 0)
}

pub fn first_day(birth: Date, week: Int) -> Date {
  claim result.day_number() == birth.day_number() + 7 * week

  days_after(birth, 7 * week)
}

pub fn last_day(birth: Date, week: Int) -> Date {
  claim result.day_number() == birth.day_number() + 7 * week + 6

  days_after(birth, 7 * week + 6)
}

pub fn days_after(day: Date, days: Int) -> Date {
  claim result.day_number() == day.day_number() + days

  day.plus_days(days) else panic("the day is outside the calendar")
}

// A Date's day number, but for any year, so that a claim can speak of the birthday after the last.
spec fn day_number_of(year: Int, month: time.Month, day: Int) -> Int {
  februaries = if month > 2 { year } else { year - 1 }
  leap_days = februaries.floor_div(4) - februaries.floor_div(100) + februaries.floor_div(400)
  before_month = [0, 31, 59, 90, 120, 151, 181, 212, 243, 273, 304, 334][month - 1]
  365 * year + leap_days + before_month + day - 719_528
}

proof fn day_numbers_agree(date: Date) {
  claim day_number_of(date.year, date.month, date.day) == date.day_number()
}

// Someone born on February 29 has their birthday on the 28th in other years.
pub spec fn birthday_number(birth: Date, age: Int) -> Int {
  opaque

  year = birth.year + age
  day_number_of(year, birth.month, min(birth.day, time.month_length(year, birth.month)))
}

pub proof fn birthdays_are_a_year_apart(birth: Date, younger: Int, older: Int) {
  require 0 <= younger <= older
  decreases older - younger

  spec days = birthday_number(birth, older) - birthday_number(birth, younger)
  claim 365 * (older - younger) <= days <= 366 * (older - younger)

  if younger < older {
    prove 365 <= birthday_number(birth, older) - birthday_number(birth, older - 1) <= 366

    birthdays_are_a_year_apart(birth, younger, older - 1)
  }
}

pub fn birthday(birth: Date, age: Int) -> Date {
  claim result.day_number() == birthday_number(birth, age) by { day_numbers_agree(result) }

  birth.plus_months(12 * age) else panic("the birthday is outside the calendar")
}

pub fn age_on(birth: Date, day: Date) -> Int {
  claim (result >= 0) == (day.day_number() >= birth.day_number())
  claim if result >= 0 {
    birthday_number(birth, result) <= day.day_number() < birthday_number(birth, result + 1)
  }

  years = day.year - birth.year
  proof day_numbers_agree(day)
  if day < birthday(birth, years) { years - 1 } else { years }
}

// The next age that ends in a zero. On the birthday itself, it's still that age.
pub fn next_big_age(birth: Date, today: Date) -> Int {
  claim result >= 10 and result % 10 == 0 and today.day_number() <= birthday_number(birth, result)
  claim result == 10 or birthday_number(birth, result - 10) < today.day_number()

  age_yesterday = max(age_on(birth, days_after(today, -1)), 0)
  age_yesterday / 10 * 10 + 10
}
