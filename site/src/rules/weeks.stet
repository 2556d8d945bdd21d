// Weeks are counted from the day of birth, so week 0 is a person's first seven days.
import time { Date }

// The week that holds a day. It's negative for a day before the birth.
pub fn week_of(birth: Date, day: Date) -> Int {
  claim 7 * result <= day.day_number() - birth.day_number() < 7 * result + 7

  (day.day_number() - birth.day_number()).floor_div(7)
}

// The week that's under way counts as lived, so that today always has a tile.
pub fn lived(birth: Date, today: Date) -> Size {
  spec days = today.day_number() - birth.day_number() + 1
  claim if days <= 0 { result == 0 } else { days <= 7 * result < days + 7 }

  max(week_of(birth, today) + 1, 0)
}

pub fn first_day(birth: Date, week: Int) -> Date {
  claim result.day_number() == birth.day_number() + 7 * week

  days_after(birth, 7 * week)
}

pub fn last_day(birth: Date, week: Int) -> Date {
  claim result.day_number() == birth.day_number() + 7 * week + 6

  days_after(birth, 7 * week + 6)
}

pub fn days_after(day: Date, days: Int) -> Date {
  claim result.day_number() == day.day_number() + days

  proof time.date_round_trip_from_day(day.day_number() + days)
  day.plus_days(days) else panic("the day is outside the calendar")
}

// Someone born on February 29 has their birthday on the 28th in other years.
pub fn birthday(birth: Date, age: Int) -> Date {
  birth.plus_months(12 * age) else panic("the birthday is outside the calendar")
}

pub fn age_on(birth: Date, day: Date) -> Int {
  years = day.year - birth.year
  if day < birthday(birth, years) { years - 1 } else { years }
}

// The next age that ends in a zero. On the birthday itself, it's still that age.
pub fn next_big_age(birth: Date, today: Date) -> Int {
  age_yesterday = max(age_on(birth, days_after(today, -1)), 0)
  age_yesterday / 10 * 10 + 10
}
