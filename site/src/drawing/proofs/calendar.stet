// Why the grid's tiles keep to their own places: ages never go down as the weeks go by.
part of calendar

proof fn spots_are_in_reading_order(
  grid: Grid,
  birth: Date,
  week: Int,
  a: Point,
  later: Int,
  b: Point,
) {
  require grid.is_spot(birth, week, a) and grid.is_spot(birth, later, b) and week < later
  claim a.y + grid.pitch <= b.y or (a.y == b.y and a.x + grid.pitch <= b.x)

  prove every age: Int {
    every later_age: Int {
      if grid.is_spot_at(birth, week, age, a) and grid.is_spot_at(birth, later, later_age, b) {
        a.y + grid.pitch <= b.y or (a.y == b.y and a.x + grid.pitch <= b.x)
      }
    }
  } by {
    nobody_gets_younger(birth, week, age, later, later_age)
  }
}

proof fn rows_follow_birthdays(grid: Grid, birth: Date, week: Int, spot: Point, row: Int) {
  require grid.is_spot(birth, week, spot) and row >= 0

  spec last_day = birth.day_number() + 7 * week + 6
  claim if weeks.birthday_number(birth, row) <= last_day { row * grid.pitch <= spot.y }
  claim if last_day < weeks.birthday_number(birth, row + 1) { spot.y <= row * grid.pitch }

  prove every age: Int {
    if is_age_in(birth, week, age) {
      (weeks.birthday_number(birth, row) > last_day or row <= age)
        and (last_day >= weeks.birthday_number(birth, row + 1) or age <= row)
    }
  }
}
