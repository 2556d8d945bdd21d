import ../rules/samples { after_weeks }

test "each row starts with the week of a birthday" {
  // The fifth birthday is day 1,827, which opens week 261, so the row above it has 53 weeks.
  grid = arrange(after_weeks(262, []), [], 556)
  expect grid.pitch == 10
  cells = [0, 51, 52, 260, 261].map(week => (grid.spots[week].x, grid.spots[week].y))
  expect cells == [(26, 0), (536, 0), (26, 10), (546, 40), (26, 50)]
}

test "the weeks ahead run from next week to the big birthday" {
  grid = arrange(after_weeks(262, []), [], 556)
  expect grid.weeks_ahead.first() == Point { x: 36, y: 50 }
  expect grid.weeks_ahead.last() == Point { x: 26, y: 100 }
}
