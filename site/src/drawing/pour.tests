fn pose(count: Size, x: Int, y: Int, themes: [Theme]) -> Pose {
  spots = List.filled_by(count, week => Point { x: x + week, y })
  at_rest(Layout { pitch: 6 + themes.size, height: 500, spots }, themes)
}

test "a pour starts where the tiles were, and ends where they belong" {
  (from, to) = (pose(100, 0, 0, Theme.all), pose(100, 300, 200, [:job]))
  expect between(from, to, 0.0) == from
  expect between(from, to, 1.0) == to
}

test "the first week has landed before the last one leaves" {
  (from, to) = (pose(100, 0, 0, Theme.all), pose(100, 300, 200, [:job]))
  halfway = between(from, to, 0.5)
  expect halfway.spots[0] == to.spots[0] and halfway.spots[99] == from.spots[99]
}

test "a week that began during the pour is in its place" {
  to = pose(101, 300, 200, [:job])
  expect between(pose(100, 0, 0, Theme.all), to, 0.1).spots[100] == to.spots[100]
}
