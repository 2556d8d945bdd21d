fn pose(count: Size, x: Int, y: Int, shown: [Bool]) -> Pose {
  spots = List.filled_by(count, week => Point { x: x + week, y })
  at_rest(Layout { pitch: 6 + shown.count(it => it), height: 500, spots }, shown)
}

test "a pour starts where the tiles were, and ends where they belong" {
  (from, to) = (pose(100, 0, 0, [true, true]), pose(100, 300, 200, [false, true]))
  expect between(from, to, 0.0) == from
  expect between(from, to, 1.0) == to
}

test "the first week has landed before the last one leaves" {
  (from, to) = (pose(100, 0, 0, [true, true]), pose(100, 300, 200, [false, true]))
  halfway = between(from, to, 0.5)
  expect halfway.spots[0] == to.spots[0] and halfway.spots[99] == from.spots[99]
}

test "a week that began during the pour is in its place" {
  to = pose(101, 300, 200, [false, true])
  expect between(pose(100, 0, 0, [true, true]), to, 0.1).spots[100] == to.spots[100]
}

test "if a name comes or goes during the pour, the stripes are as they'll end up" {
  to = pose(100, 300, 200, List.filled_by(each(1, 3), thread => thread == 0))
  expect between(pose(100, 0, 0, [false, true]), to, 0.1).strengths == to.strengths
}
