import ./life { Span }
import ./samples { after_weeks, over_weeks }

fn starts(spans: [Span], grain: Grain = :natural) -> List<Int> {
  propose(after_weeks(1000, spans), grain).map(it => it.start)
}

test "a move by itself isn't a chapter" {
  expect starts([]) == [0]
  expect starts([over_weeks(:home, "A", 0, last: 299), over_weeks(:home, "B", 300)]) == [0]
}

test "two changes make a chapter if they're within seventeen weeks" {
  expect starts([over_weeks(:home, "A", 317), over_weeks(:job, "B", 300)]) == [0, 300]
  expect starts([over_weeks(:home, "A", 318), over_weeks(:job, "B", 300)]) == [0]
}

test "a chapter starts with the new thing, and not with the ending before it" {
  expect starts([over_weeks(:school, "A", 9, last: 290), over_weeks(:job, "B", 300)]) == [0, 300]
}

test "plans don't make a chapter until they've happened" {
  expect starts([over_weeks(:home, "A", 999), over_weeks(:job, "B", 1000)]) == [0]
  expect starts([over_weeks(:home, "A", 999), over_weeks(:job, "B", 999)]) == [0, 999]
}

test "a span that's renewed, or entered twice, adds no change" {
  job = over_weeks(:job, "B", 300)
  expect starts([over_weeks(:home, "A", 0, last: 299), over_weeks(:home, "A", 300), job]) == [0]
  expect starts([job, Span { ..job, id: "again" }]) == [0]
}

test "of two turning points that are close, the stronger wins, unless the grain is fine" {
  weaker = each(400, 600)
  spans = [
    over_weeks(:home, "A", weaker),
    over_weeks(:job, "B", weaker),
    over_weeks(:school, "C", 500),
    over_weeks(:companion, "D", 501),
    over_weeks(:companion, "E", 502),
  ]

  expect starts(spans) == [0, 500]
  expect starts(spans, grain: :fine) == [0, weaker, 500].sorted()
}
