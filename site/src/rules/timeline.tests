import ./samples { Days, Sketch, after_weeks, over_weeks, sketched, span }

fn names_by_week(timeline: Timeline) -> List<Text> {
  List.filled_by(timeline.lived, week => {
    timeline.threads_in(week, Theme.all).map(it => timeline.threads[it].name).join("+")
  })
}

test "a span covers each week that it touches" {
  timeline = after_weeks(5, [span(:job, "A", "2000-01-14", end: "2000-01-22")])
  expect names_by_week(timeline) == ["", "A", "A", "A", ""]
}

test "the week of a move belongs to the new home" {
  moved_in = each("2000-01-17", "2000-01-18", "2000-01-21")
  homes = [span(:home, "B", moved_in), span(:home, "A", "1990-01-01", end: "2000-01-17")]
  expect names_by_week(after_weeks(4, homes)) == ["A", "A", "B", "B"]
}

test "the week of a move goes to the new span, even beside a renewal" {
  timeline = after_weeks(3, [
    span(:job, "A", "2000-01-01", end: "2000-01-14"),
    span(:job, "A", "2000-01-15"),
    span(:job, "B", "2000-01-14"),
  ])

  expect names_by_week(timeline) == ["A", "B", "A+B"]
}

test "spans that really overlap share the week, and so do those of different themes" {
  old_home = span(:home, "A", "2000-01-01", end: "2000-01-10")
  next = each(span(:home, "B", "2000-01-09"), span(:job, "B", "2000-01-11"))
  expect names_by_week(after_weeks(3, [old_home, next])) == ["A", "A+B", "B"]
}

test "a span of one day keeps its week" {
  jobs = [span(:job, "A", "2000-01-09", end: "2000-01-09"), span(:job, "B", "2000-01-10")]
  expect names_by_week(after_weeks(3, jobs)) == ["", "A+B", "B"]
}

test "spans with one theme and name are one thread, whose weeks count once" {
  timeline = after_weeks(10, [
    over_weeks(:home, "Évora", 0, last: 3),
    over_weeks(:home, "évora", 2, last: 4),
    over_weeks(:home, "ÉVORA", 8, last: 500),
    over_weeks(:school, "Évora", 1, last: 1),
  ])

  expect timeline.threads.map(it => it.theme) == [Theme.home, :school]
  expect (timeline.weeks_with(0), timeline.weeks_with(1)) == (7, 1)
}

test "a week has something recorded just if a span has one of its days" (
  sketches: List<Sketch>,
  days_old: Days,
  theme: Theme,
) {
  timeline = sketched(sketches, days_old)
  spans = timeline.life.spans.filter(it => it.theme == theme)
  for week in 0..timeline.lived {
    (first, last) = (timeline.first_day(week), weeks.last_day(timeline.life.birth, week))
    is_touched = spans.any(it => it.start <= last and (it.end else last) >= first)
    expect timeline.threads_in(week, [theme]).is_empty() != is_touched
  }
}
