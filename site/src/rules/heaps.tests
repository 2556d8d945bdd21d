import ./samples { after_weeks, over_weeks }

fn job_heaps(timeline: Timeline) -> List<(Text, List<Size>)> {
  all = sort_weeks(timeline, [:job], timeline.lived)
  all.map(heap => (heap.label(timeline, all), heap.weeks))
}

test "weeks with two jobs have a heap of their own, and so do weeks with none" {
  timeline = after_weeks(8, [
    over_weeks(:job, "Band", 3, last: 5),
    over_weeks(:job, "Bakery", 1, last: 4),
    over_weeks(:job, "Bakery", 7),
    over_weeks(:home, "Leeds", 2),
  ])

  expect job_heaps(timeline) == [
    ("Nothing recorded", [0, 6]),
    ("Bakery only", [1, 2, 7]),
    ("Bakery + Band", [3, 4]),
    ("Band only", [5]),
  ]
}

test "a life with no spans is one heap" {
  expect job_heaps(after_weeks(3, [])) == [("Nothing recorded", [0, 1, 2])]
}

test "a followed name has its shared weeks too and comes first, and an empty heap is left out" {
  jobs = [over_weeks(:job, "Bakery", 0), over_weeks(:job, "Band", 1, last: 2)]
  timeline = after_weeks(4, jobs)
  [bakery, band] = [Size(0), 1].map(thread => {
    both = halves(timeline, thread, timeline.lived)
    both.map(heap => (heap.label(timeline, both), heap.weeks))
  }) else panic("a name is missing")

  expect bakery == [("Bakery", [0, 1, 2, 3])]
  expect band == [("Band", [1, 2]), ("Other weeks", [0, 3])]
}
