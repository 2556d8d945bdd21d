import ./heaps
import ./samples { after_weeks, day, long_life, over_weeks, seven_companions }

fn totals(timeline: Timeline, theme: Theme) -> List<Text> {
  listed(timeline, theme).map(it => "{timeline.threads[it].name} {timeline.weeks_with(it)}")
}

test "the largest name comes first, and a shared week counts for each of its names" {
  expect totals(Timeline(seven_companions(), day("2027-03-01")), :companion)
    == ["Mum 2534", "Dad 1960", "David 1783", "Amy 1574", "Tom 1418", "Rex 679", "Pete 261"]
}

test "ties are alphabetical, whatever their case or accents" {
  jobs = ["Zoo", "bank", "Ezra’s", "École", "Choir"].map(name => over_weeks(:job, name, 0))
  expect totals(after_weeks(2, jobs), :job) == ["bank 2", "Choir 2", "École 2", "Ezra’s 2", "Zoo 2"]
}

test "a name isn't listed if it's all before the birth, still to come, or of another theme" {
  timeline = after_weeks(5, [
    over_weeks(:home, "Before", -9, last: -1),
    over_weeks(:home, "This week", 4),
    over_weeks(:home, "Next week", 5),
    over_weeks(:job, "Bakery", 0),
  ])

  expect totals(timeline, :home) == ["This week 1"]
}

test "a name's total is the sum of the heaps that it's in" (seed: u32, theme: Theme) {
  set_time_limit(120s)
  timeline = long_life(seed)
  all = heaps.sort_weeks(timeline, [theme], timeline.lived)
  expect listed(timeline, theme).sorted()
    == Set.of(all.flat_map(it => it.threads())).keys().sorted()
  for thread in listed(timeline, theme) {
    expect timeline.weeks_with(thread)
      == all.filter(it => it.threads().has(thread)).sum(it => it.weeks.size)
  }
}
