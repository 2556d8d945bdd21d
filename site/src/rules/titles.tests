import json
import random
import ./samples { born_in_2000, day, over_weeks }
import ./weeks

test "a title outlasts a small correction to its chapter's date" {
  var life = born_in_2000([])
  give(edit life, day("2010-01-01"), " Flour ", [])
  expect given(life, day("2010-04-01")) == "Flour" and given(life, day("2010-06-01")) is none
  give(edit life, day("2010-04-01"), " ", [])
  expect life.titles.is_empty()
}

test "a title stays with its chapter for 120 days either way, and no further" {
  var life = born_in_2000([])
  (first, side) = (day("2010-01-01"), each(-1, 1))
  give(edit life, first, "Flour", [])
  expect given(life, weeks.days_after(first, side * 120)) == "Flour"
  expect given(life, weeks.days_after(first, side * 121)) is none
}

test "a short prologue and the chapter after it keep their own titles" {
  var life = born_in_2000([])
  (birth, chapter) = (life.birth, day("2000-02-01"))
  give(edit life, chapter, "Home at last", [])
  expect given(life, birth) is none
  give(edit life, birth, "Hospital", [])
  expect given(life, birth) == "Hospital" and given(life, chapter) == "Home at last"

  // Now the birth is on the very day that the chapter was given its title for.
  life.birth = chapter
  expect given(life, life.birth) == "Hospital" and given(life, day("2000-03-01")) == "Home at last"
}

test "titles that were saved without saying whose they are still find their chapters" {
  saved = `[{"day": "2000-01-20", "text": "Small"}, {"day": "2010-01-01", "text": "Flour"}]`
  life = json.decode<Life>("\{\"birth\": \"2000-01-01\", \"titles\": {saved}}")
  expect given(life, life.birth) == "Small" and given(life, day("2010-01-01")) == "Flour"
  expect given(life, day("2000-01-20")) is none
}

test "a title that was left behind doesn't displace a newer one" {
  var life = born_in_2000([])
  give(edit life, day("2010-01-01"), "Left behind", [])
  give(edit life, day("2010-07-01"), "Flour", [])
  expect given(life, day("2010-03-15")) == "Flour"
}

test "a title that's replaced or cleared isn't left on the days that its chapter has passed" {
  var life = born_in_2000([])
  days = ["2010-01-01", "2010-04-01", "2010-07-01", "2010-10-01"].map(it => day(it))
  give(edit life, days[0], "Flour", [days[0]])
  for moved in days { catch_up(edit life, moved) }
  give(edit life, days[3], each("Bread", ""), [days[3]])
  expect spare(life, [days[3]]).is_empty() and given(life, days[0]) is none
}

test "a title that's hidden by a newer one stays spare when that's replaced or cleared" {
  var life = born_in_2000([])
  between = day("2010-03-15")
  give(edit life, day("2010-01-01"), "Left behind", [])
  give(edit life, day("2010-07-01"), "Flour", [])
  give(edit life, between, each("Bread", ""), [between])
  expect spare(life, [between]) == ["Left behind"]
  expect given(life, day("2009-11-01")) == "Left behind"
}

// More has chapters in weeks 300 and 350, and Natural leaves out the second.
test "a spare title is taken from a chapter that's left out, but one that shows is only copied" {
  spans = [300, 350].flat_map(week => ["A", "B"].map(it => over_weeks(:job, "{it}{week}", week)))
  var life = born_in_2000(spans)
  (first, second) = (weeks.first_day(life.birth, 300), weeks.first_day(life.birth, 350))
  give(edit life, second, "Flour", [])
  grain = each(Grain.natural, :fine)
  retitle(edit life, first, " Flour", Timeline(life, day("2020-01-01")), grain)
  expect given(life, first) == "Flour"
  expect given(life, second) == if grain == :fine { some("Flour") } else { none }
}

// The prologue and three chapters are retitled and moved about, and spare titles are forgotten.
test "each title stays until it's replaced or forgotten, and on its chapter through small moves" (
  seed: u32,
) {
  set_time_limit(120s)
  var rng = random.new(seed), life = born_in_2000([]), kept = Set<Text>()
  var days = List.filled_by(4, i => weeks.days_after(life.birth, 600 * i))
  for step in 0..150 {
    for first in days { catch_up(edit life, first) }
    (chapter, before) = (rng.below(4), days.map(it => given(life, it)))
    var expected = copy before
    match rng.below(6) {
      0 | 1 => {
        title = if rng.chance(0.3) { "" } else { "Title {rng.below(step + 1)}" }
        give(edit life, days[chapter], title, days)
        expected[chapter] = if title.is_empty() { none } else { title }
        kept.retain(it => it != before[chapter] or expected.has(it))
        if not title.is_empty() { kept.add(title) }
      }
      2 => if spare(life, days).get(chapter) is some(title) {
        forget(edit life, title)
        kept.swap_remove(title)
      }
      else => {
        // With so few distances, a chapter often comes back to the very day that it left.
        by = [-180, -120, 120, 180][rng.below(4)]
        moved = weeks.days_after(days[chapter], by)
        is_crowded =
          days[1..].any(it => it != days[chapter] and time.days_between(it, moved).abs() < 274)
        if chapter == 0 or moved <= life.birth or is_crowded { continue }
        days[chapter] = moved
        if by.abs() > 120 or before[chapter] is none { expected[chapter] = given(life, moved) }
      }
    }

    expect days.map(it => given(life, it)) == expected
    expect spare(life, days).sorted() == kept.keys().filter(it => not expected.has(it)).sorted()
  }
}
