import json
import random
import ./life { Span }
import ./samples { Sketch, after_weeks, born_in_2000, day, over_weeks }
import ./weeks

test "a suggested title tells of what lasted, or else of what ended" {
  timeline = after_weeks(1000, [
    over_weeks(:home, "A hostel", 300, last: 330),
    over_weeks(:job, "The bakery", 301, last: 700),
    over_weeks(:companion, "Sam", 302, last: 705),
  ])

  titles = chapters.propose(timeline, :natural).map(it => of(it, timeline))
  expect titles == ["Early years", "The bakery and Sam", "After The bakery"]
}

test "a suggested title names one or two different things that began, in the notes' order" (
  sketches: List<Sketch>,
  grain: chapters.Grain,
) {
  // Each theme spells the few names in its own way, and all the spans start on one of three days.
  var life = born_in_2000([])
  for i, sketch in sketches {
    name = ["{sketch.name.name}é", "{unicode.upper(sketch.name.name)}É"][Int(sketch.theme) % 2]
    first = 200 * (sketch.start % 3 + 1)
    last = sketch.length.map(it => first + it / 7)
    life.put(Span { ..over_weeks(sketch.theme, name, first, last: last), id: "{i}" })
  }

  timeline = Timeline(life, day("2020-01-01"))
  for chapter in chapters.propose(timeline, grain) {
    began = chapter.threads_that(:began).map(it => timeline.threads[it].name)
    if began.is_empty() { continue }
    named = suggested(chapter, timeline).split_text(" and ").list().map(it => "{it}")
    expect named.size <= 2 and named.all(it => began.has(it))
    expect Set.of(named.map(it => unicode.lower(it))).size == named.size
    if began.size == 2 {
      expect named
        == if unicode.lower(began[0]) == unicode.lower(began[1]) { [began[0]] } else { began }
    }
  }
}

test "a prologue's title only speaks of years if it has two, and of a story so far if it's all" {
  for length in 1..=210 {
    spans = [over_weeks(:home, "Leeds", length), over_weeks(:companion, "Gran", length)]
    for lived in [length, length + 1, 300] {
      timeline = after_weeks(lived, spans)
      title = suggested(chapters.propose(timeline, :natural)[0], timeline)
      expect (title == "The story so far") == (lived == length)
      if lived > length {
        expect title == if length < 104 { "The beginning" } else { "Early years" }
      }
    }
  }
}

test "a title outlasts a small correction to its chapter's date" {
  var life = born_in_2000([])
  give(edit life, day("2010-01-01"), " Flour ", [])
  expect given(life, day("2010-04-01")) == "Flour" and given(life, day("2010-06-01")) is none
  give(edit life, day("2010-04-01"), " ", [])
  expect life.titles.is_empty()
}

test "a title stays with its chapter for 120 days either way, and no further" {
  var life = born_in_2000([])
  (first, side) = (day("2010-01-01"), each(-1, 1))
  give(edit life, first, "Flour", [])
  expect given(life, weeks.days_after(first, side * 120)) == "Flour"
  expect given(life, weeks.days_after(first, side * 121)) is none
}

test "a short prologue and the chapter after it keep their own titles" {
  var life = born_in_2000([])
  (birth, chapter) = (life.birth, day("2000-02-01"))
  give(edit life, chapter, "Home at last", [])
  expect given(life, birth) is none
  give(edit life, birth, "Hospital", [])
  expect given(life, birth) == "Hospital" and given(life, chapter) == "Home at last"

  // Now the birth is on the very day that the chapter was given its title for.
  life.birth = chapter
  expect given(life, life.birth) == "Hospital" and given(life, day("2000-03-01")) == "Home at last"
}

test "titles that were saved without saying whose they are still find their chapters" {
  saved = `[{"day": "2000-01-20", "text": "Small"}, {"day": "2010-01-01", "text": "Flour"}]`
  life = json.decode<Life>("\{\"birth\": \"2000-01-01\", \"titles\": {saved}}")
  expect given(life, life.birth) == "Small" and given(life, day("2010-01-01")) == "Flour"
  expect given(life, day("2000-01-20")) is none
}

test "a title that was left behind doesn't displace a newer one" {
  var life = born_in_2000([])
  give(edit life, day("2010-01-01"), "Left behind", [])
  give(edit life, day("2010-07-01"), "Flour", [])
  expect given(life, day("2010-03-15")) == "Flour"
}

test "a title that's replaced or cleared isn't left on the days that its chapter has passed" {
  var life = born_in_2000([])
  days = ["2010-01-01", "2010-04-01", "2010-07-01", "2010-10-01"].map(it => day(it))
  give(edit life, days[0], "Flour", [days[0]])
  for moved in days { catch_up(edit life, moved) }
  give(edit life, days[3], each("Bread", ""), [days[3]])
  expect spare(life, [days[3]]).is_empty() and given(life, days[0]) is none
}

test "a title that's hidden by a newer one stays spare when that's replaced or cleared" {
  var life = born_in_2000([])
  between = day("2010-03-15")
  give(edit life, day("2010-01-01"), "Left behind", [])
  give(edit life, day("2010-07-01"), "Flour", [])
  give(edit life, between, each("Bread", ""), [between])
  expect spare(life, [between]) == ["Left behind"]
  expect given(life, day("2009-11-01")) == "Left behind"
}

// The prologue and three chapters are retitled and moved about, and spare titles are forgotten.
test "each title stays until it's replaced or forgotten, and on its chapter through small moves" (
  seed: u32,
) {
  set_time_limit(120s)
  var rng = random.new(seed), life = born_in_2000([]), kept = Set<Text>()
  var days = List.filled_by(4, i => weeks.days_after(life.birth, 600 * i))
  for step in 0..150 {
    for first in days { catch_up(edit life, first) }
    (chapter, before) = (rng.below(4), days.map(it => given(life, it)))
    var expected = copy before
    match rng.below(6) {
      0 | 1 => {
        title = if rng.chance(0.3) { "" } else { "Title {rng.below(step + 1)}" }
        give(edit life, days[chapter], title, days)
        expected[chapter] = if title.is_empty() { none } else { title }
        kept.retain(it => it != before[chapter] or expected.has(it))
        if not title.is_empty() { kept.add(title) }
      }
      2 => if spare(life, days).get(chapter) is some(title) {
        forget(edit life, title)
        kept.swap_remove(title)
      }
      else => {
        // With so few distances, a chapter often comes back to the very day that it left.
        by = [-180, -120, 120, 180][rng.below(4)]
        moved = weeks.days_after(days[chapter], by)
        is_crowded =
          days[1..].any(it => it != days[chapter] and time.days_between(it, moved).abs() < 274)
        if chapter == 0 or moved <= life.birth or is_crowded { continue }
        days[chapter] = moved
        if by.abs() > 120 or before[chapter] is none { expected[chapter] = given(life, moved) }
      }
    }

    expect days.map(it => given(life, it)) == expected
    expect spare(life, days).sorted() == kept.keys().filter(it => not expected.has(it)).sorted()
  }
}
