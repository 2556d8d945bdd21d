import ./life { Span }
import ./samples { Sketch, after_weeks, born_in_2000, day, over_weeks }

test "a suggested title tells of what lasted, or else of what ended" {
  timeline = after_weeks(1000, [
    over_weeks(:home, "A hostel", 300, last: 330),
    over_weeks(:job, "The bakery", 301, last: 700),
    over_weeks(:companion, "Sam", 302, last: 705),
  ])

  titles = chapters.propose(timeline, :natural).map(it => title_for(it, timeline))
  expect titles == ["Early years", "The bakery and Sam", "After The bakery"]
}

test "a suggested title names one or two different things that began, in the notes' order" (
  sketches: List<Sketch>,
  grain: chapters.Grain,
) {
  // Each theme spells the few names in its own way, and all the spans start on one of three days.
  var life = born_in_2000([])
  for i, sketch in sketches {
    name = ["{sketch.name.name}é", "{unicode.upper(sketch.name.name)}É"][Int(sketch.theme) % 2]
    first = 200 * (sketch.start % 3 + 1)
    last = sketch.length.map(it => first + it / 7)
    life.put(Span { ..over_weeks(sketch.theme, name, first, last: last), id: "{i}" })
  }

  timeline = Timeline(life, day("2020-01-01"))
  for chapter in chapters.propose(timeline, grain) {
    began = chapter.threads_that(:began).map(it => timeline.threads[it].name)
    if began.is_empty() { continue }
    named = title_for(chapter, timeline).split_text(" and ").list().map(it => "{it}")
    expect named.size <= 2 and named.all(it => began.has(it))
    expect Set.of(named.map(it => unicode.lower(it))).size == named.size
    if began.size == 2 {
      expect named
        == if unicode.lower(began[0]) == unicode.lower(began[1]) { [began[0]] } else { began }
    }
  }
}

test "a prologue's title only speaks of years if it has two, and of a story so far if it's all" {
  for length in 1..=210 {
    spans = [over_weeks(:home, "Leeds", length), over_weeks(:companion, "Gran", length)]
    for lived in [length, length + 1, 300] {
      timeline = after_weeks(lived, spans)
      title = title_for(chapters.propose(timeline, :natural)[0], timeline)
      expect (title == "The story so far") == (lived == length)
      if lived > length {
        expect title == if length < 104 { "The beginning" } else { "Early years" }
      }
    }
  }
}
