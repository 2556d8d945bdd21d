import test_tabs { css, wait }
import ../reading { add_span, begin, choose, open_on, tiles }
import ../rules/samples { born_in_2000, day, over_weeks }
import ../rules/weeks

with test_tabs

// Nora's chapters start in weeks 405, 612, 983, 1220, 1840 and 2022.
test "the chapters are dated, and say what changed" {
  tab = open_on("Chapters")
  expect tab.texts(css(".caption strong")) == ["6 chapters."]
  expect tab.texts(css(".chapter .dates")) == [
    "Prologue · 1977–1985 · 405 weeks",
    "Chapter 1 · 1985–1989 · 207 weeks",
    "Chapter 2 · 1989–1996 · 371 weeks",
    "Chapter 3 · 1996–2001 · 237 weeks",
    "Chapter 4 · 2001–2013 · 620 weeks",
    "Chapter 5 · 2013–2016 · 182 weeks",
    "Chapter 6 · 2016–now · 550 weeks",
  ]
  expect tab.texts(css(".guides text")) == ["0", "7", "11", "18", "23", "35", "38"]
  expect tab.texts(css(".reasons")).last() == "Began: Lisbon Estúdio Azul Ended: Leeds Freelance"

  (drawn, top) = (tiles(tab), tab.bounding_box(css("#stage")).y)
  beside = tab.bounding_boxes(css(".chapter")).map(note => {
    drawn.count(tile => 0.0 <= top + F64(tile.y + 1) - note.y < note.height)
  })

  expect beside == [405, 207, 371, 237, 620, 182, 550]
}

test "asking for fewer chapters keeps every tile, and is remembered" {
  tab = open_on("Chapters")
  tab.click("Fewer")
  expect tab.texts(css(".segmented [aria-pressed=true]")) == ["Fewer"]
  wait(4s)
  expect tiles(tab).size == 2572
  tab.reload()
  expect tab.texts(css(".chapter"))
    == ["Early years 1977", "Leeds 1985", "Glasgow and Art school 1996", "Leeds and Inês 2013"]
}

test "an early turning point ends the prologue, unless a stronger one is close behind it" {
  tab = begin("1980-05-05")
  add_span(tab, "home", "Leeds", "Jul 1981", "")
  add_span(tab, "companion", "Biscuit", "Jul 1981", "")
  choose(tab, "Chapters")
  expect tab.texts(css(".chapter .dates"))
    == ["Prologue · 1980–1981 · 60 weeks", "Chapter 1 · 1981–now · 2,384 weeks"]

  for name in ["Ann", "Bo", "Cy"] { add_span(tab, "companion", name, "Jul 1982", "") }
  expect tab.texts(css(".reasons")) == ["Before the first chapter.", "Began: Ann Bo Cy"]
}

test "a death and a birth make a chapter, where a move makes none" {
  set_time_limit(120s)
  tab = begin("1967-06-14")
  noun = each("companion", "home")
  add_span(tab, noun, "Dad", "14 Jun 1967", "10 Feb 2004")
  add_span(tab, noun, "Amy", "20 Mar 2004", "")
  choose(tab, "Chapters")
  if noun == "home" {
    expect tab.texts(css(".caption strong")) == ["No chapters yet."]
    return
  }

  expect tab.texts(css(".caption strong")) == ["1 chapter."]
  tab.click(css(".chapter strong", text: "Amy"))
  expect tab.texts(css("dialog p"))
    == ["23 years from March 20, 2004, at age 36.", "Began: Amy Ended: Dad"]
}

test "a title doesn't say one name twice, though the notes list both" {
  set_time_limit(120s)
  (school, title) =
    each(("Oxford", "Oxford"), ("oxford", "Oxford"), ("Balliol", "Oxford and Balliol"))
  tab = begin("1967-06-14")
  add_span(tab, "home", "Oxford", "1985", "")
  add_span(tab, "school", school, "1985", "1988")
  choose(tab, "Chapters")
  expect tab.texts(css(".chapter"))[1..]
    == ["Chapter 1 · 1985–now · 2,201 weeks {title} Began: Oxford {school}"]
}

test "a prologue of under 104 weeks is the beginning, and one within a year gives it once" {
  set_time_limit(120s)
  (from, title, dates, rest) = each(
    ("Jun 1980", "The beginning", "1980 · 3 weeks", "1980–now · 2,441 weeks"),
    ("2 May 1982", "The beginning", "1980–1982 · 103 weeks", "1982–now · 2,341 weeks"),
    ("3 May 1982", "Early years", "1980–1982 · 104 weeks", "1982–now · 2,340 weeks"),
  )

  tab = begin("1980-05-05")
  add_span(tab, "home", "Leeds", from, "")
  add_span(tab, "companion", "Gran", from, "")
  choose(tab, "Chapters")
  expect tab.texts(css(".chapter strong")) == [title, "Leeds and Gran"]
  expect tab.texts(css(".chapter .dates")) == ["Prologue · {dates}", "Chapter 1 · {rest}"]
}

// Two companions arrive every 40 weeks, so with More, some chapters fall within a year.
test "each heading has the years that its chapter runs between, and none of them twice" {
  set_time_limit(120s)
  first = each(3, 30, 1100)
  starts = List.filled_by(8, i => first + 40 * i)
  spans = starts.flat_map(week => ["A", "B"].map(it => over_weeks(:companion, "{it}{week}", week)))
  tab = open_on("Chapters", life: born_in_2000(spans))
  tab.click("More")
  wait(4s)
  years = ([0] + starts).map(week => "{weeks.first_day(day("2000-01-01"), week).year}") + ["now"]
  headings = tab.texts(css(".chapter .dates"))
  expect headings.size == 9
  for i, heading in headings {
    expect heading.split_text(" · ").list()[1] == Set.of(years[i..i + 2]).keys().join("–")
  }
}
