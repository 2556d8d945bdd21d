import test_tabs { BrowserTab, css, wait }
import ../drawing/pictures
import ../reading {
  add_span, begin, begin_long_chapter, caption, change_from, change_name, change_until,
  chapter_lengths, chapter_titles, choose, open_on, remove_span, tiles, with_a_cut, without_a_cut,
}
import ../rules/samples { born_in_2000, day, over_weeks }
import ../rules/weeks

with test_tabs

// Nora's chapters start in weeks 405, 612, 983, 1220, 1840 and 2022.
test "the chapters are dated, and say what changed" {
  tab = open_on("Chapters")
  expect tab.texts(css(".caption strong")) == ["6 chapters."]
  expect tab.texts(css(".chapter .dates")) == [
    "Prologue · 1977–1985 · 405 weeks",
    "Chapter 1 · 1985–1989 · 207 weeks",
    "Chapter 2 · 1989–1996 · 371 weeks",
    "Chapter 3 · 1996–2001 · 237 weeks",
    "Chapter 4 · 2001–2013 · 620 weeks",
    "Chapter 5 · 2013–2016 · 182 weeks",
    "Chapter 6 · 2016–now · 550 weeks",
  ]
  expect tab.texts(css(".guides text")) == ["0", "7", "11", "18", "23", "35", "38"]
  expect tab.texts(css(".reasons")).last() == "Began: Lisbon Estúdio Azul Ended: Leeds Freelance"

  (drawn, top) = (tiles(tab), tab.bounding_box(css("#stage")).y)
  beside = tab.bounding_boxes(css(".chapter")).map(note => {
    drawn.count(tile => 0.0 <= top + F64(tile.y + 1) - note.y < note.height)
  })

  expect beside == [405, 207, 371, 237, 620, 182, 550]
}

test "asking for fewer chapters keeps every tile, and is remembered" {
  tab = open_on("Chapters")
  tab.click("Fewer")
  expect tab.texts(css(".segmented [aria-pressed=true]")) == ["Fewer"]
  wait(4s)
  expect tiles(tab).size == 2572
  tab.reload()
  expect tab.texts(css(".chapter"))
    == ["Early years 1977", "Leeds 1985", "Glasgow and Art school 1996", "Leeds and Inês 2013"]
}

test "an early turning point ends the prologue, unless a stronger one is close behind it" {
  tab = begin("1980-05-05")
  add_span(tab, "home", "Leeds", "Jul 1981", "")
  add_span(tab, "companion", "Biscuit", "Jul 1981", "")
  choose(tab, "Chapters")
  expect tab.texts(css(".chapter .dates"))
    == ["Prologue · 1980–1981 · 60 weeks", "Chapter 1 · 1981–now · 2,384 weeks"]

  for name in ["Ann", "Bo", "Cy"] { add_span(tab, "companion", name, "Jul 1982", "") }
  expect tab.texts(css(".reasons")) == ["Before the first chapter.", "Began: Ann Bo Cy"]
}

test "a death and a birth make a chapter, where a move makes none" {
  set_time_limit(120s)
  tab = begin("1967-06-14")
  noun = each("companion", "home")
  add_span(tab, noun, "Dad", "14 Jun 1967", "10 Feb 2004")
  add_span(tab, noun, "Amy", "20 Mar 2004", "")
  choose(tab, "Chapters")
  if noun == "home" {
    expect tab.texts(css(".caption strong")) == ["No chapters yet."]
    return
  }

  expect tab.texts(css(".caption strong")) == ["1 chapter."]
  tab.click(css(".chapter strong", text: "Amy"))
  expect tab.texts(css("dialog p"))
    == ["23 years from March 20, 2004, at age 36.", "Began: Amy Ended: Dad"]
}

test "a title doesn't say one name twice, though the notes list both" {
  set_time_limit(120s)
  (school, title) =
    each(("Oxford", "Oxford"), ("oxford", "Oxford"), ("Balliol", "Oxford and Balliol"))
  tab = begin("1967-06-14")
  add_span(tab, "home", "Oxford", "1985", "")
  add_span(tab, "school", school, "1985", "1988")
  choose(tab, "Chapters")
  expect tab.texts(css(".chapter"))[1..]
    == ["Chapter 1 · 1985–now · 2,201 weeks {title} Began: Oxford {school}"]
}

test "a prologue of under 104 weeks is the beginning, and one within a year gives it once" {
  set_time_limit(120s)
  (from, title, dates, rest) = each(
    ("Jun 1980", "The beginning", "1980 · 3 weeks", "1980–now · 2,441 weeks"),
    ("2 May 1982", "The beginning", "1980–1982 · 103 weeks", "1982–now · 2,341 weeks"),
    ("3 May 1982", "Early years", "1980–1982 · 104 weeks", "1982–now · 2,340 weeks"),
  )

  tab = begin("1980-05-05")
  add_span(tab, "home", "Leeds", from, "")
  add_span(tab, "companion", "Gran", from, "")
  choose(tab, "Chapters")
  expect chapter_titles(tab) == [title, "Leeds and Gran"]
  expect tab.texts(css(".chapter .dates")) == ["Prologue · {dates}", "Chapter 1 · {rest}"]
}

// Two companions arrive every 40 weeks, so with More, some chapters fall within a year.
test "each heading has the years that its chapter runs between, and none of them twice" {
  set_time_limit(120s)
  first = each(3, 30, 1100)
  starts = List.filled_by(8, i => first + 40 * i)
  spans = starts.flat_map(week => ["A", "B"].map(it => over_weeks(:companion, "{it}{week}", week)))
  tab = open_on("Chapters", life: born_in_2000(spans))
  tab.click("More")
  wait(4s)
  years = ([0] + starts).map(week => "{weeks.first_day(day("2000-01-01"), week).year}") + ["now"]
  headings = tab.texts(css(".chapter .dates"))
  expect headings.size == 9
  for i, heading in headings {
    expect heading.split_text(" · ").list()[1] == Set.of(years[i..i + 2]).keys().join("–")
  }
}

test "Natural and More cut a long chapter, and its parts show in Weeks and in a saved picture" {
  set_time_limit(120s)
  tab = begin_long_chapter()
  tab.click(each("Natural", "More"))
  wait(4s)
  expect caption(tab) == "3 chapters. {with_a_cut}"
  expect tab.texts(css(".chapter")) == [
    "Prologue · 1967–1991 · 1,228 weeks Early years Before the first chapter.",
    "Chapter 1 · 1991–2000 · 470 weeks Hackney and Bank Began: Hackney Bank",
    "Chapter 2 · 2000–2009 · 470 weeks Tom Began: Tom",
    "Chapter 3 · 2009–now · 948 weeks Oxford and College Began: Oxford College Ended: Hackney Bank",
  ]
  expect reading.tiles(tab).size == 3116

  tab.click("Save a picture")
  picture = tab.downloads()[0].text()
  expect pictures.writings(picture).map(it => it.text).filter(it => it.ends_with(" weeks")) == [
    "Early years 1,228 weeks",
    "Hackney and Bank 470 weeks",
    "Tom 470 weeks",
    "Oxford and College 948 weeks",
  ]
  expect pictures.tiles_of_color(picture, pictures.blank_color).size == 3116

  choose(tab, "Weeks")
  expect tab.texts(css(".chapter"))
    == ["Early years 1967", "Hackney and Bank 1991", "Tom 2000", "Oxford and College 2009"]
}

fn move_to_oxford(tab: BrowserTab, date: Str) {
  for name in ["Hackney", "Bank"] { change_until(tab, name, date) }
  for name in ["Oxford", "College"] { change_from(tab, name, date) }
}

test "a chapter of 780 weeks is whole, and one of 781 is cut" {
  set_time_limit(120s)
  tab = begin_long_chapter()
  move_to_oxford(tab, "7 Dec 2005")
  change_from(tab, "Tom", "17 Jun 1998")
  expect caption(tab) == "2 chapters. {without_a_cut}"
  expect tab.texts(css(".chapter .dates"))[1] == "Chapter 1 · 1991–2005 · 780 weeks"
  move_to_oxford(tab, "14 Dec 2005")
  expect chapter_titles(tab)[2] == "Tom"
    and tab.texts(css(".chapter .dates"))[1..] == [
      "Chapter 1 · 1991–1998 · 390 weeks",
      "Chapter 2 · 1998–2005 · 391 weeks",
      "Chapter 3 · 2005–now · 1,107 weeks",
    ]
}

test "a long chapter can be cut where something only ended" {
  set_time_limit(120s)
  tab = begin_long_chapter()
  remove_span(tab, "Tom")
  add_span(tab, "companion", "Gran", "1967", "1999")
  expect tab.texts(css(".chapter"))[2] == "Chapter 2 · 1999–2009 · 470 weeks After Gran Ended: Gran"
}

test "a long chapter can be cut at a move, but not at a change that's too near its start" {
  set_time_limit(120s)
  tab = begin_long_chapter()
  remove_span(tab, "Tom")
  expect caption(tab) == "2 chapters. {without_a_cut}"
  change_until(tab, "Hackney", "2000")
  add_span(tab, "home", "Reading", "2000", "2009")
  expect tab.texts(css(".chapter"))[2]
    == "Chapter 2 · 2000–2009 · 470 weeks Reading Began: Reading Ended: Hackney"
}

test "a chapter's parts are cut again if they're still too long" {
  set_time_limit(120s)
  tab = begin_long_chapter()
  for name in ["Hackney", "Bank"] { change_from(tab, name, "1985") }
  move_to_oxford(tab, "2019")
  change_from(tab, "David", "23 Jun 1993")
  change_from(tab, "Tom", "23 Jun 2010")
  add_span(tab, "companion", "Amy", "26 Dec 2001", "")
  expect caption(tab) == "5 chapters. {with_a_cut}"
  expect chapter_titles(tab)[1..]
    == ["Hackney and Bank", "David", "Amy", "Tom", "Oxford and College"]
  expect tab.texts(css(".chapter .dates")) == [
    "Prologue · 1967–1985 · 915 weeks",
    "Chapter 1 · 1985–1993 · 443 weeks",
    "Chapter 2 · 1993–2001 · 444 weeks",
    "Chapter 3 · 2001–2010 · 443 weeks",
    "Chapter 4 · 2010–2019 · 444 weeks",
    "Chapter 5 · 2019–now · 427 weeks",
  ]
}

test "a title has two names of up to 19 letters in all, or else the one that fills more of it" {
  set_time_limit(120s)
  tab = begin("1967-06-14")
  add_span(tab, "home", "Birmingham", "1991", "")
  add_span(tab, "job", "Woolworth", "1991", "")
  expect chapter_titles(tab)[1] == "Birmingham and Woolworth"
  change_name(tab, "Woolworth", "Woolworths")
  expect chapter_titles(tab)[1] == "Birmingham"
  change_until(tab, "Birmingham", "2000")
  expect chapter_titles(tab)[1] == "Woolworths"
}

test "More can give fewer chapters than Natural, when Natural cuts more" {
  set_time_limit(120s)
  tab = begin("1967-06-14")
  for (noun, name, from, until) in [
    ("home", "Hackney", "1985", "2016"),
    ("job", "Bank", "1985", "2016"),
    ("home", "Oxford", "2016", ""),
    ("job", "College", "2016", ""),
    ("companion", "David", "1987", ""),
    ("companion", "Rex", "1987", "1993"),
    ("companion", "Tom", "Jul 2000", ""),
    ("companion", "Amy", "Jul 2001", ""),
    ("companion", "Cat", "2008", ""),
  ] {
    add_span(tab, noun, name, from, until)
  }

  choose(tab, "Chapters")
  expect chapter_lengths(tab) == ["915", "470", "339", "391", "418", "583"]
  tab.click("More")
  expect chapter_lengths(tab) == ["915", "105", "756", "757", "583"]
}
