// A very long chapter, as the page shows it.
import test_tabs { BrowserTab, css, wait }
import ./drawing/pictures
import ./reading {
  add_span, begin, change_from, change_until, choose, names_without_a_chapter, open_on, remove_span,
  rename,
}

with test_tabs

const uncut = "A chapter begins where several things changed within four months."
const cut = "{uncut} A very long one is cut in two."

fn eighteen_years_in_hackney() -> BrowserTab {
  tab = begin("1967-06-14")
  add_span(tab, "home", "Hackney", "1991", "2009")
  add_span(tab, "home", "Oxford", "2009", "")
  add_span(tab, "job", "Bank", "1991", "2009")
  add_span(tab, "job", "College", "2009", "")
  add_span(tab, "companion", "David", "1993", "")
  add_span(tab, "companion", "Tom", "2000", "")
  choose(tab, "Chapters")
  tab
}

fn move_to_oxford(tab: BrowserTab, date: Str) {
  for name in ["Hackney", "Bank"] { change_until(tab, name, date) }
  for name in ["Oxford", "College"] { change_from(tab, name, date) }
}

fn caption(tab: BrowserTab) -> Text { tab.texts(css(".caption p"))[0] }
fn notes(tab: BrowserTab) -> List<Text> { tab.texts(css(".chapter")) }
fn titles(tab: BrowserTab) -> List<Text> { tab.texts(css(".chapter strong")) }

test "Natural and More cut it, and it shows in Weeks and in a saved picture" {
  set_time_limit(120s)
  tab = eighteen_years_in_hackney()
  tab.click(each("Natural", "More"))
  wait(4s)
  expect caption(tab) == "3 chapters. {cut}"
  expect notes(tab) == [
    "Prologue · 1967–1991 · 1,228 weeks Early years Before the first chapter.",
    "Chapter 1 · 1991–2000 · 470 weeks Hackney and Bank Began: Hackney Bank",
    "Chapter 2 · 2000–2009 · 470 weeks Tom Began: Tom",
    "Chapter 3 · 2009–now · 948 weeks Oxford and College Began: Oxford College Ended: Hackney Bank",
  ]
  expect reading.tiles(tab).size == 3116

  tab.click("Save a picture")
  picture = tab.downloads()[0].text()
  expect pictures.writings(picture).map(it => it.text).filter(it => it.ends_with(" weeks")) == [
    "Early years 1,228 weeks",
    "Hackney and Bank 470 weeks",
    "Tom 470 weeks",
    "Oxford and College 948 weeks",
  ]
  expect pictures.tiles_of_color(picture, pictures.blank_color).size == 3116

  choose(tab, "Weeks")
  expect notes(tab)
    == ["Early years 1967", "Hackney and Bank 1991", "Tom 2000", "Oxford and College 2009"]
}

test "Fewer leaves it whole, its first part keeps its name, and its second can be named" {
  set_time_limit(120s)
  tab = eighteen_years_in_hackney()
  tab.click("Fewer")
  expect caption(tab) == "2 chapters. {uncut}"
  expect tab.texts(css(".chapter .dates"))[1..]
    == ["Chapter 1 · 1991–2009 · 940 weeks", "Chapter 2 · 2009–now · 948 weeks"]
  rename(tab, "Hackney and Bank", "London")
  tab.click("Natural")
  expect titles(tab) == ["Early years", "London", "Tom", "Oxford and College"]
  rename(tab, "Tom", "Three of us")
  tab.reload()
  choose(tab, "Chapters")
  expect titles(tab) == ["Early years", "London", "Three of us", "Oxford and College"]
  tab.click("Fewer")
  expect names_without_a_chapter(tab) == ["Three of us"]
  tab.click("Natural")
  expect titles(tab) == ["Early years", "London", "Three of us", "Oxford and College"]
  expect names_without_a_chapter(tab) == []
}

test "a chapter of 780 weeks is whole, and one of 781 is cut" {
  set_time_limit(120s)
  tab = eighteen_years_in_hackney()
  move_to_oxford(tab, "7 Dec 2005")
  change_from(tab, "Tom", "17 Jun 1998")
  expect caption(tab) == "2 chapters. {uncut}"
  expect tab.texts(css(".chapter .dates"))[1] == "Chapter 1 · 1991–2005 · 780 weeks"
  move_to_oxford(tab, "14 Dec 2005")
  expect titles(tab)[2] == "Tom"
    and tab.texts(css(".chapter .dates"))[1..] == [
      "Chapter 1 · 1991–1998 · 390 weeks",
      "Chapter 2 · 1998–2005 · 391 weeks",
      "Chapter 3 · 2005–now · 1,107 weeks",
    ]
}

test "it can be cut where something only ended" {
  set_time_limit(120s)
  tab = eighteen_years_in_hackney()
  remove_span(tab, "Tom")
  add_span(tab, "companion", "Gran", "1967", "1999")
  expect notes(tab)[2] == "Chapter 2 · 1999–2009 · 470 weeks After Gran Ended: Gran"
}

test "it can be cut at a move, but not at a change that's too near its start" {
  set_time_limit(120s)
  tab = eighteen_years_in_hackney()
  remove_span(tab, "Tom")
  expect caption(tab) == "2 chapters. {uncut}"
  change_until(tab, "Hackney", "2000")
  add_span(tab, "home", "Reading", "2000", "2009")
  expect notes(tab)[2] == "Chapter 2 · 2000–2009 · 470 weeks Reading Began: Reading Ended: Hackney"
}

test "parts that are still too long are cut again" {
  set_time_limit(120s)
  tab = eighteen_years_in_hackney()
  for name in ["Hackney", "Bank"] { change_from(tab, name, "1985") }
  move_to_oxford(tab, "2019")
  change_from(tab, "David", "23 Jun 1993")
  change_from(tab, "Tom", "23 Jun 2010")
  add_span(tab, "companion", "Amy", "26 Dec 2001", "")
  expect caption(tab) == "5 chapters. {cut}"
  expect titles(tab)[1..] == ["Hackney and Bank", "David", "Amy", "Tom", "Oxford and College"]
  expect tab.texts(css(".chapter .dates")) == [
    "Prologue · 1967–1985 · 915 weeks",
    "Chapter 1 · 1985–1993 · 443 weeks",
    "Chapter 2 · 1993–2001 · 444 weeks",
    "Chapter 3 · 2001–2010 · 443 weeks",
    "Chapter 4 · 2010–2019 · 444 weeks",
    "Chapter 5 · 2019–now · 427 weeks",
  ]
}

// Its lengths, of which the longest is 620 weeks, are read back in views/chapter_notes.tests.
test "the example has nothing to cut" {
  tab = open_on("Chapters")
  expect caption(tab) == "6 chapters. {uncut}"
}

// In this window, the line only fits beside them until it tells of the cut.
test "the buttons stay under the pointer when the line above the chapters grows" {
  set_time_limit(120s)
  tab = eighteen_years_in_hackney()
  tab.resize(1150, 720)
  with_cut = tab.bounding_box(css(".segmented"))
  tab.click("Fewer")
  without = tab.bounding_box(css(".segmented"))
  expect without.x == with_cut.x and (without.y - with_cut.y).abs() < 5.0
}
