import test_tabs { css }
import ../reading {
  add_span, begin, begin_long_chapter, caption, choose, headline, heap_sizes, open_on,
  without_a_cut,
}
import ../rules/samples { eight_homes, seven_companions }

with test_tabs

test "the headline tells of names, while the heaps are still for those who shared the weeks" {
  tab = open_on("Companions", life: seven_companions())
  expect headline(tab) == "David is on course to overtake Dad on Jul 24, 2030, at age 63."
  expect heap_sizes(tab).size == 9 and heap_sizes(tab)[0] == "Mum + Dad 1,072"
}

test "if two are overtaken in one week, the headline names the one that's listed first" {
  tab = open_on("Homes", life: eight_homes())
  expect headline(tab) == "Lewes is on course to overtake Derby on Dec 20, 2028, at age 61."
}

// Biscuit has 339 weeks, and Inês starts in week 1,846.
test "the example's headline is of its names too" {
  tab = open_on("Companions")
  expect headline(tab) == "Inês overtook Biscuit the dog on Oct 5, 2019, at age 41."
}

// York has weeks 0 to 520, and Hull starts in week 522. Week 1,043 holds the twentieth birthday.
test "the headline gives the age on the day itself, even in a birthday's week" {
  tab = begin("1980-05-05")
  add_span(tab, "home", "York", "5 May 1980", "29 Apr 1990")
  choose(tab, "Homes")
  expect tab.texts(css(".caption strong")) == ["Every week is in just one heap."]
  add_span(tab, "home", "Hull", "7 May 1990", "")
  expect tab.texts(css(".caption strong")) == ["Hull overtook York on May 1, 2000, at age 19."]
  choose(tab, "Jobs")
  expect tab.texts(css(".caption strong")) == ["No jobs yet."]
}

// Its lengths, of which the longest is 620 weeks, are read back in chapter_notes.tests.
test "the example has no chapter to cut" {
  tab = open_on("Chapters")
  expect caption(tab) == "6 chapters. {without_a_cut}"
}

// In this window, the line only fits beside them until it tells of the cut.
test "the buttons stay under the pointer when the line above the chapters grows" {
  set_time_limit(120s)
  tab = begin_long_chapter()
  tab.resize(1150, 720)
  with_cut = tab.bounding_box(css(".segmented"))
  tab.click("Fewer")
  without = tab.bounding_box(css(".segmented"))
  expect without.x == with_cut.x and (without.y - with_cut.y).abs() < 5.0
}
