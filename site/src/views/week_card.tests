import test_tabs { css, open_tab }
import ../reading { begin, choose, tiles }

with test_tabs

test "pointing at a tile gives its dates, and what was going on" {
  set_time_limit(120s)
  tab = open_tab("/")
  choose(tab, each("Weeks", "Chapters"))
  tile = tiles(tab)[2022]
  tab.point_at(css(".picker"), F64(tile.x + 3), F64(tile.y + 3))
  expect tab.texts(css(".week-card"))
    == ["Week 2,023 · age 38 Aug 20, 2016 – Aug 26, 2016 Lisbon Tiago Inês"]
  tab.point_at(css(".picker"), 5.0, F64(tile.y + 3))
  expect not tab.is_visible(css(".week-card"))
}

test "a tap picks a week, and a tap elsewhere lets it go" {
  tab = open_tab("/")
  tab.finger_down(css(".picker"), 30.0, 4.0)
  tab.finger_up()
  expect tab.texts(css(".week-card h3")) == ["Week 1 · born"]
  tab.tap(css("h1"))
  expect not tab.is_visible(css(".week-card"))
}

test "the arrow keys go through the weeks, and stop at birth and at today" {
  tab = begin("2026-03-01")
  tab.focus(css(".picker"))
  for key in ["right", "right"] { tab.press(key) }
  expect tab.texts(css(".week-card h3")) == ["Week 53 · turning 1"]
  for key in ["left", "up"] { tab.press(key) }
  expect tab.texts(css(".week-card"))
    == ["Week 1 · born Mar 1, 2026 – Mar 7, 2026 Nothing recorded"]
}
