import test_tabs { BrowserTab, css, open_tab, role, wait }
import ../reading { begin, open_on, tiles }

with test_tabs

test "pointing at a tile gives its dates, and what was going on" {
  set_time_limit(120s)
  tab = open_on(each("Weeks", "Chapters"))
  tile = tiles(tab)[2022]
  tab.point_at(css(".picker"), F64(tile.x + 3), F64(tile.y + 3))
  expect tab.texts(css(".week-card"))
    == ["Week 2,023 · age 38 Aug 20, 2016 – Aug 26, 2016 Lisbon Tiago Inês"]
  (ring, stage) = (tab.bounding_box(css("#picked-week")), tab.bounding_box(css("#stage")))
  expect ((ring.x - stage.x).round(), (ring.y - stage.y).round()) == (F64(tile.x), F64(tile.y))
  tab.point_at(css(".picker"), 5.0, F64(tile.y + 3))
  expect not tab.is_visible(css(".week-card"))
}

test "a tap picks a week, and a tap elsewhere lets it go" {
  tab = open_tab("/")
  tab.finger_down(css(".picker"), 30.0, 4.0)
  tab.finger_up()
  expect tab.texts(css(".week-card h3")) == ["Week 1 · born"]
  tab.tap(css("h1"))
  expect not tab.is_visible(css(".week-card"))
}

test "the arrow keys go through the weeks, and stop at birth and at today" {
  tab = begin("2026-03-01")
  tab.focus(css(".picker"))
  for key in ["right", "right"] { tab.press(key) }
  expect tab.texts(css(".week-card h3")) == ["Week 53 · turning 1"]
  for key in ["left", "up"] { tab.press(key) }
  expect tab.texts(css(".week-card"))
    == ["Week 1 · born Mar 1, 2026 – Mar 7, 2026 Nothing recorded"]
}

test "an arrow moves a week to the side, or 52 weeks up or down" {
  tab = open_tab("/")
  tab.focus(css(".picker"))
  for (key, week) in [
    ("left", 2572), ("up", 2520), ("up", 2468), ("left", 2467), ("down", 2519), ("right", 2520),
  ] {
    tab.press(key)
    expect tab.texts(css(".week-card h3"))[0].starts_with("Week {week.with_commas()} ")
  }
}

test "no week is picked while the tiles are in the air" {
  tab = begin("2026-03-01")
  tab.set_frame_rate(2)
  tab.click(role(:tab, "Chapters"))
  tab.point_at(css(".picker"), 30.0, 4.0)
  expect not tab.is_visible(css(".week-card"))
  wait(4s)
  tab.point_at(css(".picker"), 31.0, 4.0)
  expect tab.is_visible(css(".week-card"))
}

fn is_in_sight(tab: BrowserTab, selector: Str, window_height: F64) -> Bool {
  box = tab.bounding_box(css(selector))
  box.y >= 0.0 and box.y + box.height <= window_height
}

test "the first arrow brings today's tile into sight" {
  set_time_limit(120s)
  tab = open_on("Chapters", window: (1280, 700))
  tab.focus(css(".picker"))
  tab.press("left")
  expect is_in_sight(tab, "#picked-week", 700.0)
}

test "the picked tile and its card stay in sight, from today to birth and back" {
  set_time_limit(120s)
  tab = open_on(each("Weeks", "Chapters"), window: (1280, 400))
  tab.focus(css(".picker"))
  for key in List.filled(51, "up") + List.filled(50, "down") {
    tab.press(key)
    expect is_in_sight(tab, "#picked-week", 400.0) and is_in_sight(tab, ".week-card", 400.0)
  }
}
