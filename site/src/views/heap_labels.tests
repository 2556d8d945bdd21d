import test_tabs { css, open_tab }
import ../reading { choose, open_on, tiles }
import ../rules/life { Theme }

with test_tabs

// Nora moves in weeks 405, 983, 1220, 1840 and 2022, and has no home after week 1184 until 1220.
test "the heaps are labeled with their weeks, and a home that's returned to is one heap" {
  tab = open_on("Homes")
  expect tab.texts(css(".heap")) == [
    "Whitby 405 weeks · 16%",
    "Leeds 760 weeks · 30%",
    "Glasgow 202 weeks · 8%",
    "Nothing recorded 35 weeks · 1%",
    "London 620 weeks · 24%",
    "Lisbon 550 weeks · 21%",
  ]
  expect tab.texts(css(".unrecorded strong")) == ["Nothing recorded"]
}

test "each heap has as many tiles as its label says, with a stripe for each of its names" {
  set_time_limit(120s)
  tab = open_tab("/")
  for theme in Theme.all {
    choose(tab, theme.heading)
    (drawn, names, sizes) =
      (tiles(tab), tab.texts(css(".heap strong")), tab.texts(css(".heap small")))
    expect drawn.size == 2572 and Set.of(drawn.map(it => (it.x, it.y))).size == 2572
    for i, inside in reading.tiles_by_heap(tab) {
      stripes = if names[i] == "Nothing recorded" { 0 } else { names[i].split('+').list().size }
      expect sizes[i].starts_with("{inside.size.with_commas()} week")
      expect inside.all(tile => tile.colors.size == stripes and tile.colors == inside[0].colors)
    }
  }
}
