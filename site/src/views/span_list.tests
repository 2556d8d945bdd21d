import test_tabs { css, open_tab }
import ../reading { add_span, begin, tiles }

with test_tabs

test "pointing at a span lights just its weeks" {
  set_time_limit(120s)
  tab = open_tab("/")
  tab.hover(css(".span .name", text: "London"))
  expect tiles(tab).count(tile => not tile.is_dimmed) == 620
  tab.hover(css("h1"))
  expect tiles(tab).all(tile => not tile.is_dimmed)
}

test "tabbing to a span lights just its weeks" {
  tab = begin("2026-01-01")
  add_span(tab, "home", "Leeds", "1 Jan 2026", "21 Jan 2026")
  tab.focus("Add a home")
  tab.press("tab")
  expect tiles(tab).count(tile => not tile.is_dimmed) == 3
  tab.press("tab")
  expect tiles(tab).all(tile => not tile.is_dimmed)
}

test "the keyboard lights what the pointer does, for every span of the example" {
  set_time_limit(120s)
  tab = open_tab("/")
  tab.focus(css(".chapter:last-of-type"))
  for theme in 1..=4 {
    section = ".spans section:nth-child({theme})"
    for row in 1..=tab.count(css("{section} li")) {
      tab.hover(css("{section} li:nth-child({row})"))
      dimmed = tab.count(css(".dimmed"))
      tab.hover(css("{section} h2"))
      tab.press("tab")
      expect dimmed > 0 and tab.count(css(".dimmed")) == dimmed
    }
  }
}
