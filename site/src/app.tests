// The tests' clock starts on March 1, 2027, when Nora is 17,999 days old and in her 2,572nd week.
import test_tabs { css, open_tab }
import ./reading { tiles }

with test_tabs

test "the first visit shows a tile for each of the example's weeks, striped by its spans" {
  tab = open_tab("/")
  expect tab.has_text(css(".masthead"), "Nora has lived 2,572 weeks")
  drawn = tiles(tab)
  expect drawn.size == 2572
  expect drawn[0].colors == ["#1f8a78"]
  expect drawn[2571].colors == ["#17a7ad", "#5a4aa8", "#de4f43", "#f6a9b4"]
}
