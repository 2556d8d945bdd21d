import test_tabs { css, open_tab }
import ../reading { attribute, choose, open_life }
import ../rules/life { Life }
import ../rules/samples { day, span }

with test_tabs

// This person is 32,841 days old, and in their 4,692nd week.
test "ninety years of tiles are all drawn on the stage, each in a place of its own" {
  set_time_limit(120s)
  var long = Life(day("1937-04-01"))
  long.put(span(:home, "Whitby", "1937-04-01", end: "1960-01-31"))
  long.put(span(:home, "Leeds", "1960-01-01"))
  tab = open_life(long)
  tab.resize(each(320, 1280), 740)
  for name in ["Chapters", "Homes", "Weeks"] {
    choose(tab, name)
    (drawn, box) = (reading.tiles(tab), tab.bounding_box(css("#stage > svg")))
    expect drawn.size == 4692 and Set.of(drawn.map(it => (it.x, it.y))).size == 4692
    expect drawn.all(it => it.x >= 0 and F64(it.x + it.size) <= box.width)
    expect drawn.all(it => it.y >= 0 and F64(it.y + it.size) <= box.height)
    expect attribute(tab, "#stage > svg", "aria-label") == "4,692 tiles, one for each week lived"
  }
}

test "the dots for the weeks ahead are where the middles of their tiles will be" {
  tab = open_tab("/")
  today = reading.tiles(tab)[2571]
  expect today.size == 10 and attribute(tab, ".ahead", "transform") == "translate(5 5)"
  expect attribute(tab, ".ahead", "d").starts_with("M{today.x + 12} {today.y}h0")
}
