import test_tabs { css }
import ../reading { attribute, heap, open_on }
import ../rules/samples { seven_companions }
import ./heap_card { open_farm_and_flat }

with test_tabs

// The chart is 84 high for 900 tiles. Today the heaps have 35, 202, 405, 620, 760 and 550.
test "each line of the chart has its own heap's color, and reaches its size at today's mark" {
  tab = open_on("Homes")
  tab.hover(heap("Lisbon"))
  lines = List.filled_by(tab.count(css(".runner")), i => ".runner:nth-of-type({i + 1})")
  expect lines.map(it => attribute(tab, it, "stroke"))
    == ["#a39a89", "#4c7d3a", "#1f8a78", "#b2cc62", "#86c9a0", "#17a7ad"]
  for i, y in ["80.7", "65.1", "46.2", "26.1", "13.1", "32.7"] {
    expect attribute(tab, "{lines[i]} :first-child", "points").ends_with(" 246.5,{y}")
  }

  expect attribute(tab, ".race > text:last-of-type", "x") == "246.5"
}

// Lisbon ends with 900 tiles, and the others as they are today.
test "the chart numbers its lines' ends from the top, and its key says whose each is" {
  tab = open_on("Homes")
  tab.hover(heap("Lisbon"))
  expect tab.texts(css(".line-key div"))
    == ["1 Lisbon", "2 Leeds", "3 London", "4 Whitby", "5 Glasgow", "6 Nothing recorded"]
  expect tab.texts(css(".line-key .own")) == ["1 Lisbon"]
  for i, (color, y) in [
    ("#17a7ad", 0), ("#86c9a0", 13), ("#b2cc62", 26), ("#1f8a78", 46), ("#4c7d3a", 65),
    ("#a39a89", 81),
  ] {
    tag = ".tag:nth-of-type({i + 7})"
    expect tab.texts(css(tag)) == ["{i + 1}"] and attribute(tab, "{tag} text", "y") == "{y}"
    expect attribute(tab, "{tag} path", "d") == "M282 {y}L293 {y}"
    expect attribute(tab, "{tag} path", "stroke") == color
    expect attribute(tab, ".line-key div:nth-child({i + 1}) .sample", "style")
      .contains(reading.as_rgb(color))
  }
}

test "on every striped heap's card, each line has a color and a number of its own, and all fits a phone" {
  set_time_limit(120s)
  tab = open_on("Companions", life: seven_companions(), window: (360, 740))
  for i in 0..9 {
    tab.focus(css("#heap-{i}"))
    count = tab.count(css(".runner"))
    strokes =
      List.filled_by(count, line => attribute(tab, ".runner:nth-of-type({line + 1})", "stroke"))
    expect count > 1 and Set.of(strokes).size == count
    expect Set.of(tab.texts(css(".line-key .name"))).size == count
    expect tab.texts(css(".line-key .own .name")) == tab.texts(css(".heap-card h3"))
    card = tab.bounding_box(css(".heap-card"))
    expect card.y >= 0.0 and card.y + card.height <= 740.0
  }
}

// They've lived 4,160 weeks, and 5,218 begin before their hundredth birthday. The chart is 280
// wide.
test "a chart stops where the forecasts do" {
  set_time_limit(120s)
  tab = open_farm_and_flat(1947, 1997)
  expect attribute(tab, ".race > text:last-of-type", "x") == "223.2"
  expect attribute(tab, ".race .own .forecast", "points").ends_with(" 279.1,0.5 280.0,0.0")
}
