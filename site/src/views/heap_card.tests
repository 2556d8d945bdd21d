import test_tabs { BrowserTab, css, open_blank_tab }
import ../reading { add_span, attribute, begin, choose, heap, open_on }
import ../rules/samples { born_in_2000, over_weeks, seven_companions }

with test_tabs

// Lisbon starts on August 20, 2016, and the heaps that it passes have 35, 202, 405, 620 and 760
// weeks.
test "hovering over a heap shows when it overtook the others, and when it will" {
  tab = open_on("Homes")
  expect tab.has_text(
    css(".caption"),
    "Lisbon is on course to overtake London on Jul 8, 2028, at age 50.",
  )
  tab.hover(heap("Lisbon"))
  expect tab.texts(css(".heap-card header")) == ["Lisbon 10.5 years"]
  expect tab.texts(css(".heap-card li")) == [
    "Overtook “Nothing recorded” Apr 22, 2017",
    "Overtook Glasgow Jul 4, 2020",
    "Overtook Whitby May 25, 2024",
    "Will overtake London Jul 8, 2028",
    "Will overtake Leeds Mar 15, 2031",
  ]
  expect tab.texts(css(".heap-card p")) == ["Dates to come assume that life goes on as entered."]

  // The chart reaches week 2,922, when Lisbon has 900 tiles. It has 550 today, in week 2,572.
  expect attribute(tab, ".race .own .forecast", "points").starts_with("246.5,32.7 ")
  last_ring = ["cx", "cy"].map(name => attribute(tab, ".race circle:last-child", name))
  expect last_ring == ["266.6", "13.1"]
  tab.hover(css("h1"))
  expect not tab.is_visible(css(".heap-card"))
}

test "a heap that never overtook says so, and says what overtook it" {
  tab = open_on("Homes")
  tab.hover(heap("Whitby"))
  expect tab.texts(css(".heap-card li"))
    == ["Overtaken by London Jan 10, 2009", "Overtaken by Lisbon May 25, 2024"]
  expect tab.texts(css(".heap-card p"))
    == ["And 1 more.", "It hasn’t overtaken another heap, and isn’t on course to."]
}

test "the keyboard opens a card, which counts the weeks that are shared with other heaps" {
  tab = open_on("Companions")
  tab.focus(css("#heap-3"))
  expect tab.is_visible("Tiago has 1,028 weeks across all the heaps.")
  if each(true, false) { tab.press("escape") } else { tab.focus("Save a picture") }
  expect not tab.is_visible(css(".heap-card"))
}

test "a tap opens a card, and a tap elsewhere closes it" {
  tab = open_blank_tab()
  tab.add_touch_screen()
  tab.visit("/")
  choose(tab, "Homes")
  tab.tap(heap("Leeds"))
  expect tab.texts(css(".heap-card h3")) == ["Leeds"]
  tab.tap(css("h1"))
  expect not tab.is_visible(css(".heap-card"))
}

// Art school starts in week 984, and West Cliff has 150 weeks.
test "what has happened and what's to come are told apart" {
  tab = open_on("Schools")
  expect tab.is_visible("Art school overtook West Cliff Infants on Aug 14, 1999, at age 21.")
  choose(tab, "Homes")
  tab.hover(heap("London"))
  expect tab.texts(css(".heap-card .to-come")) == ["Will be overtaken by Lisbon Jul 8, 2028"]
  expect tab.texts(css(".heap-card p")) == ["Dates to come assume that life goes on as entered."]
}

test "an open card goes if another tab takes its heap away" {
  tab = open_on("Homes")
  tab.hover(heap("Lisbon"))
  tab.store(:local, "life", `{"life": {"birth": "2027-02-01"}}`)
  expect tab.texts(css(".heap")) == ["Nothing recorded 5 weeks · 100%"]
  expect not tab.is_visible(css(".heap-card"))
}

test "the lines that give each name's total are the list's, with no gaps between them" {
  set_time_limit(120s)
  tab = open_on("Companions", life: seven_companions())
  tab.hover(heap("David + Amy + Tom"))
  expect tab.texts(css(".totals p")) == [
    "David has 1,783 weeks across all the heaps.",
    "Amy has 1,574 weeks across all the heaps.",
    "Tom has 1,418 weeks across all the heaps.",
  ]

  lines = tab.bounding_boxes(css(".totals p"))
  for i in 1..3 { expect lines[i].y - lines[i - 1].y <= 18.0 }
}

// Settled passed six short stays in the last ten weeks, and will pass the blank weeks in 2053.
test "a card doesn't say that what it leaves out is further off than what it lists" {
  stays = List.filled_by(6, i => over_weeks(:home, "Stay {i}", 10 * i, last: 11 * i))
  tab = open_on("Homes", life: born_in_2000(stays + [over_weeks(:home, "Settled", 1408)]))
  tab.hover(heap("Settled"))
  expect tab.texts(css(".heap-card time")).map(it => it[it.size - 4..].to_int() else 0)
    == [2027, 2027, 2027, 2027, 2053]
  expect tab.texts(css(".heap-card p"))[0] == "And 2 more."
}

pub fn open_farm_and_flat(born: Int, moved: Int) -> BrowserTab {
  tab = begin("{born}-06-14")
  add_span(tab, "home", "Farm", "14 Jun {born}", "Dec {moved - 1}")
  add_span(tab, "home", "Flat", "Jan {moved}", "")
  choose(tab, "Homes")
  tab.hover(heap("Flat"))
  tab
}

test "nothing is forecast for the age of 145" {
  set_time_limit(120s)
  tab = open_farm_and_flat(1947, 2020)
  expect tab.texts(css(".caption strong")) == ["Every week is in just one heap."]
  for name in ["Flat", "Farm"] {
    tab.hover(heap(name))
    expect tab.texts(css(".heap-card p"))
      == ["It hasn’t overtaken another heap, and isn’t on course to."]
    expect tab.count(css(".heap-card li, .race")) == 0
  }
}

test "a date is forecast if it's before the hundredth birthday, or within ten years" {
  set_time_limit(120s)
  (born, moved, date, age) =
    each((1947, 1997, "Jul 14, 2046", 99), (1927, 1980, "Jul 20, 2032", 105))
  tab = open_farm_and_flat(born, moved)
  expect tab.texts(css(".caption strong"))
    == ["Flat is on course to overtake Farm on {date}, at age {age}."]
  expect tab.texts(css(".heap-card li")) == ["Will overtake Farm {date}"]
}
