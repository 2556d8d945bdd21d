import test_tabs { BrowserTab, css, open_blank_tab, wait }
import ../reading {
  add_span, begin, choose, headline, heap_sizes, name_totals, open_on, press_name, pressed_names,
  story,
}
import ../rules/life { Life }
import ../rules/samples { born_in_1967, day, eight_homes, seven_companions, span }

with test_tabs

test "the names are listed with their totals, and only above heaps" {
  set_time_limit(120s)
  tab = open_on("Companions", life: seven_companions())
  expect name_totals(tab)
    == ["Mum 2,534", "Dad 1,960", "David 1,783", "Amy 1,574", "Tom 1,418", "Rex 679", "Pete 261"]
  expect pressed_names(tab) == []
  for other in ["Homes", "Weeks", "Chapters"] {
    choose(tab, other)
    expect tab.count(css(".names")) == 0
  }
}

test "a followed name has a heap, a headline, and a card of its race with the other names" {
  set_time_limit(120s)
  tab = open_on("Companions", life: seven_companions(), following: "David")
  expect pressed_names(tab) == ["David"]
  expect tab.texts(css(".heap")) == ["David 1,783 weeks · 57%", "Other weeks 1,333 weeks · 43%"]
  expect headline(tab) == "David passed half of your life on Jul 18, 2018, at age 51."
  expect story(tab, "David") == [
    "Overtook Pete Dec 31, 1997",
    "Will overtake Dad Jul 24, 2030",
    "Will overtake Mum Jul 24, 2041",
  ]
  expect tab.texts(css(".heap-card p")) == ["Dates to come assume that life goes on as entered."]
  expect story(tab, "Other weeks") == ["Overtaken by David Jul 18, 2018"]
}

// The two labels are level, and the whole of each heap and label is in the window.
fn expect_both_show(tab: BrowserTab, width: Int) {
  [own, other] = tab.bounding_boxes(css(".heap")) else panic("there aren't two heaps")
  expect own.x + own.width <= other.x and other.x + other.width <= F64(width)
  expect own.y + own.height == other.y + other.height
  expect [own, other].all(it => it.y >= 0.0 and it.y + it.height <= 720.0)
  expect tab.bounding_box(css("h1")).y >= 0.0
}

test "in a window of 1,280 by 720, a followed name and the other weeks show side by side" {
  set_time_limit(120s)
  tab = open_on("Companions", life: born_in_1967(:companion, [("David", "1993", "")]))
  tab.resize(1280, 720)
  press_name(tab, "David")
  expect heap_sizes(tab) == ["David 1,783", "Other weeks 1,333"]
  expect reading.tiles_by_heap(tab).map(it => it.size) == [1783, 1333]
  expect_both_show(tab, 1280)
}

test "the halves of a life of 100 years show side by side, in a window of 1,280 or 1,920" {
  set_time_limit(120s)
  var long = Life(day("1927-03-01"))
  long.put(span(:companion, "David", "1977-03-01"))
  (tab, width) = (open_on("Companions", life: long), each(1280, 1920))
  tab.resize(width, 720)
  press_name(tab, "David")
  expect heap_sizes(tab) == ["David 2,609", "Other weeks 2,609"]
  expect_both_show(tab, width)
}

test "another name is followed at once, and the same one again brings back all the heaps" {
  set_time_limit(120s)
  tab = open_on("Companions", life: seven_companions())
  all = heap_sizes(tab)
  press_name(tab, "Mum")
  expect heap_sizes(tab) == ["Mum 2,534", "Other weeks 582"]
  expect headline(tab) == "Mum will fall below half of your life on Jul 30, 2064, at age 97."
  expect story(tab, "Mum") == ["Will be overtaken by David Jul 24, 2041"]
  expect tab.texts(css(".heap-card p"))[..2]
    == ["And 2 more.", "It hasn’t overtaken another name, and isn’t on course to."]
  press_name(tab, "Tom")
  expect headline(tab) == "Tom will pass half of your life on Jul 14, 2032, at age 65."
  press_name(tab, "Rex")
  expect headline(tab) == "Rex has 679 of your 3,116 weeks." and pressed_names(tab) == ["Rex"]
  press_name(tab, "Rex")
  expect heap_sizes(tab) == all and all.size == 9 and pressed_names(tab) == []
}

test "a name's overlapping spans count once, and a name that's still to come isn't listed" {
  tab = open_on("Jobs", life: born_in_1967(:job, [
    ("Bank", "1 Jan 1990", "31 Dec 1999"),
    ("bank", "1 Jan 1995", "31 Dec 2004"),
    ("Choir", "1 Jan 2000", ""),
    ("Museum", "2030", ""),
  ]))

  expect name_totals(tab) == ["Choir 1,418", "Bank 784"]
  expect headline(tab) == "Choir overtook Bank on Jan 7, 2015, at age 47."
  press_name(tab, "Bank")
  expect heap_sizes(tab) == ["Bank 784", "Other weeks 2,332"]
}

test "names that stay level for ten weeks have just one overtaking" {
  tab = open_on("Companions", life: born_in_1967(:companion, [
    ("Ann", "14 Jun 1967", "22 Aug 1967"),
    ("Bob", "23 Aug 1967", ""),
    ("Ann", "1 Nov 1967", "9 Jan 1968"),
  ]))

  expect headline(tab) == "Bob overtook Ann on Jan 10, 1968, at age 0."
  press_name(tab, "Bob")
  expect headline(tab) == "Bob passed half of your life on Nov 1, 1967, at age 0."
  expect story(tab, "Bob") == ["Overtook Ann Jan 10, 1968"]
}

test "a name that has every week is one heap" {
  tab = open_on("Homes", life: born_in_1967(:home, [("Hull", "1967", "")]))
  expect headline(tab) == "Every week is in just one heap."
  press_name(tab, "Hull")
  expect tab.texts(css(".heap")) == ["Hull 3,116 weeks · 100%"]
  expect headline(tab) == "Hull has 3,116 of your 3,116 weeks."
}

test "eight homes have eight colors, and one can pass half of the life and fall below it" {
  set_time_limit(120s)
  tab = open_on("Homes", life: eight_homes())
  expect name_totals(tab)[..4] == ["Reading 679", "Derby 521", "Oxford 521", "Lewes 427"]
  swatches = List.filled_by(8, i => ".names button:nth-child({i + 1}) .swatch")
  expect Set.of(swatches.map(it => reading.attribute(tab, it, "style"))).size == 8
  press_name(tab, "Lewes")
  for rival in ["Derby", "Oxford"] {
    expect story(tab, "Lewes").has("Will overtake {rival} Dec 20, 2028")
  }

  press_name(tab, "Derby")
  expect headline(tab) == "Derby fell below half of your life on Jun 3, 1987, at age 19."
  expect story(tab, "Other weeks")
    == ["Overtaken by Derby Jul 21, 1982", "Overtook Derby Jun 3, 1987"]
}

// Tiago starts in week 1,544, so he's ahead of the other weeks in week 3,088.
test "the example speaks of Nora's life" {
  set_time_limit(120s)
  tab = open_on("Companions")
  press_name(tab, "Tiago")
  expect headline(tab) == "Tiago will pass half of Nora’s life on Jan 24, 2037, at age 59."
  press_name(tab, "Callum")
  expect headline(tab) == "Callum has 295 of Nora’s 2,572 weeks."
}

test "the keyboard follows a name, and stays on it" {
  set_time_limit(120s)
  tab = open_on("Homes")
  tab.focus(css(".names button:first-child"))
  for key in ["tab", "enter"] { tab.press(key) }
  expect heap_sizes(tab) == ["London 620", "Other weeks 1,952"]
  expect tab.is_focused(css(".names [aria-pressed=true]"))
  tab.press("space")
  expect heap_sizes(tab).size == 6
}

test "on a phone the names wrap, and a tap follows one and closes an open card" {
  set_time_limit(120s)
  tab = open_blank_tab()
  tab.add_touch_screen()
  tab.resize(320, 740)
  tab.visit("/")
  choose(tab, "Schools")
  boxes = tab.bounding_boxes(css(".names button"))
  expect boxes[3].y > boxes[0].y and boxes.all(it => it.x + it.width <= 320.0 and it.height >= 24.0)
  tab.tap(css("#heap-1"))
  expect tab.is_visible(css(".heap-card"))
  tab.tap(css(".names .name", text: "Art school"))
  wait(4s)
  expect heap_sizes(tab) == ["Art school 194", "Other weeks 2,378"]
  expect not tab.is_visible(css(".heap-card"))
  tab.tap(css("#heap-0"))
  expect tab.texts(css(".heap-card h3")) == ["Art school"]
}

test "a lone name's card speaks of other names, and the other weeks' card of other heaps" {
  set_time_limit(120s)
  tab = open_on("Jobs", life: born_in_1967(:job, [("Bank", "1991", "2009")]))
  expect heap_sizes(tab) == ["Nothing recorded 2,123", "Bank 993"]
  press_name(tab, "Bank")
  expect heap_sizes(tab) == ["Bank 993", "Other weeks 2,123"]
  expect headline(tab) == "Bank has 993 of your 3,116 weeks."
  for (label, rival) in [("Bank", "name"), ("Other weeks", "heap")] {
    expect story(tab, label) == []
    expect tab.texts(css(".heap-card p"))
      == ["It hasn’t overtaken another {rival}, and isn’t on course to."]
  }
}

test "tied names are listed by their numbers, but their shared heap has them as they were entered" {
  set_time_limit(120s)
  tab = begin("1967-06-14")
  for name in ["Flat 10", "Flat 2"] { add_span(tab, "home", name, "2000", "") }
  choose(tab, "Homes")
  expect name_totals(tab) == ["Flat 2 1,418", "Flat 10 1,418"]
  expect heap_sizes(tab) == ["Nothing recorded 1,698", "Flat 10 + Flat 2 1,418"]
}
