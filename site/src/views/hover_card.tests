// Whether a card can be read to its last line, in a real browser's layout.
import random
import test_tabs { BoundingBox, BrowserTab, css, wait }
import ../drawing/pictures { is_within }
import ../reading { choose, open_on }
import ../rules/life { Life }
import ../rules/samples { born_in_1967 }

with test_tabs

type Way = mouse | keyboard | finger

const warning = "Dates to come assume that life goes on as entered."
const lines = ".hover-card :is(h3, p, li, .line-key div)"

// The part of the window in which the card's text shows.
fn opening(tab: BrowserTab, width: Int, height: Int) -> BoundingBox {
  card = tab.bounding_box(css(".hover-card"))
  footer = css(".hover-card footer")
  end = if tab.is_visible(footer) { tab.bounding_box(footer).y } else { card.y + card.height }
  (x, y) = (max(card.x, 0.0), max(card.y, 0.0))
  (right, bottom) = (min(card.x + card.width, F64(width)), min(end, F64(height)))
  BoundingBox { x, y, width: right - x, height: bottom - y }
}

fn open_card(tab: BrowserTab, heap: Str, way: Way) {
  match way {
    :mouse => tab.hover(css(heap))
    :keyboard => tab.focus(css(heap))
    :finger => tab.tap(css(heap))
  }

  wait(1s)
}

fn go_down(tab: BrowserTab, way: Way) {
  card = css(".hover-card")
  match way {
    :mouse => tab.scroll_by(card, 0.0, 120.0)
    :keyboard => for _ in 0..3 { tab.press("down") }
    :finger => {
      tab.finger_down(card, 60.0, 170.0)
      tab.finger_move(card, 60.0, 50.0)
      tab.finger_up()
    }
  }

  wait(1s)
}

// The open card's lines that never come wholly into sight, however often `step` is taken.
fn unreadable(tab: BrowserTab, width: Int, height: Int, step: fn()) -> List<Text> {
  texts = tab.texts(css(lines))
  var unread = List.filled_by(texts.size, i => i), before = List<BoundingBox>()
  while tab.texts(css(lines)) == texts {
    (boxes, in_sight) = (tab.bounding_boxes(css(lines)), opening(tab, width, height))
    unread.retain(i => not is_within(boxes[i], in_sight))
    if unread.is_empty() or boxes == before { break }
    before = boxes
    step()
  }

  unread.map(i => texts[i])
}

fn last_heap(tab: BrowserTab) -> Text { "#heap-{tab.count(css(".heap")) - 1}" }

const first_ten: List<(Text, Text, Text)> = [
  ("Mum", "1967", "2016"),
  ("Dad", "1967", "2004"),
  ("Sarah", "1970", ""),
  ("Priya", "1986", ""),
  ("David", "1993", ""),
  ("Tom", "2000", ""),
  ("Amy", "2002", ""),
  ("Biscuit", "2005", "2018"),
  ("Mittens", "2015", ""),
  ("Oliver", "2024", ""),
]

const four_more: List<(Text, Text, Text)> = [
  ("Grandma Rose", "1967", "1988"),
  ("Rex", "1975", "1987"),
  ("Jonathan", "1985", "1990"),
  ("Charlotte", "2010", ""),
]

fn ten_companions() -> Life { born_in_1967(:companion, first_ten) }
fn fourteen_companions() -> Life { born_in_1967(:companion, first_ten + four_more) }

fn twenty_companions() -> Life {
  born_in_1967(:companion, List.filled_by(20, i => ("Name {i}", "2000", "")))
}

test "with ten companions, the last heap's card can be read to its warning" {
  set_time_limit(120s)
  (way, width, height) = each((Way.keyboard, 1280, 720), (:mouse, 1280, 720), (:finger, 390, 660))
  tab = open_on("Companions", life: ten_companions(), window: (width, height))
  expect reading.heap_sizes(tab).last()?.ends_with(" 166") == true
  open_card(tab, last_heap(tab), way)
  expect tab.count(css(".heap-card li")) == 7
  expect tab.texts(css(".to-come time")) == ["Dec 20, 2028", "Dec 25, 2030", "Dec 25, 2030"]
  expect tab.texts(css(".heap-card > p")) == ["And 3 more.", warning]
  expect unreadable(tab, width, height, () => go_down(tab, way)) == []
}

test "with fourteen companions, the last heap's card can be read even in the smallest window" {
  set_time_limit(120s)
  (way, (width, height)) = (each(Way.keyboard, :mouse, :finger), each((1280, 720), (320, 360)))
  tab = open_on("Companions", life: fourteen_companions(), window: (width, height))
  open_card(tab, last_heap(tab), way)
  expect tab.texts(css(".to-come time")) == ["Dec 20, 2028", "Dec 27, 2028", "Dec 27, 2028"]
  expect tab.texts(css(".heap-card > p")) == ["And 9 more.", warning]
  expect unreadable(tab, width, height, () => go_down(tab, way)) == []
}

test "London's card can be read on a phone that's held sideways" {
  set_time_limit(120s)
  (tab, way) = (open_on("Homes", window: (740, 360)), each(Way.keyboard, :mouse, :finger))
  open_card(tab, "#heap-4", way)
  expect tab.texts(css(lines)).reversed()[..2]
    == [warning, "Will be overtaken by Lisbon Jul 8, 2028"]
  expect unreadable(tab, 740, 360, () => go_down(tab, way)) == []
}

// Up to 20 companions, most of whom are still there, in a window that's at least 320 by 360.
fn open_any_family(edit rng: random.Rng) -> (BrowserTab, Int, Int) {
  var typed = List<(Text, Text, Text)>()
  for i in 0..8 + rng.below(13) {
    from = 1967 + rng.below(59)
    until = if rng.chance(0.8) { "" } else { "{from + rng.below(30)}" }
    typed.push(("Name {i}", "{from}", until))
  }

  (width, height) = (320 + rng.below(32) * rng.below(32), 360 + rng.below(16) * rng.below(16))
  family = born_in_1967(:companion, typed)
  (open_on("Companions", life: family, window: (width, height)), width, height)
}

test "any heap's card or name's can be read to its last line, in any window" {
  set_time_limit(120s)
  way = each(Way.keyboard, :mouse, :finger)
  var rng = random.new(each(0..4) * 3 + Int(way))
  (tab, width, height) = open_any_family(edit rng)
  if rng.chance(0.3) { reading.press_name(tab, "Name 0") }
  open_card(tab, "#heap-{rng.below(tab.count(css(".heap")))}", way)
  expect unreadable(tab, width, height, () => go_down(tab, way)) == []
}

fn open_this_weeks_card(tab: BrowserTab, way: Way) {
  (picker, tile) = (css(".picker"), reading.tiles(tab)[3115])
  (x, y) = (F64(tile.x + 1), F64(tile.y + 1))

  // This scrolls the page to the tile.
  for key in ["left", "escape"] { tab.press_in(picker, key) }
  match way {
    :mouse => tab.point_at(picker, x, y)
    :keyboard => tab.press_in(picker, "left")
    :finger => {
      tab.finger_down(picker, x, y)
      tab.finger_up()
    }
  }

  wait(1s)
}

fn unreadable_of_this_week(tab: BrowserTab, width: Int, height: Int, way: Way) -> List<Text> {
  open_this_weeks_card(tab, way)
  unreadable(tab, width, height, () => match way {
    :mouse => tab.scroll_by(css(".picker"), 0.0, 120.0)
    :keyboard => tab.press("pagedown")
    :finger => go_down(tab, way)
  })
}

test "this week's card can be read to its last line, in any window" {
  set_time_limit(120s)
  way = each(Way.keyboard, :mouse, :finger)
  var rng = random.new(each(0..4) * 3 + Int(way))
  (tab, width, height) = open_any_family(edit rng)
  choose(tab, if rng.chance(0.5) { "Weeks" } else { "Chapters" })
  expect unreadable_of_this_week(tab, width, height, way) == []
}

test "a week of twenty companions can be read in the smallest window" {
  set_time_limit(120s)
  tab = open_on("Weeks", life: twenty_companions(), window: (320, 360))
  expect unreadable_of_this_week(tab, 320, 360, each(Way.keyboard, :mouse, :finger)) == []
  expect tab.count(css(".week-card li")) == 20 and tab.is_visible(css(".hover-card footer"))
}

test "a week's tall card only has Close once its tile has been tapped" {
  set_time_limit(120s)
  tab = open_on("Weeks", life: twenty_companions(), window: (320, 360))
  buttons = css(".hover-card footer button")
  open_this_weeks_card(tab, :keyboard)
  expect tab.texts(buttons) == ["Scroll, or Page Down"]
  open_this_weeks_card(tab, :finger)
  expect tab.texts(buttons) == ["More below", "Close"]
  tab.tap("Close")
  expect not tab.is_visible(css(".hover-card"))
}

test "a tall card says that there's more until its end shows, and has a button to close it" {
  set_time_limit(120s)
  tab = open_on("Companions", life: ten_companions(), window: (320, 360))
  open_card(tab, last_heap(tab), :finger)
  last_line = css(".heap-card p", text: warning)
  while not is_within(tab.bounding_box(last_line), opening(tab, 320, 360)) {
    tab.tap("More below")
    wait(1s)
  }

  expect not tab.is_visible("More below")
  tab.tap("Close")
  expect not tab.is_visible(css(".hover-card"))
}

test "the wheel scrolls a tall card from its heap, and only moves the page after a pause" {
  set_time_limit(120s)
  tab = open_on("Companions", life: ten_companions(), window: (1280, 440))
  open_card(tab, "#heap-2", :mouse)
  heap = css("#heap-2")
  top = tab.bounding_box(heap).y
  expect tab.is_visible("More below")
  for _ in 0..5 { tab.scroll_by(heap, 0.0, 100.0) }
  wait(1s)
  expect not tab.is_visible("More below") and tab.bounding_box(heap).y == top
  tab.scroll_by(heap, 0.0, 20.0)
  wait(1s)
  expect tab.bounding_box(heap).y == top - 20.0
}

test "the keys go to either end of a tall card, and Tab goes on to the next heap" {
  set_time_limit(120s)
  tab = open_on("Companions", life: ten_companions(), window: (1280, 400))
  open_card(tab, "#heap-8", :keyboard)
  title = css(".heap-card h3")
  top = tab.bounding_box(title).y
  for (down, up) in [("end", "home"), ("pagedown", "pageup"), ("down", "up")] {
    tab.press(down)
    expect tab.bounding_box(title).y < top
    tab.press(up)
    expect tab.bounding_box(title).y == top
  }

  tab.click("More below")
  tab.press("tab")
  expect tab.is_focused(css("#heap-9")) and tab.texts(title) == tab.texts(css("#heap-9 strong"))
}

test "a card that fits has no buttons, and the pointer passes through it" {
  tab = open_on("Homes")
  open_card(tab, "#heap-0", :mouse)
  expect tab.count(css(".hover-card button")) == 0
  (card, next) = (tab.bounding_box(css(".hover-card")), tab.bounding_box(css("#heap-1")))
  tab.point_at(css("#heap-1"), card.x + 50.0 - next.x, card.y + card.height / 2.0 - next.y)
  expect tab.texts(css(".heap-card h3")) == ["Leeds"]
}
