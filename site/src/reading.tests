// Helpers that use the page, and read its drawing back.
import json
import test_tabs { BrowserTab, css, open_tab, role, wait }
import ./drawing/pictures
import ./rules/life { Life }

pub data Tile { x: Int, y: Int, size: Int, colors: List<Text>, is_dimmed: Bool }

// Every tile that's drawn, with the colors of the stripes that show on it.
pub fn tiles(tab: BrowserTab) -> List<Tile> {
  var found = List<Tile>()
  for number in 1..=tab.count(css(".batch")) {
    batch = ".batch:nth-child({number})"
    lines = attribute(tab, "{batch} .blank", "d")
    is_dimmed = attribute(tab, batch, "class").contains("dimmed")
    var colors = List<Text>()
    for place in 2..tab.count(css("{batch} .stripe")) + 2 {
      stripe = "{batch} :nth-child({place})"
      expect attribute(tab, stripe, "d") == lines
      colors.push(attribute(tab, stripe, "stroke"))
    }

    for square in pictures.squares(lines) {
      found.push(Tile { x: square.x, y: square.y, size: square.size, colors, is_dimmed })
    }
  }

  found.sorted_by(tile => (tile.y, tile.x))
}

pub fn attribute(tab: BrowserTab, selector: Str, name: Str) -> Text {
  tab.attribute(css(selector), name) else panic("the attribute is missing")
}

// Chooses an arrangement, and waits for the tiles to land.
pub fn choose(tab: BrowserTab, arrangement: Str) {
  tab.set_frame_rate(2)
  tab.click(role(:tab, arrangement))
  wait(4s)
}

// Opens the page, and starts a life with no spans.
pub fn begin(birth: Str) -> BrowserTab {
  tab = open_tab("/")
  tab.type("Your birth date", birth)
  tab.click("Begin")
  tab
}

// Someone born in 1967 had a home and a job from 1991 to 2009, and has had another of each since.
pub fn begin_in_hackney() -> BrowserTab {
  tab = begin("1967-06-14")
  add_span(tab, "home", "Hackney", "1991", "2009")
  add_span(tab, "home", "Oxford", "2009", "")
  add_span(tab, "job", "Bank", "1991", "2009")
  add_span(tab, "job", "College", "2009", "")
  tab
}

// Shows that life's chapters, with two companions who came during the eighteen years in Hackney.
pub fn begin_long_chapter() -> BrowserTab {
  tab = begin_in_hackney()
  add_span(tab, "companion", "David", "1993", "")
  add_span(tab, "companion", "Tom", "2000", "")
  choose(tab, "Chapters")
  tab
}

pub fn open_life(saved: Life) -> BrowserTab {
  tab = open_tab("/")
  tab.store(:local, "life", "\{\"life\": {json.encode(saved)}}")
  tab
}

// Opens the page, with this life if one is given, and goes to one of its arrangements.
pub fn open_on(
  arrangement: Str,
  life: Life? = none,
  window: (Int, Int)? = none,
  following: Str? = none,
) -> BrowserTab {
  tab = if life is some(saved) { open_life(saved) } else { open_tab("/") }
  if window is some((width, height)) { tab.resize(width, height) }
  choose(tab, arrangement)
  if following is some(name) { press_name(tab, name) }
  tab
}

pub fn change_birth(tab: BrowserTab, birth: Str) {
  tab.click("Change birth date")
  tab.type("Your birth date", birth)
  tab.click("Save")
}

pub fn open_backup(tab: BrowserTab, contents: Str) {
  tab.add_file("backup.json", "application/json", contents.bytes)
  tab.type(css("input[type=file]"), "backup.json")
}

pub fn fill_in(tab: BrowserTab, name: Str, from: Str, until: Str) {
  tab.type("Name", name)
  tab.type("From", from)
  tab.type("Until", until)
}

pub fn add_span(tab: BrowserTab, noun: Str, name: Str, from: Str, until: Str) {
  tab.click("Add a {noun}")
  fill_in(tab, name, from, until)
  tab.click("Save")
}

pub fn open_span(tab: BrowserTab, name: Str) { tab.click(css(".span .name", text: name)) }

pub fn change_name(tab: BrowserTab, name: Str, new_name: Str) {
  open_span(tab, name)
  tab.type("Name", new_name)
  tab.click("Save")
}

pub fn change_from(tab: BrowserTab, name: Str, from: Str) {
  open_span(tab, name)
  tab.type("From", from)
  tab.click("Save")
}

pub fn change_until(tab: BrowserTab, name: Str, until: Str) {
  open_span(tab, name)
  tab.type("Until", until)
  tab.click("Save")
}

pub fn remove_span(tab: BrowserTab, name: Str) {
  open_span(tab, name)
  tab.click("Remove")
}

// Each heap's label, as far as its number of weeks.
pub fn heap_sizes(tab: BrowserTab) -> List<Text> { tab.texts(css(".heap")).map(before_last_week) }

fn before_last_week(text: Text) -> Text {
  parts = text.split_text(" week").list()
  parts[..parts.size - 1].join(" week")
}

pub fn chapter_titles(tab: BrowserTab) -> List<Text> { tab.texts(css(".chapter strong")) }

// Each chapter's number of weeks, as its heading gives it.
pub fn chapter_lengths(tab: BrowserTab) -> List<Text> {
  tab.texts(css(".chapter .dates")).map(it => "{before_last_week(it).split_text(" · ").list()[2]}")
}

pub fn retitle(tab: BrowserTab, title: Str, typed: Str) {
  tab.click(css(".chapter strong", text: title))
  tab.type("What do you call it?", typed)
  tab.click("Save")
}

pub fn spare_titles(tab: BrowserTab) -> List<Text> { tab.texts(css(".spare-titles .title")) }

// What the caption says of the chapters, after their number.
pub const without_a_cut = "A chapter begins where several things changed within four months."
pub const with_a_cut = "{without_a_cut} A very long one is cut in two."

pub fn caption(tab: BrowserTab) -> Text { tab.texts(css(".caption p"))[0] }

pub fn headline(tab: BrowserTab) -> Text { tab.texts(css(".caption strong")).join(" ") }

// Each listed name, as far as its number of weeks.
pub fn name_totals(tab: BrowserTab) -> List<Text> {
  tab.texts(css(".names button")).map(before_last_week)
}

pub fn pressed_names(tab: BrowserTab) -> List<Text> {
  tab.texts(css(".names [aria-pressed=true] .name"))
}

// Presses a listed name, and waits for the tiles to land.
pub fn press_name(tab: BrowserTab, name: Str) {
  tab.click(css(".names .name", text: name))
  wait(4s)
}

pub fn heap(label: Str) -> Text { css(".heap strong", text: label) }

// The overtakings on a heap's card.
pub fn story(tab: BrowserTab, label: Str) -> List<Text> {
  tab.hover(heap(label))
  tab.texts(css(".heap-card li"))
}

// The tiles that stand over each heap's label.
pub fn tiles_by_heap(tab: BrowserTab) -> List<List<Tile>> {
  (drawn, stage) = (tiles(tab), tab.bounding_box(css("#stage")))
  tab.bounding_boxes(css(".heap")).map(box => {
    drawn.filter(tile => {
      0.0 <= stage.x + F64(tile.x + 1) - box.x < box.width
        and 0.0 <= stage.y + F64(tile.y + 1) - box.y < box.height
    })
  })
}

pub fn as_rgb(hex: Str) -> Text {
  parts = [1, 3, 5].filter_map(at => hex[at..at + 2].parse_digits(16))
  "rgb({parts[0]}, {parts[1]}, {parts[2]})"
}
