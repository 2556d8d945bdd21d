import test_tabs { BrowserTab, css, open_tab, role, wait }
import ./reading {
  add_span, change_birth, change_from, change_name, choose, headline, heap_sizes, name_totals,
  open_on, pressed_names, remove_span, tiles,
}
import ./rules/samples { born_in_1967, seven_companions }

with test_tabs

test "every tile is there in mid-air, and an interrupted pour still ends in the right place" {
  set_time_limit(120s)
  tab = open_tab("/")
  tab.set_frame_rate(5)
  grid = tiles(tab)
  tab.click(role(:tab, "Jobs"))
  wait(1s)
  flying = tiles(tab)
  expect flying.size == 2572 and flying != grid
  wait(400ms)
  expect tiles(tab) != flying
  choose(tab, "Weeks")
  expect tiles(tab) == grid
}

test "someone who asks for less motion gets the heaps at once" {
  set_time_limit(120s)
  tab = open_tab("/")
  tab.set_reduced_motion(true)
  grid = tiles(tab)
  tab.click(role(:tab, "Jobs"))
  at_once = tiles(tab)
  wait(3s)
  expect at_once != grid and tiles(tab) == at_once
}

fn shows_all_the_heaps(tab: BrowserTab) -> Bool {
  pressed_names(tab) == [] and heap_sizes(tab)[0].starts_with("Mum + Dad")
}

test "pressing a name pours every tile, to its heaps, to another's and back" {
  set_time_limit(120s)
  tab = open_on("Companions", life: seven_companions())
  all = tiles(tab)
  for name in ["David", "Rex", "Rex"] {
    before = tiles(tab)
    tab.click(css(".names .name", text: name))
    wait(1s)
    flying = tiles(tab)
    wait(3s)
    expect flying.size == 3116 and flying != before and flying != tiles(tab)
  }

  expect tiles(tab) == all
}

test "a followed name's heap is all in its color, and a span is lit in both heaps" {
  set_time_limit(120s)
  tab = open_on("Companions", life: seven_companions(), following: "David")
  tab.hover(css(".span .name", text: "Dad"))
  drawn = tiles(tab)
  expect drawn.size == 3116 and Set.of(drawn.map(it => (it.x, it.y))).size == 3116
  [his, others] = reading.tiles_by_heap(tab) else panic("there aren't two heaps")
  expect his.size == 1783 and his.all(it => it.colors == ["#f6a9b4"])
  expect others.size == 1333 and others.all(it => it.colors == [])
  expect reading.attribute(tab, ".names [aria-pressed=true] .swatch", "style")
    .contains("246, 169, 180")
  expect (drawn.count(it => not it.is_dimmed), his.count(it => not it.is_dimmed)) == (1960, 627)
}

test "following keeps up with edits in this tab or another, and ends for good if the name goes" {
  set_time_limit(120s)
  tab = open_on("Companions", life: seven_companions(), following: "David")
  editor = if each(true, false) { tab } else { open_tab("/") }
  change_from(editor, "David", "1997")
  expect heap_sizes(tab) == ["David 1,574", "Other weeks 1,542"]
  expect name_totals(tab)[2..4] == ["Amy 1,574", "David 1,574"] and pressed_names(tab) == ["David"]
  remove_span(editor, "David")
  expect shows_all_the_heaps(tab)
  editor.click("Undo")
  expect shows_all_the_heaps(tab) and name_totals(tab).has("David 1,574")
}

test "following ends even if this tab is hidden while the name goes and comes back" {
  set_time_limit(120s)
  (tab, editor) =
    (open_on("Companions", life: seven_companions(), following: "David"), open_tab("/"))
  tab.hide()
  for from in ["2030", "1993"] { change_from(editor, "David", from) }
  tab.show()
  expect shows_all_the_heaps(tab) and name_totals(tab).has("David 1,783")
}

// Week 0 now begins on January 1, 1992, and his first is week 52 of 1,835.
test "the same name is followed after an earlier one is added, a respelling or a new birth date" {
  set_time_limit(120s)
  tab = open_on("Companions", life: seven_companions(), following: "David")
  add_span(tab, "home", "David", "1967", "")
  expect heap_sizes(tab) == ["David 1,783", "Other weeks 1,333"]
  add_span(tab, "companion", "DAVID", "1 Jan 1970", "1 Jan 1970")
  expect heap_sizes(tab) == ["DAVID 1,784", "Other weeks 1,332"]
  change_birth(tab, "1992-01-01")
  expect heap_sizes(tab) == ["DAVID 1,783", "Other weeks 52"]
  expect headline(tab) == "DAVID passed half of your life on Dec 29, 1993, at age 1."
  expect not name_totals(tab).any(it => it.starts_with("Pete"))
}

test "another tab can swap the whole life in the middle of a pour to a name, with a card open" {
  set_time_limit(120s)
  tab = open_on("Companions", life: seven_companions(), following: "David")
  tab.click(css(".names .name", text: "Rex"))
  wait(500ms)
  tab.focus(css("#heap-0"))
  expect tab.texts(css(".heap-card h3")) == ["Rex"]
  tab.store(:local, "life", `{"life": {"birth": "2027-02-01"}}`)
  expect tiles(tab).size == 5 and not tab.is_visible(css(".heap-card"))
  wait(4s)
  expect heap_sizes(tab) == ["Nothing recorded 5"] and headline(tab) == "No companions yet."
}

test "following ends with another arrangement, or with a reload" {
  set_time_limit(120s)
  tab = open_on("Companions", life: seven_companions(), following: "Amy")
  add_span(tab, "job", "Amy", "2000", "")
  choose(tab, "Companions")
  expect pressed_names(tab) == ["Amy"]
  if each(true, false) { choose(tab, "Jobs") } else { tab.reload() }
  expect pressed_names(tab) == []
  choose(tab, "Companions")
  expect shows_all_the_heaps(tab)
}

test "following outlasts a change of case, and ends when the name's last span is renamed" {
  set_time_limit(120s)
  family = born_in_1967(:companion, [("David", "1993", ""), ("Tom", "2000", "")])
  tab = open_on("Companions", life: family, following: "David")
  change_name(tab, "David", "DAVID")
  expect pressed_names(tab) == ["DAVID"] and heap_sizes(tab) == ["DAVID 1,783", "Other weeks 1,333"]
  change_name(tab, "DAVID", "Dave")
  expect pressed_names(tab) == []
  expect heap_sizes(tab) == ["Nothing recorded 1,333", "Dave only 365", "Dave + Tom 1,418"]
}
