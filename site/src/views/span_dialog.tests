import test_tabs { BrowserTab, css, open_tab }
import ../reading {
  add_span, begin, change_from, choose, fill_in, heap_sizes, open_backup, open_span, remove_span,
  tiles,
}

with test_tabs

test "overlapping spans stripe the weeks that they share, and add none" {
  tab = begin("2024-01-01")
  add_span(tab, "job", "Bakery", "2020", "Dec 2025")
  tab.click("Add a job")
  fill_in(tab, "Band", "Jul 2025", "2040")
  expect tab.texts(css("dialog small")) == ["July 1, 2025", "December 31, 2040"]
  expect tab.has_text(css(".overlaps"), "This overlaps Bakery.")
  tab.click("Save")

  // The band starts in week 78 and the bakery ends in week 104, of 166.
  drawn = tiles(tab)
  expect drawn.size == 166 and drawn.count(tile => tile.colors.size == 2) == 27
  choose(tab, "Jobs")
  expect tab.texts(css(".heap"))
    == ["Bakery only 78 weeks · 47%", "Bakery + Band 27 weeks · 16%", "Band only 61 weeks · 37%"]
}

test "one home follows on from another" {
  tab = begin("2000-05-06")
  expect tab.is_focused("Add a home")
  tab.click("Add a home")
  tab.type("Name", "Leeds")
  tab.type("Until", "Jun 2010")
  tab.click("Save and add another")
  expect ["Name", "From", "Until"].map(field => tab.value(field)) == ["", "1 Jul 2010", ""]
  expect tab.is_focused("Name")
  tab.type("Name", "York")
  expect not tab.is_visible(css(".overlaps"))
  tab.press("enter")
  tab.reload()
  expect tab.texts(css(".span")) == ["Leeds 2000–2010", "York 2010–now"]
}

test "a mistake keeps what was typed, and Cancel saves none of it" {
  tab = begin("2000-05-06")
  add_span(tab, "home", "Leeds", "2004", "2010")
  tab.click("Edit Leeds, 2004–2010")
  fill_in(tab, "York", "2011", "2010")
  tab.click("Save")
  expect tab.texts(css(".mistake")) == ["It can’t end before it starts."]
    and tab.value("Name") == "York"
  tab.click("Cancel")
  tab.click("Edit Leeds, 2004–2010")
  expect tab.value("From") == "2004" and not tab.is_visible(css(".mistake"))
  tab.type("Until", "")
  tab.click("Save")
  expect tab.texts(css(".span")) == ["Leeds 2004–now"]
}

test "a mistake isn't thrown away to add another" {
  tab = begin("2020-05-06")
  tab.click("Add a job")
  fill_in(tab, "Bakery", "someday", "")
  tab.click("Save and add another")
  expect tab.is_visible(css(".mistake")) and tab.value("Name") == "Bakery"
}

test "a span that's removed can be put back" {
  tab = begin("2024-01-01")
  add_span(tab, "home", "Leeds", "2024", "2024")
  add_span(tab, "home", "York", "2025", "")
  choose(tab, "Homes")
  tab.click("Edit Leeds, 2024")
  tab.click("Remove")
  expect tab.texts(css(".heap strong")) == ["Nothing recorded", "York"]
  tab.click("Undo")
  expect tab.texts(css(".heap strong")) == ["Leeds", "York"]
}

test "two tabs that add spans at the same time keep both" {
  first = begin("2024-01-01")
  second = open_tab("/")
  first.click("Add a home")
  fill_in(first, "Leeds", "2024", "")
  add_span(second, "companion", "Sam", "2030", "")
  first.click("Save")
  for tab in [first, second] {
    expect tab.texts(css(".span")) == ["Leeds 2024–now", "Sam from 2030"]
  }
}

test "of two tabs that edit one span, the later Save wins" {
  first = begin("2024-01-01")
  add_span(first, "home", "Leeds", "2024", "")
  second = open_tab("/")
  for tab in [first, second] { tab.click("Edit Leeds, 2024–now") }
  first.type("Name", "York")
  second.type("Until", "2025")
  for tab in [first, second] { tab.click("Save") }
  for tab in [first, second] { expect tab.texts(css(".span")) == ["Leeds 2024–2025"] }
}

fn open_three_homes() -> BrowserTab {
  tab = begin("1967-06-14")
  add_span(tab, "home", "Derby", "1975", "1985")
  add_span(tab, "home", "Hull", "1967", "1975")
  add_span(tab, "home", "Bristol", "1985", "")
  tab
}

fn expect_three_homes(tab: BrowserTab) {
  choose(tab, "Homes")
  expect heap_sizes(tab) == ["Hull 394", "Derby 521", "Bristol 2,201"]
  tab.focus(css("#heap-1"))
  expect tab.texts(css(".heap-card li"))[0] == "Overtook Hull Jul 21, 1982"
  open_span(tab, "Derby")
  expect ["From", "Until"].map(field => tab.value(field)) == ["1975", "1985"]
  expect tab.texts(css("dialog small")) == ["January 1, 1975", "January 1, 1985"]
  expect not tab.is_visible(css(".overlaps"))
}

test "homes that meet in a bare year don't overlap, and are edited as years" {
  set_time_limit(120s)
  tab = open_three_homes()
  expect_three_homes(tab)
  tab.reload()
  expect_three_homes(tab)
  tab.click("Cancel")
  tab.click("Back up")
  phone = open_tab("/", browser: "phone")
  open_backup(phone, tab.downloads()[0].text())
  expect_three_homes(phone)
}

test "a rough end follows the next span as that's edited or removed" {
  set_time_limit(120s)
  tab = open_three_homes()
  choose(tab, "Homes")
  change_from(tab, "Derby", "Sep 1975")
  expect heap_sizes(tab) == ["Hull 428", "Derby 487", "Bristol 2,201"]
  open_span(tab, "Hull")
  expect tab.texts(css("#hint-Until")) == ["September 1, 1975"]
  tab.click("Cancel")
  remove_span(tab, "Derby")
  expect heap_sizes(tab) == ["Hull 447", "Nothing recorded 468", "Bristol 2,201"]
  open_span(tab, "Hull")
  expect tab.texts(css("#hint-Until")) == ["December 31, 1975"]
}

test "exact days are never adjusted, whether they were saved earlier or are typed now" {
  set_time_limit(120s)
  tab = begin("1967-06-14")
  if each(true, false) {
    tab.store(
      :local,
      "life",
      """
        \{"life":\{"birth":"1967-06-14","spans":[
        \{"id":"1","theme":"home","name":"Hull","start":"1967-01-01","end":"1975-12-31"},
        \{"id":"2","theme":"home","name":"Derby","start":"1975-01-01","end":"1985-12-31"},
        \{"id":"3","theme":"home","name":"Bristol","start":"1985-01-01"}],"titles":[]}}
        """,
    )
  } else {
    add_span(tab, "home", "Hull", "1 Jan 1967", "31 Dec 1975")
    add_span(tab, "home", "Derby", "1 Jan 1975", "31 Dec 1985")
    add_span(tab, "home", "Bristol", "1 Jan 1985", "")
  }

  choose(tab, "Homes")
  expect heap_sizes(tab) == [
    "Hull only 394", "Hull + Derby 53", "Derby only 468", "Derby + Bristol 53",
    "Bristol only 2,148",
  ]
  open_span(tab, "Derby")
  expect ["From", "Until"].map(field => tab.value(field)) == ["1 Jan 1975", "31 Dec 1985"]
}

test "a date with a sign in it saves nothing, and the form says how to write it" {
  set_time_limit(120s)
  tab = begin("1967-06-14")
  tab.click("Add a home")
  for from in ["+199", "Sep +199", "+9/1998", "+3 Sep 1998"] {
    fill_in(tab, "Hull", from, "")
    tab.click("Save")
    expect tab.texts(css(".mistake")) == ["Write the start like 1998, Sep 1998 or 14 Sep 1998."]
  }

  fill_in(tab, "Hull", "1990", "+199")
  tab.click("Save")
  expect tab.texts(css(".mistake"))
    == ["Write the end like 2004, Jun 2004 or 30 Jun 2004, or leave it empty."]
  tab.click("Cancel")
  expect tab.count(css(".span")) == 0
  for from in ["1998", "9/1998", "1998-09-03", "Sep 3rd, 1998"] {
    add_span(tab, "home", "Hull", from, "")
  }

  expect tab.texts(css(".span")) == List.filled(4, "Hull 1998–now")
}

test "a life that was saved with a From of +199 still opens, and the span can be corrected" {
  tab = open_tab("/")
  slip =
    `{"id": "1", "theme": "home", "name": "Hull", "start": "0199-01-01", "start_precision": "year"}`
  tab.store(:local, "life", `{"life": {"birth": "1967-06-14", "spans": [` + slip + "]}}")
  expect tab.texts(css(".span")) == ["Hull 199–now"]
  change_from(tab, "Hull", "1998")
  expect tab.texts(css(".span")) == ["Hull 1998–now"]
}
