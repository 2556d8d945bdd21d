import test_tabs { BrowserTab, css, open_tab }
import ../drawing/pictures { all_text, strokes }
import ../reading { add_span, begin, begin_long_chapter, choose, open_backup, open_on, retitle }
import ../rules/samples { seven_companions }

with test_tabs

fn living_in(town: Str) -> BrowserTab {
  tab = begin("2020-01-01")
  add_span(tab, "home", town, "2020", "")
  tab
}

test "a backup brings the life to another browser" {
  tab = living_in("Leeds")
  tab.click("Back up")
  phone = open_tab("/", browser: "phone")
  open_backup(phone, tab.downloads()[0].text())
  expect phone.texts(css(".span")) == ["Leeds 2020–now"]
  expect phone.has_text(css(".born"), "January 1, 2020")
}

test "a wrong file changes nothing, and a right one asks first" {
  tab = living_in("Leeds")
  open_backup(tab, `{"shopping": []}`)
  expect tab.is_visible("That file isn’t a backup from this page.")
  open_backup(tab, `{"birth": "2050-01-01"}`)
  expect tab.is_visible("That backup’s birth date hasn’t come yet.")
  for answer in ["Cancel", "Replace"] {
    expect tab.count(css(".span")) == 1
    open_backup(tab, `{"birth": "1950-01-01"}`)
    tab.click(answer)
  }

  expect tab.count(css(".span")) == 0 and tab.has_text(css(".born"), "January 1, 1950")
}

test "starting over erases the life, along with any offer to undo a removal" {
  tab = living_in("Leeds")
  tab.click("Edit Leeds, 2020–now")
  tab.click("Remove")
  expect tab.is_visible("Undo")
  erasing = if each(true, false) { tab } else { open_tab("/") }
  erasing.click("Start over")
  erasing.click("Erase")
  expect tab.has_text(css(".lede"), "Nora") and not tab.is_visible("Undo")
  expect not (tab.stored(:local, "life") else "").contains("2020")
}

test "if what's saved can't be read, the page says so" {
  tab = open_tab("/")
  tab.store(:local, "life", each("garbled", `{"life": {"birth": "9999-01-01"}}`))
  expect tab.has_text(css(".mistake"), "couldn’t be read")
}

const offer = "Download the unreadable life"

fn is_stored_anywhere(tab: BrowserTab, text: Str) -> Bool {
  tab.stored_keys(:local).any(key => (tab.stored(:local, key) else "").contains(text))
}

test "an unreadable life is offered as it was, until Start over erases it" {
  set_time_limit(120s)
  tab = open_tab("/")
  tab.store(:local, "life", "garbled")
  tab.click(offer)
  tab.type("Your birth date", "1967-06-14")
  tab.click("Begin")
  tab.click(offer)
  tab.reload()
  tab.click(offer)
  expect tab.downloads().map(it => it.text()) == ["garbled", "garbled", "garbled"]
  tab.click("Start over")
  tab.click("Cancel")
  expect tab.is_visible(offer) and is_stored_anywhere(tab, "garbled")
  tab.click("Start over")
  tab.click("Erase")
  expect not tab.is_visible(offer) and not is_stored_anywhere(tab, "garbled")
}

test "two unreadable lives are both offered, and both erased, even if the storage is full" {
  tab = open_tab("/")
  tab.store(:local, "life.unread", "garbled long ago")
  tab.store(:local, "life", "garbled")
  tab.set_storage_full(true)
  for button in [offer, "Download an earlier one", "Start over"] { tab.click(button) }
  expect tab.downloads().map(it => it.text()) == ["garbled", "garbled long ago"]
  expect tab.has_text(css("dialog"), "the life that couldn’t be read")
  tab.click("Erase")
  expect not tab.is_visible(offer) and not is_stored_anywhere(tab, "garbled")
}

type Sequel = nothing | begin_again | open_a_backup

test "whatever was saved and whatever came next, Start over leaves none of it under any key" {
  set_time_limit(120s)
  (saved, is_unreadable) = each(
    (" \{\"life\": \"Évora\r\n", true),
    (`{"life": {"birth": "9999-01-01", "titles": [{"day": "2020-01-01", "text": "Évora"}]}}`, true),
    (`{"life": {"birth": "2020-01-01", "from_a_later_version": "Évora"}}`, false),
  )

  (tab, other) = (open_tab("/"), open_tab("/"))
  for sequel in Sequel.all {
    tab.store(:local, "life", saved)
    for open in [tab, other] { open.reload() }
    match sequel {
      :nothing => {}
      :begin_again => {
        if not is_unreadable { tab.click("Change birth date") }
        tab.type("Your birth date", "2026-01-01")
        tab.press("enter")
      }
      :open_a_backup => {
        open_backup(tab, `{"birth": "2026-01-01"}`)
        if not is_unreadable { tab.click("Replace") }
      }
    }

    expect [tab, other].all(it => it.is_visible(offer) == is_unreadable)
    if is_unreadable {
      other.click(offer)
      expect other.downloads().last()?.text() == saved
    }

    tab.click("Start over")
    tab.click("Erase")
    expect not is_stored_anywhere(tab, "Évora")
    expect [tab, other].all(it => not it.is_visible(offer) and it.has_text(css(".lede"), "Nora"))
  }
}

test "the picture is of the arrangement that's showing, with every tile and its labels" {
  tab = begin("2020-01-01")
  add_span(tab, "job", "Fish & <Chips>", "2026", "")
  choose(tab, "Jobs")
  tab.click("Save a picture")

  // The job starts in week 313 of 374. Each tile has a blank line, and each stripe another.
  picture = tab.downloads()[0].text()
  for part in [
    ">374 weeks, from 1 Jan 2020 to 1 Mar 2027<",
    ">Fish &amp; &lt;Chips&gt;<",
    ">61 weeks<",
  ] {
    expect picture.contains(part)
  }

  expect strokes(picture).sum(it => it.tiles().size) == 374 + 61
}

test "a picture's key and labels have a long name whole" {
  set_time_limit(120s)
  (tab, name) = (begin("1967-06-14"), "St Mary’s Church of England Primary School")
  add_span(tab, "school", name, "Sep 1972", "Jul 1974")
  tab.click("Save a picture")
  choose(tab, "Schools")
  tab.click("Save a picture")
  [grid, poured] = tab.downloads().map(it => it.text()) else panic("a picture is missing")
  expect strokes(grid).any(it => it.color == "#f5cf5b")
  expect pictures.writings(grid).last() is some(key) and key.after == "#f5cf5b" and key.text == name
  expect all_text(poured).contains("{name} 101 weeks")
}

test "a chapter's long title wraps in a picture, and its count follows the last line" {
  set_time_limit(120s)
  tab = begin_long_chapter()
  retitle(tab, "Tom", "The years when there were three of us, and a very small flat")
  tab.click("Save a picture")
  written = pictures.writings(tab.downloads()[0].text())
  expect written.first_where(it => it.text.starts_with("The years"))?.lines
    == ["The years when there were ", "three of us, and a very small ", "flat 470 weeks"]
}

test "while a name is followed, the picture has its two heaps, and a key of just that name" {
  set_time_limit(120s)
  tab = open_on("Companions", life: seven_companions(), following: "David")
  tab.click("Save a picture")
  picture = tab.downloads()[0].text()
  expect all_text(picture)
    .ends_with("2027 David 1,783 weeks Other weeks 1,333 weeks Companions David")
  var painted = Map<Text, Int>()
  for stroke in strokes(picture) {
    painted.get_or_insert(stroke.color, 0) += stroke.tiles().size
  }

  expect painted.keys() == ["#d9d2c4", "#f6a9b4"] and painted.values() == [3116, 1783]
}

test "thinking better of starting over erases nothing" {
  tab = living_in("Leeds")
  tab.click("Start over")
  tab.click("Cancel")
  tab.reload()
  expect tab.texts(css(".span")) == ["Leeds 2020–now"]
}

test "a backup of someone born today opens" {
  tab = open_tab("/")
  open_backup(tab, `{"birth": "2027-03-01"}`)
  expect tab.has_text(css(".born"), "March 1, 2027")
}
