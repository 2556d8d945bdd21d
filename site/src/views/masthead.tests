import test_tabs { css, open_blank_tab, open_tab, role, wait }
import ../reading { add_span, begin, change_birth, tiles }

with test_tabs

test "a birth date replaces the example with blank weeks, which outlast a reload" {
  tab = begin("1987-03-20")
  tab.reload()
  expect tab.texts(css(".lede")) == ["You have lived 2,085 weeks, and turn 40 in 19 days."]
  drawn = tiles(tab)
  expect drawn.size == 2085 and drawn.all(tile => tile.colors.is_empty())
}

test "a missing or impossible birth date is refused" {
  tab = open_tab("/")
  tab.click("Begin")
  expect tab.texts(role(:alert)) == ["Enter the day, month and year that you were born."]
  tab.type("Your birth date", "2027-03-02")
  tab.click("Begin")
  expect tab.texts(role(:alert)) == ["That day hasn’t come yet."]
  expect tab.texts(css(".lede")) == ["Nora has lived 2,572 weeks, and turns 50 in 38 weeks."]
}

test "the birth date can be changed, even to today" {
  tab = begin("1987-03-20")
  tab.click("Change birth date")
  expect tab.value("Your birth date") == "1987-03-20"
  tab.type("Your birth date", "2027-03-01")
  tab.click("Save")
  expect tiles(tab).size == 1 and not tab.is_visible(css("dialog"))
}

test "thinking better of a new birth date keeps the old one" {
  tab = begin("2020-03-20")
  tab.click("Change birth date")
  tab.type("Your birth date", "2020-03-02")
  tab.click("Cancel")
  expect tab.has_text(css(".born"), "March 20, 2020") and not tab.is_visible(css("dialog"))
}

test "correcting the birth date keeps the spans" {
  tab = begin("2020-03-20")
  add_span(tab, "home", "Leeds", "2021", "")
  change_birth(tab, "2020-03-02")
  expect tab.has_text(css(".born"), "March 2, 2020")
  expect tab.texts(css(".span")) == ["Leeds 2021–now"]
}

test "a page that's left open gains a tile at the person's own midnight" {
  set_time_limit(120s)

  // It's just after 23:00 on February 28 there.
  tab = open_blank_tab()
  tab.set_time_zone("Pacific/Honolulu")
  tab.visit("/")
  tab.set_frame_rate(1)
  tab.type("Your birth date", "2027-02-22")
  tab.click("Begin")
  expect tiles(tab).size == 1
  wait(62m)
  expect tiles(tab).size == 2
}
