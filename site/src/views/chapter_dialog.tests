import test_tabs { BrowserTab, css, open_tab, wait }
import ../reading {
  add_span, begin, begin_in_hackney, begin_long_chapter, caption, change_birth, change_from,
  chapter_lengths, chapter_titles, choose, open_life, open_span, retitle, spare_titles,
  without_a_cut,
}
import ../rules/life { Life, Theme }
import ../rules/samples

with test_tabs

test "a second change makes a chapter, which can be given a title and cleared of it" {
  tab = begin("1990-01-01")
  choose(tab, "Chapters")
  add_span(tab, "home", "York", "30 Dec 2010", "")
  expect tab.is_visible("No chapters yet.")
  add_span(tab, "companion", "Sam", "Feb 2011", "")
  tab.click(css(".chapter strong", text: "York and Sam"))
  expect tab.texts(css("dialog p"))
    == ["16.2 years from December 30, 2010, at age 20.", "Began: York Sam"]
  tab.type("What do you call it?", "Us")
  tab.click("Save")
  tab.reload()
  expect tab.texts(css(".chapter")) == ["Early years 1990", "Us 2010"]
  tab.click(css(".chapter strong", text: "Us"))
  expect tab.value("What do you call it?") == "Us"
  tab.type("What do you call it?", "")
  tab.click("Save")
  expect chapter_titles(tab) == ["Early years", "York and Sam"]
}

test "a prologue of a few weeks has its own length and its own title" {
  tab = begin("2020-01-01")
  add_span(tab, "home", "York", "29 Jan 2020", "")
  add_span(tab, "companion", "Sam", "29 Jan 2020", "")
  tab.click(css(".chapter strong", text: "The beginning"))
  expect tab.texts(css("dialog p"))
    == ["4 weeks from January 1, 2020, at age 0.", "Before the first chapter."]
  tab.type("What do you call it?", "Hospital")
  tab.click("Save")
  tab.click(css(".chapter strong", text: "York and Sam"))
  tab.type("What do you call it?", "Home")
  tab.click("Save")
  tab.reload()
  expect chapter_titles(tab) == ["Hospital", "Home"]
}

test "the prologue keeps its title when the year of birth is corrected" {
  tab = begin("2021-05-05")
  add_span(tab, "home", "York", "5 May 2021", "")
  add_span(tab, "companion", "Sam", "5 May 2021", "")
  retitle(tab, "The story so far", "Small")
  change_birth(tab, "2020-05-05")
  expect tab.texts(css(".chapter")) == ["Small 2020", "York and Sam 2021"]
}

// Someone moved to York with Sam on January 1, 2025, and has called that chapter "Us".
fn open_titled_chapter() -> BrowserTab {
  tab = begin("2023-01-01")
  add_span(tab, "home", "York", "2025", "")
  add_span(tab, "companion", "Sam", "2025", "")
  retitle(tab, "York and Sam", "Us")
  tab
}

fn move_chapter(tab: BrowserTab, from: Str) {
  for name in ["York", "Sam"] { change_from(tab, name, from) }
}

test "a chapter keeps its title through a second small correction" {
  tab = open_titled_chapter()
  for month in ["Apr 2025", "Jun 2025"] { move_chapter(tab, month) }
  expect chapter_titles(tab) == ["Early years", "Us"]
}

test "a chapter keeps its title through a run of corrections of up to 120 days, either way" {
  set_time_limit(120s)
  tab = open_titled_chapter()
  var day = samples.day("2025-01-01")
  (side, prologue) = each((-1, "The beginning"), (1, "Early years"))
  for days in [120, 120, 1, -60, 120] {
    day = weeks.days_after(day, side * days)
    move_chapter(tab, "{day}")
    expect chapter_titles(tab) == [prologue, "Us"]
  }
}

test "a second chapter keeps its title through two small corrections" {
  set_time_limit(120s)
  tab = begin("1967-06-14")
  add_span(tab, "home", "Bristol", "1985", "2000")
  add_span(tab, "school", "University", "1985", "1988")
  add_span(tab, "home", "Oxford", "Jan 2009", "")
  add_span(tab, "job", "College", "Jan 2009", "")
  choose(tab, "Chapters")
  retitle(tab, "Oxford and College", "Spires")
  for month in ["Apr 2009", "Jun 2009"] {
    for name in ["Oxford", "College"] { change_from(tab, name, month) }
  }

  expect chapter_titles(tab)
    == ["Early years", "Bristol and University", "After University", "After Bristol", "Spires"]
  expect not tab.is_visible("Names without a chapter")
}

test "every chapter, from the first to the last, keeps its title through two small corrections" {
  set_time_limit(120s)
  var titled = Life(samples.day("2010-01-01"))
  years: List<Text> = ["2011", "2014", "2017", "2020", "2023", "2026"]
  for year in years {
    for theme in [Theme.home, :job] {
      titled.put(samples.span(theme, "{theme.noun} {year}", "{year}-01-01"))
    }

    titles.give(edit titled, samples.day("{year}-01-01"), year, [])
  }

  tab = open_life(titled)
  for month in ["Apr", "Jun"] {
    for year in years {
      for noun in ["home", "job"] { change_from(tab, "{noun} {year}", "{month} {year}") }
    }
  }

  expect chapter_titles(tab)[1..] == years
}

test "a small correction doesn't swap a chapter's title for a newer one that it comes near" {
  set_time_limit(120s)
  tab = open_titled_chapter()
  move_chapter(tab, "Jul 2025")
  retitle(tab, "York and Sam", "Summer")
  for month in ["Jan 2025", "Apr 2025"] {
    move_chapter(tab, month)
    expect chapter_titles(tab) == ["Early years", "Us"]
  }
}

test "turning a phone upright keeps the title that's being typed" {
  tab = begin("2023-01-01")
  tab.resize(844, 390)
  tab.click(css(".chapter"))
  tab.type("What do you call it?", "Small")
  tab.resize(390, 844)
  wait(1s)
  expect tab.count(css(".chapter")) == 0
  expect tab.value("What do you call it?") == "Small"
}

test "a title that loses its chapter is listed, until it's given again or forgotten" {
  set_time_limit(120s)
  tab = begin("1967-06-14")
  add_span(tab, "home", "Bristol", "1985", "")
  add_span(tab, "school", "University", "1985", "1988")
  choose(tab, "Chapters")
  retitle(tab, "Bristol and University", "Freedom")
  change_from(tab, "Bristol", "Sep 1985")
  change_from(tab, "University", "Oct 1985")
  expect chapter_titles(tab)[1] == "Bristol and University"
  expect spare_titles(tab) == ["Freedom"] and tab.is_visible("Names without a chapter")
  if each(true, false) {
    retitle(tab, "Bristol and University", "Freedom")
    expect not tab.is_visible("Names without a chapter")
    retitle(tab, "Freedom", "Away")
  } else {
    tab.click("Forget Freedom")
    for name in ["Bristol", "University"] { change_from(tab, name, "1985") }
    expect chapter_titles(tab)[1] == "Bristol and University"
  }

  expect not tab.is_visible("Names without a chapter")
}

type Loss = moved | span_removed | outranked | left_out | born_later

test "however a chapter goes, its title is listed once, and goes back when the chapter returns" {
  set_time_limit(120s)
  tab = open_titled_chapter()
  choose(tab, "Chapters")
  tab.click("More")
  move_chapter(tab, "Feb 2025")
  for name in ["Ann", "Bo", "Cy"] { add_span(tab, "companion", name, "2027", "") }
  for loss in Loss.all {
    for is_lost in [true, false] {
      match loss {
        :moved => move_chapter(tab, if is_lost { "2024" } else { "Feb 2025" })
        :span_removed => {
          if is_lost { open_span(tab, "Sam") }
          tab.click(if is_lost { "Remove" } else { "Undo" })
        }
        :outranked => for name in ["Ann", "Bo", "Cy"] {
          change_from(tab, name, if is_lost { "Sep 2025" } else { "2027" })
        }
        :left_out => tab.click(if is_lost { "Fewer" } else { "More" })
        :born_later => {
          change_birth(tab, if is_lost { "2025-03-01" } else { "2023-01-01" })
        }
      }

      expect spare_titles(tab).join(" ") == if is_lost { "Us" } else { "" }
      expect chapter_titles(tab).has("Us") != is_lost
    }
  }
}

test "retitling a chapter leaves another with its title alone, even while that isn't showing" {
  set_time_limit(120s)
  tab = open_titled_chapter()
  for name in ["Ann", "Bo"] { add_span(tab, "companion", name, "2026", "") }
  choose(tab, "Chapters")
  tab.click("More")
  retitle(tab, "Ann and Bo", "Us")
  tab.click("Fewer")
  expect spare_titles(tab).is_empty()
  retitle(tab, "Us", "Two")
  expect spare_titles(tab) == ["Us"]
  tab.click("More")
  expect chapter_titles(tab) == ["Early years", "Two", "Us"]
}

test "a title that's taken from a chapter that isn't showing, and then replaced, isn't listed" {
  set_time_limit(120s)
  tab = open_titled_chapter()
  for name in ["Ann", "Bo", "Cy"] { add_span(tab, "companion", name, "2026", "") }
  choose(tab, "Chapters")
  expect spare_titles(tab) == ["Us"]
  retitle(tab, "Ann and Bo", " Us")
  retitle(tab, "Us", "Five")
  expect spare_titles(tab).is_empty()
}

test "a title that's forgotten in one tab stays forgotten when another saves a title" {
  set_time_limit(120s)
  first = open_titled_chapter()
  move_chapter(first, "2026")
  second = open_tab("/")
  for tab in [first, second] { choose(tab, "Chapters") }
  second.click(css(".chapter strong", text: "York and Sam"))
  second.type("What do you call it?", "Later")
  first.click("Forget Us")
  second.click("Save")
  for tab in [first, second] {
    expect chapter_titles(tab) + spare_titles(tab) == ["Early years", "Later"]
  }
}

test "Fewer leaves a long chapter whole, its first part keeps its title, and its second takes one" {
  set_time_limit(120s)
  tab = begin_long_chapter()
  tab.click("Fewer")
  expect caption(tab) == "2 chapters. {without_a_cut}"
  expect tab.texts(css(".chapter .dates"))[1..]
    == ["Chapter 1 · 1991–2009 · 940 weeks", "Chapter 2 · 2009–now · 948 weeks"]
  retitle(tab, "Hackney and Bank", "London")
  tab.click("Natural")
  expect chapter_titles(tab) == ["Early years", "London", "Tom", "Oxford and College"]
  retitle(tab, "Tom", "Three of us")
  tab.reload()
  choose(tab, "Chapters")
  expect chapter_titles(tab) == ["Early years", "London", "Three of us", "Oxford and College"]
  tab.click("Fewer")
  expect spare_titles(tab) == ["Three of us"]
  tab.click("Natural")
  expect chapter_titles(tab) == ["Early years", "London", "Three of us", "Oxford and College"]
  expect spare_titles(tab) == []
}

test "chapters that start within 120 days, with More and with Natural, share a title" {
  set_time_limit(120s)
  tab = begin_in_hackney()
  add_span(tab, "companion", "David", "1 May 1993", "")
  add_span(tab, "companion", "Tom", "1 Aug 1993", "")
  choose(tab, "Chapters")
  tab.click("More")
  expect (chapter_titles(tab)[2], chapter_lengths(tab)[2]) == ("David and Tom", "818")
  retitle(tab, "David and Tom", "Married")
  tab.click("Natural")
  expect (chapter_titles(tab)[2], chapter_lengths(tab)[2]) == ("Married", "805")
  retitle(tab, "Married", "Baby")
  tab.click("More")
  expect chapter_titles(tab)[2] == "Baby" and spare_titles(tab) == []
}
