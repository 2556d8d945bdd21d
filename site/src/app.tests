// The tests' clock starts on March 1, 2027, when Nora is 17,999 days old and in her 2,572nd week.
import test_tabs { BrowserTab, css, open_tab, wait }
import ./reading {
  add_span, attribute, begin, chapter_lengths, chapter_titles, choose, headline, heap_sizes,
  open_life, tiles,
}
import ./rules/chapters
import ./rules/heaps
import ./rules/life { Life, Theme }
import ./rules/race { Race }
import ./rules/samples { born_in_1967, day, span }
import ./rules/timeline { Timeline }
import ./rules/titles

with test_tabs

test "the first visit shows a tile for each of the example's weeks, striped by its spans" {
  tab = open_tab("/")
  expect tab.has_text(css(".masthead"), "Nora has lived 2,572 weeks")
  drawn = tiles(tab)
  expect drawn.size == 2572
  expect drawn[0].colors == ["#1f8a78"]
  expect drawn[2571].colors == ["#17a7ad", "#5a4aa8", "#de4f43", "#f6a9b4"]

  // Her fiftieth birthday is in her 2,609th week.
  expect attribute(tab, ".ahead", "d").bytes.count(it => it == 'M') == 37
}

test "a tile's stripes lie side by side, in the colors that the list gives" {
  tab = open_tab("/")
  stripes = [2, 3].map(place => ".batch:nth-child(2) :nth-child({place})")
  expect stripes.map(it => attribute(tab, it, "transform"))
    == ["translate(0 2.5)", "translate(0 7.5)"]
  expect stripes.map(it => attribute(tab, it, "stroke-width")) == ["5", "5"]
  expect attribute(tab, stripes[1], "stroke") == "#f5cf5b"
  first_school = ".spans section:nth-child(2) li:first-child .swatch"
  expect attribute(tab, first_school, "style").contains("rgb(245, 207, 91)")
}

test "an age is marked beside the row that starts with that birthday" {
  tab = open_tab("/")
  (mark, fortieth) = (".guides text:nth-child(9)", tiles(tab)[2087])
  expect tab.texts(css(mark)) == ["40"]
  expect attribute(tab, mark, "y") == "{fortieth.y + fortieth.size / 2}"
}

test "with no spans, each arrangement says what to do, and still has every week" {
  tab = begin("2026-03-02")
  expect tab.is_visible("These are your weeks, a year to a row.")
  choose(tab, "Chapters")
  expect tab.texts(css(".chapter .dates")) == ["Prologue · 2026–now · 53 weeks"]
  choose(tab, "Schools")
  expect tab.is_visible("No schools yet.")
  expect tab.texts(css(".heap")) == ["Nothing recorded 53 weeks · 100%"]
}

test "README's example gives its chapter, its heap and its date" {
  set_time_limit(120s)
  tab = begin("1967-06-14")
  add_span(tab, "home", "Hull", "1967", "1985")
  add_span(tab, "home", "Leeds", "1985", "2009")
  add_span(tab, "job", "Bank", "1985", "2009")
  choose(tab, "Chapters")
  expect (chapter_titles(tab)[1], chapter_lengths(tab)[1]) == ("Leeds and Bank", "1,305")
  choose(tab, "Homes")
  expect heap_sizes(tab)[0] == "Hull 915"
  expect headline(tab) == "Leeds overtook Hull on Jul 10, 2002, at age 35."
}

test "README's example gives the same in any year to come" {
  var life = born_in_1967(:home, [("Hull", "1967", "1985"), ("Leeds", "1985", "2009")])
  life.put(span(:job, "Bank", "1985-01-01", end: "2009-12-31"))
  for year in 2027..2100 {
    timeline = Timeline(life, day("{year}-01-01"))
    (chapter, race) = (chapters.propose(timeline, :natural)[1], Race(timeline, :names(:home)))
    expect titles.of(chapter, timeline) == "Leeds and Bank" and chapter.stop - chapter.start == 1305
    expect heaps.sort_weeks(timeline, [:home], timeline.lived)[0].weeks.size == 915
    expect race.headline().map(it => timeline.first_day(it.week)) == day("2002-07-10")
  }
}

type Mishap = stray_click | narrower_window | change_in_another_tab

test "no mishap throws away what's being typed in a dialog" {
  set_time_limit(120s)
  (opener, field, typed) = each(
    ("#add-home", "Name", "Leeds"),
    (".chapter", "What do you call it?", "Small"),
    (".born button", "Your birth date", "2026-02-03"),
  )

  tab = begin("2026-01-01")
  tab.click(css(opener))
  tab.type(field, typed)
  for mishap in Mishap.all {
    match mishap {
      :stray_click => {
        tab.point_at(css("dialog"), -20.0, -20.0)
        tab.pointer_down()
        tab.pointer_up()
      }
      :narrower_window => tab.resize(390, 844)
      :change_in_another_tab => add_span(open_tab("/"), "job", "Bakery", "2027", "")
    }

    wait(1s)
    expect tab.value(field) == typed
  }
}

// Ninety years, with eighty long-named spans that each overlap the next of their theme.
fn open_crowded_life() -> BrowserTab {
  var crowded = Life(day("1937-04-01"))
  for i in 0..80 {
    name = "Number {i}, Llanfairpwllgwyngyllgogerychwyrndrobwll"
    crowded.put(span(Theme.all[i % 4], name, "{1938 + i}-06-01", end: "{1943 + i}-07-01"))
  }

  open_life(crowded)
}

test "a long and crowded life fits a phone" {
  set_time_limit(120s)
  tab = open_crowded_life()
  tab.resize(360, 740)
  for name in ["Chapters", "Jobs", "Weeks"] {
    choose(tab, name)
    expect not tab.overflows_horizontally(css("html"))
  }
}

test "nothing that's done at random breaks the page" {
  set_time_limit(120s)
  tab = begin("2012-02-29")
  add_span(tab, "home", "Leeds", "2016", "2020")
  add_span(tab, "school", "Moortown", "2016", "")
  tab.set_frame_rate(2)
  tab.run_random_steps(50)
}
