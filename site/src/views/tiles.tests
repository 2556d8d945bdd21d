import test_tabs { open_tab }
import ../reading { as_rgb, attribute, begin, open_life }
import ../rules/samples { born_in_2000, over_weeks }

with test_tabs

test "a week with nothing recorded is painted as a whole square" {
  tab = begin("2027-01-01")
  expect reading.tiles(tab)[0].size == 10
  expect attribute(tab, ".blank", "stroke-width") == "10"
  expect attribute(tab, ".blank", "transform") == "translate(0 5)"
}

test "each span's swatch is the color of a stripe on its weeks" {
  set_time_limit(120s)
  tab = open_tab("/")
  drawn = reading.tiles(tab)

  // In week 1,100, Nora is in Glasgow, at art school, at the record shop and with Callum.
  for theme, row in [3, 4, 1, 2] {
    swatch = ".spans section:nth-child({theme + 1}) li:nth-child({row}) .swatch"
    expect attribute(tab, swatch, "style").contains(as_rgb(drawn[1100].colors[theme]))
  }
}

test "a seventh or eleventh job that overlaps the first is still striped" {
  count = each(6, 10)
  jobs = List.filled_by(count, i => over_weeks(:job, "Job {i}", 10 * i + 10, last: 10 * i + 19))
  tab = open_life(born_in_2000([over_weeks(:job, "Band", 0)] + jobs))
  expect Set.of(reading.tiles(tab)[10 * count + 5].colors).size == 2
}
