import random
import ../rules/example
import ../rules/life { Life, Theme }
import ../rules/samples { Days, Sketch, after_weeks, day, long_life, over_weeks, sketched, span }

type StageWidth = Int where 240 <= it <= 1400

fn arranged(chosen: Arrangement, timeline: Timeline, width: Width) -> Layout {
  chosen.lay_out(timeline, chapters.propose(timeline, :fine), width)
}

fn expect_every_tile_shows(laid_out: Layout, width: Int) {
  size = laid_out.tile_size()

  // Tiles that overlap have corners in the same square of this size, or in neighboring ones.
  var corners = Map<(Int, Int), layout.Point>()
  for spot in laid_out.spots {
    expect 0 <= spot.x <= width - size and 0 <= spot.y <= laid_out.height - size
    for near in 0..9 {
      other =
        corners.get((spot.x / size + near % 3 - 1, spot.y / size + near / 3 - 1)) else continue
      expect (other.x - spot.x).abs() >= size or (other.y - spot.y).abs() >= size
    }

    corners[(spot.x / size, spot.y / size)] = spot
  }
}

test "no tile is hidden or off the edge" (
  sketches: List<Sketch>,
  days_old: Days,
  chosen: Arrangement,
  width: StageWidth,
) {
  expect_every_tile_shows(arranged(chosen, sketched(sketches, days_old), width), width)
}

test "no tile is hidden in the example, in the longest life, or in one that hasn't begun" {
  lived = each(example.life(), Life(day("1900-01-01")), Life(day("2030-01-01")))
  chosen = each(Arrangement.calendar, :chapters, :heaps(:job), :following(0))
  width = each(240, 1100)
  expect_every_tile_shows(arranged(chosen, Timeline(lived, day("2027-03-01")), width), width)
}

pub fn expect_weeks_in_their_heaps(laid_out: Layout, timeline: Timeline, theme: Theme) {
  for i, heap in heaps.sort_weeks(timeline, [theme], timeline.lived) {
    group = laid_out.groups[i]
    expect group.label.y == group.tiles.bottom() and group.label.x <= group.tiles.x
    expect heap.weeks.all(week => group.tiles.holds(laid_out.spots[week]))
  }
}

test "each week stands in its own heap, over that heap's label" (
  sketches: List<Sketch>,
  days_old: Days,
  width: StageWidth,
) {
  timeline = sketched(sketches, days_old)
  expect_weeks_in_their_heaps(arranged(:heaps(:home), timeline, width), timeline, :home)
}

fn overlap(a: layout.Area, b: layout.Area) -> Bool {
  a.x < b.x + b.width and b.x < a.x + a.width and a.y < b.bottom() and b.y < a.bottom()
}

fn expect_every_label_shows(laid_out: Layout, width: Int) {
  for i, group in laid_out.groups {
    label = group.label
    expect 0 <= label.x <= width - label.width and 0 <= label.y <= laid_out.height - label.height
    expect not laid_out.groups.any(other => overlap(label, other.tiles))
    expect not laid_out.groups[..i].any(other => overlap(label, other.label))
  }
}

test "a life of 40 to 90 years shows every tile and label, in every arrangement" (
  seed: u32,
  theme: Theme,
  width: StageWidth,
) {
  set_time_limit(120s)
  timeline = long_life(seed)
  for chosen in [Arrangement.calendar, :chapters, :heaps(theme), :following(seed % 8)] {
    laid_out = arranged(chosen, timeline, width)
    expect_every_tile_shows(laid_out, width)
    expect_every_label_shows(laid_out, width)
    if chosen is :heaps(_) { expect_weeks_in_their_heaps(laid_out, timeline, theme) }
  }
}

test "a run of short chapters before a big birthday doesn't push their titles off the bottom" {
  var restless = Life(day("1987-06-01"))
  for year in 2017..2027 {
    for theme in [Theme.home, :job] {
      restless.put(span(theme, "{theme.noun} {year}", "{year}-01-01"))
    }
  }

  expect_every_label_shows(arranged(:calendar, Timeline(restless, day("2027-03-01")), 1000), 1000)
}

// A name has the first `own` weeks.
fn two_heaps(own: Int, lived: Int) -> Timeline {
  after_weeks(lived, [over_weeks(:home, "A", 0, last: own - 1)])
}

fn are_side_by_side(laid_out: Layout) -> Bool {
  [left, right] = laid_out.groups else panic("there aren't two heaps")
  left.label.y == right.label.y and left.tiles.x + left.tiles.width < right.tiles.x
}

// A hundred years is 5,218 weeks.
test "a followed name stands beside the other weeks, in any life of up to 100 years" (seed: u32) {
  set_time_limit(120s)
  var rng = random.new(seed)
  lived = 2 + rng.below(5217)
  timeline = two_heaps(1 + rng.below(lived - 1), lived)
  expect are_side_by_side(arranged(:following(0), timeline, 800 + rng.below(600)))
}

test "a followed name stands beside the other weeks at just 100 years, with the least room" {
  set_time_limit(120s)
  (own, width) = (each(1, 600, 2557, 2609, 2661, 5217), each(800, 897))
  expect are_side_by_side(arranged(:following(0), two_heaps(own, 5218), width))
}

test "tiles shrink just enough to stand two heaps level, and not for a theme or a narrow stage" {
  timeline = two_heaps(1333, 3116)
  expect arranged(:following(0), timeline, 897).pitch == 5
  expect arranged(:following(0), timeline, 918).pitch == 6
  for laid_out in [arranged(:heaps(:home), timeline, 897), arranged(:following(0), timeline, 799)] {
    expect laid_out.pitch == 6 and not are_side_by_side(laid_out)
  }
}
