import random
import ../rules/example
import ../rules/life { Life, Span }
import ../rules/samples { after_weeks, day, long_life, over_weeks }
import ../rules/titles
import ./pictures { blank_color, is_within, strokes, tile_boxes, whole_numbers, writings }

// What stands between each `before` and the next `after`.
fn pieces(picture: Str, before: Str, after: Str) -> List<Text> {
  picture.split_text(before).list()[1..].map(rest => "{rest.cut_text(after).0}")
}

fn nora(chosen: Arrangement) -> Text {
  timeline = Timeline(example.life(), day("2027-03-01"))
  draw(chosen, timeline, chapters.propose(timeline, :natural))
}

test "a picture has every week once, in its place and inside the frame" (
  seed: u32,
  chosen: Arrangement,
) {
  set_time_limit(120s)
  timeline = long_life(seed)
  proposed = chapters.propose(timeline, :fine)
  (picture, laid_out) = (draw(chosen, timeline, proposed), arrange(chosen, timeline, proposed).0)
  (drawn, frame) = (pictures.tiles_of_color(picture, blank_color), pictures.frame(picture))
  expect drawn.all(it => it.size == laid_out.tile_size())
  expect tile_boxes(picture).all(it => is_within(it, frame))
  expect drawn.map(it => (it.y, it.x)).sorted() == laid_out.spots.map(it => (it.y, it.x)).sorted()
}

test "a shared week's stripes lie side by side" {
  // Her second batch of weeks has a home and a school.
  expect strokes(nora(:calendar))[2..5].map(it => (it.color, it.thickness, it.middle))
    == [("#d9d2c4", 11.0, 5.5), ("#1f8a78", 5.5, 2.75), ("#f5cf5b", 5.5, 8.25)]
}

// Each lane is a run of spans with new names, so there are never more at once than there are lanes.
fn in_lanes(theme: Theme, lanes: Int, seed: u32) -> Timeline {
  var rng = random.new(seed), spans = List<Span>()
  for lane in 0..lanes {
    cuts = Set.of(List.filled_by(2 + rng.below(12), _ => rng.below(300))).keys().sorted()
    for i in 1..cuts.size {
      spans.push(over_weeks(theme, "{lane} {i}", cuts[i - 1], last: cuts[i] - 1))
    }
  }

  after_weeks(300, spans)
}

type Lanes = Int where 2 <= it <= 13

test "a shared week is never one color, and up to ten things at once have one each" (
  theme: Theme,
  lanes: Lanes,
  seed: u32,
) {
  set_time_limit(120s)
  picture = draw(:heaps(theme), in_lanes(theme, lanes, seed), [])
  var batches = List<List<Text>>()
  for stroke in strokes(picture) {
    if stroke.color == blank_color {
      batches.push([])
    } else {
      batches[batches.size - 1].push(stroke.color)
    }
  }

  for painted in batches {
    expect Set.of(painted).size >= min(painted.size, if lanes <= 10 { 10 } else { 2 })
  }
}

test "each chapter is labeled with its own length, below the one before" {
  picture = nora(each(Arrangement.calendar, :chapters))
  expect pieces(picture, `<tspan font-size="12" fill="#6b6357">`, " weeks")
    == ["405", "207", "371", "237", "620", "182", "550"]
  tops = pieces(picture, `<text x="735" y="`, `"`).flat_map(it => whole_numbers(it))
  expect tops.size == 7
  for i in 1..7 { expect tops[i] >= tops[i - 1] + 20 }
}

test "each heap's name is under the middle of its own tiles" {
  picture = nora(:heaps(:home))
  groups =
    Arrangement.heaps(:home).lay_out(Timeline(example.life(), day("2027-03-01")), [], 1000).groups
  labels = pieces(picture, `<g transform="translate(`, "</g>")[1..]
  for i, name in ["Whitby", "Leeds", "Glasgow", "Nothing recorded", "London", "Lisbon"] {
    (at, heap) = (whole_numbers(labels[i].cut(')').0), groups[i].tiles)
    expect labels[i].contains(">{name}<")
    expect (at[0] - heap.x - heap.width / 2).abs() <= 1 and at[1] == heap.bottom()
  }
}

test "a name that XML can't hold doesn't spoil the picture" {
  forbidden = each("\u{b}", "\u{ffff}")
  timeline = after_weeks(9, [over_weeks(:job, "Fish{forbidden}Chips", 0)])
  picture = draw(:heaps(:job), timeline, [])
  expect picture.contains("Chips") and not picture.contains(forbidden)
}

const long_names: List<Text> = [
  "Al",
  "St Mary’s Church of England Primary School",
  "Llanfairpwllgwyngyllgogerychwyrndrobwllllantysiliogogogoch",
  "W".repeat(60),
  "Café Ющ 😀😀 東東東東東東東東東東 THE OLD MILL ".repeat(4) + "from a backup",
]

fn with_long_names(timeline: Timeline) -> Timeline {
  var renamed = Life(timeline.life.birth)
  for span in timeline.life.spans {
    renamed.put(Span { ..span, name: long_names[whole_numbers(span.name)[0]] })
  }

  Timeline(renamed, timeline.today)
}

test "every label is whole and in the frame, and clear of the tiles and all other text" (
  seed: u32,
  chosen: Arrangement,
) {
  set_time_limit(120s)
  timeline = with_long_names(long_life(seed))
  proposed = chapters.propose(timeline, :fine)
  picture = draw(chosen, timeline, proposed)
  labels = if chosen is :heaps(theme) {
    all = heaps.sort_weeks(timeline, [theme], timeline.lived)
    all.map(heap => "{heap.label(timeline, all)} {wording.weeks(heap.weeks.size)}")
  } else if chosen is :following(thread) {
    own = timeline.weeks_with(thread)
    name = timeline.threads.get(thread)?.name else ""
    both = [(name, own), ("Other weeks", timeline.lived - own)].filter(it => it.1 > 0)
    both.map(it => "{it.0} {wording.weeks(it.1)}")
  } else {
    proposed.map(it => "{titles.of(it, timeline)} {wording.weeks(it.stop - it.start)}")
  }

  expect pictures.all_text(picture).contains(labels.join(" "))

  frame = pictures.frame(picture)
  var taken = tile_boxes(picture)
  for writing in writings(picture) {
    for box in writing.boxes {
      expect is_within(box, frame)
      expect not taken.any(it => it.overlaps(box))
    }

    taken.extend(writing.boxes)
  }
}

test "with room made for long labels, each heap still stands on its own" (seed: u32, theme: Theme) {
  set_time_limit(120s)
  timeline = with_long_names(long_life(seed))
  arrangement.expect_weeks_in_their_heaps(arrange(:heaps(theme), timeline, []).0, timeline, theme)
}

test "the key has just the names whose colors show, by theme, each after its own color" (
  seed: u32,
  chosen: Arrangement,
) {
  set_time_limit(120s)
  timeline = with_long_names(long_life(seed))
  picture = draw(chosen, timeline, chapters.propose(timeline, :natural))
  var expected = List<(Text?, Text)>()
  for position, paint in colors.choose(timeline) {
    if timeline.weeks_with(position) == 0 or (chosen is :heaps(theme) and theme != paint.theme) {
      continue
    }

    if chosen is :following(thread) and thread != position { continue }
    heading: (Text?, Text) = (none, paint.theme.heading)
    if not expected.has(heading) { expected.push(heading) }
    expected.push(("{paint.color}", timeline.threads[position].name))
  }

  written = writings(picture)
  last_label =
    written.find_last_where(it => it.text.contains(" week")) else panic("there's no label")
  expect written[last_label + 1..].map(it => (it.after, it.text)) == expected
  painted = Set.of(strokes(picture).map(it => it.color).filter(it => it != blank_color))
  expect Set.of(expected.filter_map(it => it.0)) == painted
}

test "a followed name's picture has its color on just its own weeks, and no other color" (
  seed: u32,
) {
  set_time_limit(120s)
  timeline = long_life(seed)
  for thread, paint in colors.choose(timeline) {
    if thread % 4 != seed % 4 { continue }
    stripes = strokes(draw(:following(thread), timeline, [])).filter(it => it.color != blank_color)
    expect stripes.all(it => it.color == paint.color)
    expect stripes.sum(it => it.tiles().size) == timeline.weeks_with(thread)
  }
}
