import random
import test_tabs { BoundingBox }
import ../rules/example
import ../rules/life { Life, Span }
import ../rules/samples { after_weeks, day, long_life, over_weeks }
import ./layout { Point }
import ./typesetting { writings }

// What stands between each `before` and the next `after`.
fn pieces(picture: Str, before: Str, after: Str) -> List<Text> {
  picture.split_text(before).list()[1..].map(rest => "{rest.cut_text(after).0}")
}

fn numbers(text: Str) -> List<Int> { text.words().list().filter_map(it => it.to_int()) }

fn nora(chosen: Arrangement) -> Text {
  timeline = Timeline(example.life(), day("2027-03-01"))
  draw(chosen, timeline, chapters.propose(timeline, :natural))
}

test "a picture has every week once, in its place and inside the frame" (
  seed: u32,
  chosen: Arrangement,
) {
  set_time_limit(120s)
  timeline = long_life(seed)
  proposed = chapters.propose(timeline, :fine)
  (picture, laid_out) = (draw(chosen, timeline, proposed), arrange(chosen, timeline, proposed).0)
  (frame, corner) =
    (numbers(pieces(picture, `viewBox="`, `"`)[0]), numbers(pieces(picture, "translate(", ")")[0]))
  var drawn = List<Point>()
  for blank in pieces(picture, `<path d="M`, "/>").filter(it => it.contains("#d9d2c4")) {
    for line in blank.cut('"').0.split('M') {
      [x, y, size] = numbers(line.replace("h", " ")) else panic("not a tile")
      expect size == laid_out.tile_size()
      expect corner[0] + x + size <= frame[2] and corner[1] + y + size <= frame[3]
      drawn.push(Point { x, y })
    }
  }

  expect drawn.sorted_by(it => (it.y, it.x)) == laid_out.spots.sorted_by(it => (it.y, it.x))
}

test "a shared week's stripes lie side by side" {
  // Her second batch of weeks has a home and a school.
  paths = pieces(nora(:calendar), `" stroke=`, "/>").map(it => it.words().list().join(" "))
  expect paths[2..5] == [
    `"#d9d2c4" stroke-width="11" transform="translate(0 5.5)"`,
    `"#1f8a78" stroke-width="5.5" transform="translate(0 2.75)"`,
    `"#f5cf5b" stroke-width="5.5" transform="translate(0 8.25)"`,
  ]
}

// Each lane is a run of spans with new names, so there are never more at once than there are lanes.
fn in_lanes(theme: Theme, lanes: Int, seed: u32) -> Timeline {
  var rng = random.new(seed), spans = List<Span>()
  for lane in 0..lanes {
    cuts = Set.of(List.filled_by(2 + rng.below(12), _ => rng.below(300))).keys().sorted()
    for i in 1..cuts.size {
      spans.push(over_weeks(theme, "{lane} {i}", cuts[i - 1], last: cuts[i] - 1))
    }
  }

  after_weeks(300, spans)
}

type Lanes = Int where 2 <= it <= 13

test "a shared week is never one color, and up to ten things at once have one each" (
  theme: Theme,
  lanes: Lanes,
  seed: u32,
) {
  set_time_limit(120s)
  picture = draw(:heaps(theme), in_lanes(theme, lanes, seed), [])
  for tile in picture.split_text("#d9d2c4").list()[1..] {
    painted = pieces(tile, `stroke="#`, `"`)
    expect Set.of(painted).size >= min(painted.size, if lanes <= 10 { 10 } else { 2 })
  }
}

test "each chapter is labeled with its own length, below the one before" {
  picture = nora(each(Arrangement.calendar, :chapters))
  expect pieces(picture, `<tspan font-size="12" fill="#6b6357">`, " weeks")
    == ["405", "207", "371", "237", "620", "182", "550"]
  tops = pieces(picture, `<text x="735" y="`, `"`).flat_map(it => numbers(it))
  expect tops.size == 7
  for i in 1..7 { expect tops[i] >= tops[i - 1] + 20 }
}

test "each heap's name is under the middle of its own tiles" {
  picture = nora(:heaps(:home))
  groups =
    Arrangement.heaps(:home).lay_out(Timeline(example.life(), day("2027-03-01")), [], 1000).groups
  labels = pieces(picture, `<g transform="translate(`, "</g>")[1..]
  for i, name in ["Whitby", "Leeds", "Glasgow", "Nothing recorded", "London", "Lisbon"] {
    (at, heap) = (numbers(labels[i].cut(')').0), groups[i].tiles)
    expect labels[i].contains(">{name}<")
    expect (at[0] - heap.x - heap.width / 2).abs() <= 1 and at[1] == heap.bottom()
  }
}

test "a name that XML can't hold doesn't spoil the picture" {
  forbidden = each("\u{b}", "\u{ffff}")
  timeline = after_weeks(9, [over_weeks(:job, "Fish{forbidden}Chips", 0)])
  picture = draw(:heaps(:job), timeline, [])
  expect picture.contains("Chips") and not picture.contains(forbidden)
}

const long_names: List<Text> = [
  "Al",
  "St Mary’s Church of England Primary School",
  "Llanfairpwllgwyngyllgogerychwyrndrobwllllantysiliogogogoch",
  "W".repeat(60),
  "Café Ющ 😀😀 東東東東東東東東東東 THE OLD MILL ".repeat(4) + "from a backup",
]

fn with_long_names(timeline: Timeline) -> Timeline {
  var renamed = Life(timeline.life.birth)
  for span in timeline.life.spans {
    renamed.put(Span { ..span, name: long_names[numbers(span.name)[0]] })
  }

  Timeline(renamed, timeline.today)
}

fn tile_boxes(picture: Str) -> List<BoundingBox> {
  corner = numbers(pieces(picture, "translate(", ")")[0])
  pieces(picture, `<path d="M`, `"`).join("M").split('M').list().map(line => {
    [x, y, size] = numbers(line.replace("h", " ")) else panic("not a tile")
    BoundingBox {
      x: F64(corner[0] + x),
      y: F64(corner[1] + y),
      width: F64(size),
      height: F64(size),
    }
  })
}

test "every label is whole and in the frame, and clear of the tiles and all other text" (
  seed: u32,
  chosen: Arrangement,
) {
  set_time_limit(120s)
  timeline = with_long_names(long_life(seed))
  proposed = chapters.propose(timeline, :fine)
  picture = draw(chosen, timeline, proposed)
  labels = if chosen is :heaps(theme) {
    all = heaps.sort_weeks(timeline, [theme], timeline.lived)
    all.map(heap => "{heap.label(timeline, all)} {wording.weeks(heap.weeks.size)}")
  } else if chosen is :following(thread) {
    own = timeline.weeks_with(thread)
    name = timeline.threads.get(thread)?.name else ""
    both = [(name, own), ("Other weeks", timeline.lived - own)].filter(it => it.1 > 0)
    both.map(it => "{it.0} {wording.weeks(it.1)}")
  } else {
    proposed.map(it => "{titles.of(it, timeline)} {wording.weeks(it.stop - it.start)}")
  }

  written = writings(picture)
  expect written.map(it => it.text.trim()).join(" ").contains(labels.join(" "))

  frame = numbers(pieces(picture, `viewBox="`, `"`)[0]).map(it => F64(it))
  var taken = tile_boxes(picture)
  for writing in written {
    for box in writing.boxes {
      expect 0.0 <= box.x <= frame[2] - box.width and 0.0 <= box.y <= frame[3] - box.height
      expect not taken.any(it => it.overlaps(box))
    }

    taken.extend(writing.boxes)
  }
}

test "with room made for long labels, each heap still stands on its own" (seed: u32, theme: Theme) {
  set_time_limit(120s)
  timeline = with_long_names(long_life(seed))
  arrangement.expect_weeks_in_their_heaps(arrange(:heaps(theme), timeline, []).0, timeline, theme)
}

test "the key has just the names whose colors show, by theme, each after its own color" (
  seed: u32,
  chosen: Arrangement,
) {
  set_time_limit(120s)
  timeline = with_long_names(long_life(seed))
  picture = draw(chosen, timeline, chapters.propose(timeline, :natural))
  var expected = List<(Text?, Text)>()
  for position, paint in colors.choose(timeline) {
    if timeline.weeks_with(position) == 0 or (chosen is :heaps(theme) and theme != paint.theme) {
      continue
    }

    if chosen is :following(thread) and thread != position { continue }
    heading: (Text?, Text) = (none, paint.theme.heading)
    if not expected.has(heading) { expected.push(heading) }
    expected.push(("{paint.color}", timeline.threads[position].name))
  }

  written = writings(picture)
  last_label =
    written.find_last_where(it => it.text.contains(" week")) else panic("there's no label")
  expect written[last_label + 1..].map(it => (it.after, it.text)) == expected
  painted = Set.of(pieces(picture, `stroke="`, `"`).filter(it => it != "#d9d2c4"))
  expect Set.of(expected.filter_map(it => it.0)) == painted
}

test "a followed name's picture has its color on just its own weeks, and no other color" (
  seed: u32,
) {
  set_time_limit(120s)
  timeline = long_life(seed)
  for thread, paint in colors.choose(timeline) {
    if thread % 4 != seed % 4 { continue }
    picture = draw(:following(thread), timeline, [])
    paths = pieces(picture, `<path d="`, "/>").filter(it => not it.contains("#d9d2c4"))
    expect paths.all(it => it.contains(`stroke="` + "{paint.color}"))
    expect paths.sum(path => path.cut('"').0.bytes.count(it => it == 'M'))
      == timeline.weeks_with(thread)
  }
}
