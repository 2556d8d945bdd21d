// Helpers that read a saved picture back, and work out where things fall in it, as a browser would.
import test_tabs { BoundingBox }

pub const blank_color = "#d9d2c4"

pub data Square { x: Int, y: Int, size: Int }

// One color on some tiles. `middle` is measured down from a tile's top edge.
pub data Stroke { color: Text, thickness: F64, middle: F64, lines: Text }

pub fn Stroke.tiles(self) -> List<Square> { squares(@lines) }

// The tiles that a path's `d` draws, in a picture or on the page.
pub fn squares(lines: Str) -> List<Square> {
  lines.split('M').list()[1..].map(line => square(line) else panic("not a tile"))
}

fn square(line: Str) -> Square? {
  (x, rest) = line.cut(' ')
  (y, size) = (try rest).cut('h')
  Square { x: try x.to_int(), y: try y.to_int(), size: try (try size).to_int() }
}

// Tiles that look alike have a blank stroke, and then one for each stripe.
pub fn strokes(picture: Str) -> List<Stroke> {
  tags(picture, "path").map(tag => {
    (sideways, middle) = translation(tag)
    expect sideways == 0.0
    Stroke {
      color: value_of(tag, "stroke") else panic("a path has no color"),
      thickness: number_of(tag, "stroke-width") else panic("a path has no width"),
      middle,
      lines: value_of(tag, "d") else panic("a path has no lines"),
    }
  })
}

pub fn tiles_of_color(picture: Str, color: Str) -> List<Square> {
  strokes(picture).filter(it => it.color == color).flat_map(it => it.tiles())
}

// Where the tiles fall in the frame.
pub fn tile_boxes(picture: Str) -> List<BoundingBox> {
  (left, top) = translation(tags(picture, "g")[0])
  strokes(picture).flat_map(it => it.tiles()).map(tile => BoundingBox {
    x: left + F64(tile.x),
    y: top + F64(tile.y),
    width: F64(tile.size),
    height: F64(tile.size),
  })
}

pub fn frame(picture: Str) -> BoundingBox {
  view_box = value_of(tags(picture, "svg")[0], "viewBox") else panic("there's no frame")
  [x, y, width, height] = whole_numbers(view_box) else panic("not a frame")
  BoundingBox { x: F64(x), y: F64(y), width: F64(width), height: F64(height) }
}

pub fn is_within(box: BoundingBox, outer: BoundingBox) -> Bool {
  outer.x <= box.x <= outer.x + outer.width - box.width
    and outer.y <= box.y <= outer.y + outer.height - box.height
}

// A <text> element, with a box for each piece of it. `after` is the fill of the element before it.
pub data Writing {
  text: Text = "",
  lines: List<Text> = [],
  boxes: List<BoundingBox> = [],
  after: Text?,
}

data Style { x: F64 = 0.0, y: F64 = 0.0, size: F64 = 16.0, anchor: Text = "start" }

// DejaVu Serif's widths from the space to the tilde, at a size of 100. It's wider than Georgia, and
// stands in for it on some machines.
const widths = [
  32, 40, 46, 84, 64, 95, 89, 27, 39, 39, 50, 84, 32, 34, 32, 34, 64, 64, 64, 64, 64, 64, 64, 64,
  64, 64, 34, 34, 84, 84, 84, 54, 100, 72, 73, 77, 80, 73, 69, 80, 87, 40, 40, 75, 66, 102, 88, 82,
  67, 82, 75, 69, 67, 84, 72, 103, 71, 66, 69, 39, 34, 39, 84, 50, 50, 60, 64, 56, 64, 59, 37, 64,
  64, 32, 31, 61, 32, 95, 64, 60, 64, 64, 48, 51, 40, 64, 56, 86, 56, 56, 53, 64, 34, 64, 84,
]

fn width_at_100(letter: Char) -> Int {
  match letter {
    '’' => 32
    'é' => 59
    'щ' => 93
    '東' | '…' => 100
    'Ю' => 119
    '😀' => 125
    else => widths[Int(letter) - 32]
  }
}

pub fn writings(picture: Str) -> List<Writing> {
  var found = List<Writing>(), styles: List<Style> = [Style {}]
  var x = 0.0, y = 0.0, fill: Text? = none, starts_a_line = false
  for part in picture.split('<').list()[1..] {
    (tag, content) = part.cut('>')
    if tag.starts_with("/") {
      _ = styles.pop()
    } else if not tag.ends_with("/") {
      styles.push(style_of(tag, styles[styles.size - 1]))
      if tag.starts_with("text") {
        found.push(Writing { after: fill })
        (x, y) = (0.0, 0.0)
      }

      if value_of(tag, "y") is not none { starts_a_line = true }
      (x, y) = (number_of(tag, "x") else x, number_of(tag, "y") else y)
    }

    fill = value_of(tag, "fill")
    (text, style) = ((content else "").replace("\n", " "), styles.last() else continue)
    if text.is_blank() { continue }
    var width = 0.0
    for letter in text.chars { width += F64(width_at_100(letter)) * style.size / 100.0 }
    left = style.x + x - width * share_before(style.anchor)
    edit writing = found[found.size - 1]
    writing.text.add(text)
    if starts_a_line { writing.lines.push("") }
    writing.lines[writing.lines.size - 1].add(text)
    starts_a_line = false
    writing.boxes.push(BoundingBox {
      x: left,
      y: style.y + y - 0.85 * style.size,
      width,
      height: 1.1 * style.size,
    })

    x += width
  }

  found
}

// All that's written, in order, with a space between one writing and the next.
pub fn all_text(picture: Str) -> Text { writings(picture).map(it => it.text.trim()).join(" ") }

fn style_of(tag: Str, outer: Style) -> Style {
  (right, down) = translation(tag)
  Style {
    x: outer.x + right,
    y: outer.y + down,
    size: number_of(tag, "font-size") else outer.size,
    anchor: value_of(tag, "text-anchor") else outer.anchor,
  }
}

table share_before(anchor: Str) -> F64 {
  "middle" => 0.5
  "end"    => 1.0
  else     => 0.0
}

fn tags(picture: Str, name: Str) -> List<Text> {
  picture.split_text("<{name} ").list()[1..].map(rest => "{name} {rest.cut('>').0}")
}

// A value is in single quotes or double ones.
fn value_of(tag: Str, name: Str) -> Text? {
  quoted = try tag.cut_text(" {name}=").1
  "{quoted[1..].cut(quoted[0]).0}"
}

fn number_of(tag: Str, name: Str) -> F64? { value_of(tag, name)?.to_float() }

fn translation(tag: Str) -> (F64, F64) {
  moved = (value_of(tag, "transform") else "(0 0)").cut('(').1 else panic("not a translation")
  by = moved.replace(")", "").words().list().filter_map(it => it.to_float())
  (by[0], by[1])
}

pub fn whole_numbers(text: Str) -> List<Int> { text.words().list().filter_map(it => it.to_int()) }
