// Works out where a saved picture's text falls, as a browser would.
import test_tabs { BoundingBox }

// A <text> element, with a box for each line of it. `after` is the fill of the element before it.
pub data Writing { text: Text = "", boxes: List<BoundingBox> = [], after: Text? }

data Style { x: F64 = 0.0, y: F64 = 0.0, size: F64 = 16.0, anchor: Text = "start" }

// DejaVu Serif's widths from the space to the tilde, at a size of 100. It's wider than Georgia, and
// stands in for it on some machines.
const widths = [
  32, 40, 46, 84, 64, 95, 89, 27, 39, 39, 50, 84, 32, 34, 32, 34, 64, 64, 64, 64, 64, 64, 64, 64,
  64, 64, 34, 34, 84, 84, 84, 54, 100, 72, 73, 77, 80, 73, 69, 80, 87, 40, 40, 75, 66, 102, 88, 82,
  67, 82, 75, 69, 67, 84, 72, 103, 71, 66, 69, 39, 34, 39, 84, 50, 50, 60, 64, 56, 64, 59, 37, 64,
  64, 32, 31, 61, 32, 95, 64, 60, 64, 64, 48, 51, 40, 64, 56, 86, 56, 56, 53, 64, 34, 64, 84,
]

fn width_at_100(letter: Char) -> Int {
  match letter {
    '’' => 32
    'é' => 59
    'щ' => 93
    '東' | '…' => 100
    'Ю' => 119
    '😀' => 125
    else => widths[Int(letter) - 32]
  }
}

fn value_of(tag: Str, name: Str) -> Text? {
  "{(try tag.replace("'", `"`).cut_text(" {name}=\"").1).cut('"').0}"
}

fn number_of(tag: Str, name: Str) -> F64? { value_of(tag, name)?.to_float() }

pub fn writings(picture: Str) -> List<Writing> {
  var found = List<Writing>(), styles: List<Style> = [Style {}]
  var x = 0.0, y = 0.0, fill: Text? = none
  for part in picture.split('<').list()[1..] {
    (tag, content) = part.cut('>')
    if tag.starts_with("/") {
      _ = styles.pop()
    } else if not tag.ends_with("/") {
      styles.push(within(tag, styles[styles.size - 1]))
      if tag.starts_with("text") {
        found.push(Writing { after: fill })
        (x, y) = (0.0, 0.0)
      }

      (x, y) = (number_of(tag, "x") else x, number_of(tag, "y") else y)
    }

    fill = value_of(tag, "fill")
    (text, style) = ((content else "").replace("\n", " "), styles.last() else continue)
    if text.is_blank() { continue }
    var width = 0.0
    for letter in text.chars { width += F64(width_at_100(letter)) * style.size / 100.0 }
    left = style.x + x - width * share_before(style.anchor)
    edit writing = found[found.size - 1]
    writing.text.add(text)
    writing.boxes.push(BoundingBox {
      x: left,
      y: style.y + y - 0.85 * style.size,
      width,
      height: 1.1 * style.size,
    })

    x += width
  }

  found
}

fn within(tag: Str, outer: Style) -> Style {
  moved = (value_of(tag, "transform") else "(0 0)").cut('(').1 else panic("not a translation")
  by = moved.replace(")", "").words().list().filter_map(it => it.to_float())
  Style {
    x: outer.x + by[0],
    y: outer.y + by[1],
    size: number_of(tag, "font-size") else outer.size,
    anchor: value_of(tag, "text-anchor") else outer.anchor,
  }
}

table share_before(anchor: Str) -> F64 {
  "middle" => 0.5
  "end"    => 1.0
  else     => 0.0
}
