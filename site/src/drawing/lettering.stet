// Text doesn't wrap in SVG, and the font is up to whoever opens the file. So lines are broken here,
// by widths that are generous for Georgia and for the fonts that stand in for it.
import markup
import unicode

const narrow = " !'(),-./:;IJfijlt‘’"
const wide = "%@MWmwæœжмфшщыюψω"

// In hundredths of the font's size.
fn letter_width(letter: Str) -> Int {
  if unicode.trim_where(letter, unicode.is_default_ignorable).is_empty() { return 0 }
  if narrow.contains(letter) { return 40 }
  if wide.contains(letter) { return 105 }
  var width = 0
  for part in letter.chars {
    width += if unicode.is_lower(part) or part.is_digit() {
      65
    } else if part <= '~' {
      90
    } else {
      130
    }
  }

  width
}

pub fn width_of(text: Str, size: Int) -> Int {
  var width = 0
  for letter in unicode.graphemes(text) { width += letter_width(letter) }
  (width * size).ceil_div(100)
}

// The lines keep their spaces, so end to end they're just the text.
pub fn wrap(text: Str, size: Int, room: Int) -> List<Text> {
  var lines = List<Text>(), done = 0
  while done < text.size {
    line = first_line(text[done..], size, room)
    lines.push(line)
    done += line.size
  }

  lines
}

// A word is only split if it's too long for a line of its own.
fn first_line(text: Str, size: Int, room: Int) -> Str {
  var width = 0, end = 0, last_break: Int? = none
  for letter in unicode.graphemes(text) {
    width += letter_width(letter)
    if width * size > room * 100 and end > 0 and letter != " " {
      return text[..(last_break else end)]
    }

    end += letter.size
    if letter is " " | "-" { last_break = end }
  }

  text
}

pub const line_height = 18

// A heap's label or a chapter's title, and the count of weeks that goes with it.
pub const label_size = 15
pub const count_size = 12
pub const muted: Literal = "#6b6357"

// What goes in a <text> element that starts at x and y. The last line finishes with `ending`.
pub fn set(lines: [Text], x: Int, y: Int, ending: Html = "") -> List<Html> {
  var parts = List<Html>()
  for i, line in lines {
    words: Html = if i == lines.size - 1 { "{line}{ending}" } else { "{line}" }
    parts.push(
      if i == 0 { words } else { "<tspan x='{x}' y='{y + i * line_height}'>{words}</tspan>" }
    )
  }

  parts
}

expect wrap("Leeds", 10, 100) == ["Leeds"]
expect wrap("דוד\u{200e}", 10, 39) == ["דוד\u{200e}"]
expect wrap("Old Stow-on-the-Wold", 10, 40) == ["Old ", "Stow-", "on-the-", "Wold"]
expect wrap("Estu\u{301}dio", 10, 1) == ["E", "s", "t", "u\u{301}", "d", "i", "o"]

test "wrapping loses nothing" (text: Text, room: u8) {
  expect wrap(text, 15, room).join("") == text
}
