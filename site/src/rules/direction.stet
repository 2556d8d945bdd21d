// Hebrew and Arabic run from right to left, and take along any number, sign or such name that comes
// next on the line. So a new line that has any of those after a name or a title has to keep it in:
// - If the line is text, as a sentence or a picture's label is, use `Thread.label` or `Heap.label`
//   for a name, and `closed` for whatever else the person typed.
// - If it's markup, with each name after its color, draw views/colored_name. That needs no marks,
//   since its style sheet has the browser keep the name in.
// A name that ends its line, or has a box of its own as in a flex row, needs neither.

const embeddings = "\u{202a}\u{202b}\u{202d}\u{202e}"
const isolates = "\u{2066}\u{2067}\u{2068}"
const end_of_embedding = "\u{202c}"
const end_of_isolate = "\u{2069}"
const left_to_right_mark = "\u{200e}"

// Unicode keeps these ranges for such scripts, and has a mark that acts as one of their letters.
fn is_right_to_left(letter: Char) -> Bool {
  Int(letter) is 0x590..=0x8ff | 0x200f | 0xfb1d..=0xfdff | 0xfe70..=0xfefc | 0x10800..=0x10fff
    | 0x1e800..=0x1efff
}

// A name with invisible marks after it, if it needs them to leave the rest of its line in order.
// One that was pasted may also have begun a direction that it never ends.
pub fn closed(name: Str) -> Text {
  var ending = "", needs_mark = false
  for letter in name.chars {
    if embeddings.contains("{letter}") { ending = end_of_embedding + ending }
    if isolates.contains("{letter}") { ending = end_of_isolate + ending }
    if is_right_to_left(letter) { needs_mark = true }
  }

  if needs_mark { "{name}{ending}{left_to_right_mark}" } else { "{name}{ending}" }
}

test closed {
  "Inês 東京 😀"        => "Inês 東京 😀"
  "דוד"                 => "דוד\u{200e}"
  "Café نور 2"          => "Café نور 2\u{200e}"
  "\u{2067}\u{202b}דוד" => "\u{2067}\u{202b}דוד\u{202c}\u{2069}\u{200e}"
}
