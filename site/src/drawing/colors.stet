// Each theme has a family of colors. They go from dark to light and back, so that a thread stands
// out from the one before it, and they all show on both a light page and a dark one.
import ../rules/heaps { Heap }
import ../rules/life { Theme }
import ../rules/timeline { Timeline }

const greens: [Literal; 10] = [
  "#1f8a78", "#86c9a0", "#4c7d3a", "#b2cc62", "#17a7ad", "#9adbd6", "#52ac46", "#2ccbe3", "#146572",
  "#6be6a4",
]

const golds: [Literal; 10] = [
  "#f5cf5b", "#d98f1f", "#f2b93f", "#a8701f", "#ead98a", "#c2a12a", "#755c18", "#cab288", "#968c14",
  "#83774c",
]

const blues: [Literal; 10] = [
  "#7fb2ec", "#3560b5", "#ab97e6", "#5a4aa8", "#4b94d1", "#bcc4f2", "#9a64be", "#64769a", "#6470dc",
  "#6a567e",
]

const reds: [Literal; 10] = [
  "#ee8a5e", "#b23a6b", "#de4f43", "#f6a9b4", "#96382c", "#df7cb9", "#8c2a7a", "#b07486", "#d4569a",
  "#8e5864",
]

pub data Paint { theme: Theme, color: Literal }

// A paint for each of the timeline's threads. They take their family's colors in turn, but pass
// over any that would hide a stripe.
pub fn choose(timeline: Timeline) -> List<Paint> {
  batches = heaps.sort_weeks(timeline, Theme.all, timeline.lived).map(it => it.threads())
  var paints = List<Paint>()
  for position, thread in timeline.threads {
    family = family_of(thread.theme)
    turn = paints.count(it => it.theme == thread.theme)
    in_turn = List.filled_by(family.size, i => family[(turn + i) % family.size])
    tiles = batches.filter(it => it.has(position)).map(batch => {
      earlier = batch.filter(it => it < position and paints[it].theme == thread.theme)
      earlier.map(it => paints[it].color)
    })

    color = in_turn.min_by(it => clashes(it, tiles)) else panic("a family has no colors")
    paints.push(Paint { theme: thread.theme, color })
  }

  paints
}

// Given the colors that some tiles have so far, it's worst to leave one all of a color, and next
// worst to repeat one.
fn clashes(color: Literal, tiles: [List<Literal>]) -> (Int, Int) {
  repeating = tiles.filter(tile => tile.has(color))
  (repeating.count(tile => tile.all(it => it == color)), repeating.size)
}

const unrecorded_line: Literal = "#a39a89"

// A color for each heap's line on one chart. A heap of one name has that name's. A shared heap has
// that of its newest name that's free, or else any of its theme's that is.
pub fn of_lines(lines: [Heap], palette: [Paint]) -> List<Literal> {
  var chosen =
    lines.map(it => if it.threads() is [only] { palette[only].color } else { unrecorded_line })
  for i, line in lines {
    threads = line.threads()
    if threads.size < 2 { continue }
    own = threads.reversed().map(thread => palette[thread].color)
    choices = own + family_of(palette[threads[0]].theme).map(it => it)
    free = choices.first_where(it => not chosen.has(it)) else own[0]
    chosen[i] = free
  }

  chosen
}

table family_of(theme: Theme) -> [Literal; 10] {
  :home      => greens
  :school    => golds
  :job       => blues
  :companion => reds
}
