// In a saved picture, each chapter has a bar beside it, and then its title and its count.
import markup
import ../rules/chapters { Chapter }
import ../rules/direction
import ../rules/timeline { Timeline }
import ../rules/titles
import ../wording
import ./layout { Area, Layout }
import ./lettering { count_size, label_size, line_height, muted }

// The title is measured from the bar's top left corner.
const indent = 12
const first_baseline = 13

const space_below = 2
const gap_between_bars = 3

// A label that's too long for the page's layout pushes down the next, but no tile moves. A count
// may run past the layout's right edge by up to `overhang`.
pub fn draw(
  edit laid_out: Layout,
  chapters: [Chapter],
  timeline: Timeline,
  overhang: Int,
) -> List<Html> {
  var labels = List<Html>(), taken = 0
  for i, chapter in chapters {
    (area, count) = (laid_out.groups[i].label, wording.weeks(chapter.stop - chapter.start))
    lines = wrap(titles.of(chapter, timeline), count, area.width - indent, overhang)
    top = max(area.y, taken)
    taken = max(area.bottom(), top + lines.size * line_height + space_below)
    labels.push(label(Area { ..area, y: top, height: taken - top }, lines, count))
  }

  laid_out.height = max(laid_out.height, taken)
  labels
}

// The count goes at the end of the last line, which is empty if the title leaves it no room.
fn wrap(title: Str, count: Str, room: Int, overhang: Int) -> List<Text> {
  var lines = lettering.wrap("{direction.closed(title)} ", label_size, room)
  last_width = lettering.width_of(lines[lines.size - 1], label_size)
  if last_width + lettering.width_of(count, count_size) >= room + overhang { lines.push("") }
  lines
}

fn label(area: Area, lines: [Text], count: Str) -> Html {
  (x, y) = (area.x + indent, area.y + first_baseline)
  ending: Html = """
    <tspan font-size="{count_size}" fill="{muted}">{count}</tspan>
    """

  """
    <rect x="{area.x}" y="{area.y}" width="2" height="{area.height - gap_between_bars}" fill="#c9c0ae"/>
    <text x="{x}" y="{y}" font-size="{label_size}">{lettering.set(lines, x, y, ending: ending)}</text>
    """
}
