// In a saved picture, each heap has its label below it, and its count on a line below that.
import markup
import ../rules/heaps { Heap }
import ../rules/timeline { Timeline }
import ../wording
import ./layout { Area, Layout }
import ./lettering { count_size, label_size, line_height, muted }

// From the foot of the heap down to the first baseline, from the label's last baseline down to the
// count's, and from there down to the next shelf.
const first_baseline = 20
const count_drop = 17
const space_below = 7

// A label that's too long for the page's layout pushes down the shelves that are below it.
pub fn draw(edit laid_out: Layout, all: [Heap], timeline: Timeline) -> List<Html> {
  var labels = List<Html>()
  for i, heap in all {
    area = laid_out.groups[i].label
    lines = lettering.wrap(heap.label(timeline, all), label_size, area.width)
    count_baseline = first_baseline + (lines.size - 1) * line_height + count_drop
    height = count_baseline + space_below
    if height > area.height { laid_out.open_gap(area.bottom(), height - area.height) }
    labels.push(label(area, lines, wording.weeks(heap.weeks.size), count_baseline))
  }

  labels
}

fn label(area: Area, lines: [Text], count: Str, count_baseline: Int) -> Html {
  """
    <g transform="translate({area.x + area.width / 2} {area.y})" text-anchor="middle">
    <text y="{first_baseline}" font-size="{label_size}">{lettering.set(lines, 0, first_baseline)}</text>
    <text y="{count_baseline}" font-size="{count_size}" fill="{muted}">{count}</text>
    </g>
    """
}
