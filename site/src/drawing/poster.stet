// An arrangement as an SVG file that stands by itself, to print or to send to someone.
import markup
import ../rules/chapters { Chapter }
import ../rules/direction
import ../rules/heaps
import ../rules/life { Theme }
import ../rules/rough_date
import ../rules/timeline { Timeline }
import ../rules/titles
import ../wording
import ./arrangement { Arrangement }
import ./color_key
import ./colors { Paint }
import ./layout { Area, Layout }
import ./lettering { line_height }
import ./pour { Pose }
import ./stripes { Stripe }

const width = 1000
const margin = 50
const heading_height = 130
const name_size = 15
const count_size = 12

// What's written by a heap or a chapter. `height` is the room that it needs.
data Label { lines: List<Text>, count: Text, height: Int }

pub fn draw(chosen: Arrangement, timeline: Timeline, chapters: [Chapter]) -> Text {
  (laid_out, labels) = arrange(chosen, timeline, chapters)
  (palette, shown) = (colors.choose(timeline), chosen.shown_threads(timeline))
  var parts = tiles(timeline, palette, pour.at_rest(laid_out, shown))
  for mark in laid_out.ages {
    parts.push("<text x='18' y='{mark.y + 9}' font-size='11' text-anchor='end'>{mark.age}</text>")
  }

  for i, group in laid_out.groups {
    (area, label) = (group.label, labels[i])
    parts.push(
      if chosen.has_heaps() { label_below(area, label) } else { label_beside(area, label) }
    )
  }

  key = color_key.draw(timeline, shown, palette, laid_out.height, width)
  dates = "{rough_date.write(timeline.life.birth)} to {rough_date.write(timeline.today)}"
  framed(parts + key.parts, "{wording.weeks(timeline.lived)}, from {dates}", key.bottom).xml()
}

// It's the page's layout, with room made for each label in full.
fn arrange(chosen: Arrangement, timeline: Timeline, chapters: [Chapter]) -> (Layout, List<Label>) {
  var laid_out = chosen.lay_out(timeline, chapters, width), labels = List<Label>()
  for i, (name, size) in names_and_sizes(chosen, timeline, chapters) {
    area = laid_out.groups[i].label
    if chosen.has_heaps() {
      labels.push(fit_below(area, name, wording.weeks(size)))
      if labels[i].height > area.height {
        laid_out.open_gap(area.bottom(), labels[i].height - area.height)
      }
    } else {
      labels.push(fit_beside(area, name, wording.weeks(size)))
      top = if i == 0 { area.y } else { max(area.y, laid_out.groups[i - 1].label.bottom()) }
      bottom = max(area.bottom(), top + labels[i].height)
      laid_out.groups[i].label = Area { ..area, y: top, height: bottom - top }
      laid_out.height = max(laid_out.height, bottom)
    }
  }

  (laid_out, labels)
}

fn framed(parts: List<Html>, subtitle: Str, height: Int) -> Html {
  (right, bottom) = (width + 2 * margin, heading_height + height + margin)
  """
    <svg xmlns="http://www.w3.org/2000/svg" viewBox="0 0 {right} {bottom}" font-family="Georgia, serif">
    <rect width="100%" height="100%" fill="#faf6ee"/>
    <text x="{margin}" y="70" font-size="36" font-weight="bold">A Life in Weeks</text>
    <text x="{margin}" y="98" font-size="16" fill="#6b6357">{subtitle}</text>
    <g transform="translate({margin} {heading_height})">{parts}</g>
    </svg>
    """
}

fn names_and_sizes(
  chosen: Arrangement,
  timeline: Timeline,
  chapters: [Chapter],
) -> List<(Text, Int)> {
  if not chosen.has_heaps() {
    return chapters.map(it => (titles.of(it, timeline), it.stop - it.start))
  }

  all = chosen.heaps_in(timeline)
  all.map(heap => (heap.label(timeline, all), Int(heap.weeks.size)))
}

fn tiles(timeline: Timeline, palette: [Paint], pose: Pose) -> List<Html> {
  size = pose.tile_size
  blank = Stripe { color: "#d9d2c4", middle: F64(size) / 2.0, thickness: F64(size) }
  var paths = List<Html>()
  for batch in heaps.sort_weeks(timeline, Theme.all, timeline.lived) {
    lines = stripes.lines(batch.weeks.map(week => pose.spots[week]), size)
    for stripe in [blank] + stripes.of(batch.threads(), palette, size, pose.strengths) {
      paths.push("""
        <path d="{lines}" stroke="{stripe.color}" stroke-width="{stripe.thickness}"
          transform="translate(0 {stripe.middle})"/>
        """)
    }
  }

  paths
}

fn fit_below(area: Area, name: Str, count: Text) -> Label {
  lines = lettering.wrap(name, name_size, area.width)
  Label { lines, count, height: lines.size * line_height + 26 }
}

fn label_below(area: Area, label: Label) -> Html {
  """
    <g transform="translate({area.x + area.width / 2} {area.y})" text-anchor="middle">
    <text y="20" font-size="{name_size}">{lettering.set(label.lines, 0, 20)}</text>
    <text y="{19 + label.lines.size * line_height}" font-size="{count_size}" fill="#6b6357">{label.count}</text>
    </g>
    """
}

// The count follows the name, even into the picture's margin, or else has a line of its own.
fn fit_beside(area: Area, name: Str, count: Text) -> Label {
  room = area.width - 12
  var lines = lettering.wrap("{direction.closed(name)} ", name_size, room)
  last_width = lettering.width_of(lines[lines.size - 1], name_size)
  if last_width + lettering.width_of(count, count_size) >= room + margin { lines.push("") }
  Label { lines, count, height: lines.size * line_height + 2 }
}

fn label_beside(area: Area, label: Label) -> Html {
  (x, y) = (area.x + 12, area.y + 13)
  count: Html = """
    <tspan font-size="{count_size}" fill="#6b6357">{label.count}</tspan>
    """

  """
    <rect x="{area.x}" y="{area.y}" width="2" height="{area.height - 3}" fill="#c9c0ae"/>
    <text x="{x}" y="{y}" font-size="{name_size}">{lettering.set(label.lines, x, y, ending: count)}</text>
    """
}
