// An arrangement as an SVG file that stands by itself, to print or to send to someone.
import markup
import ../rules/chapters { Chapter }
import ../rules/heaps
import ../rules/life { Theme }
import ../rules/rough_date
import ../rules/timeline { Timeline }
import ../rules/titles
import ../wording
import ./arrangement { Arrangement }
import ./colors
import ./layout { Area }
import ./pour { Pose }
import ./stripes { Stripe }

const width = 1000
const margin = 50
const heading_height = 130

pub fn draw(chosen: Arrangement, timeline: Timeline, chapters: [Chapter]) -> Text {
  laid_out = chosen.lay_out(timeline, chapters, width)
  var parts = tiles(timeline, pour.at_rest(laid_out, chosen.themes()))
  for mark in laid_out.ages {
    parts.push("<text x='18' y='{mark.y + 9}' font-size='11' text-anchor='end'>{mark.age}</text>")
  }

  for i, (name, size) in names_and_sizes(chosen, timeline, chapters) {
    area = laid_out.groups[i].label
    parts.push(
      if chosen is :heaps(_) {
        label_below(area, name, size)
      } else {
        label_beside(area, name, size)
      }
    )
  }

  dates = "{rough_date.write(timeline.life.birth)} to {rough_date.write(timeline.today)}"
  framed(parts, "{wording.weeks(timeline.lived)}, from {dates}", laid_out.height).xml()
}

fn framed(parts: List<Html>, subtitle: Str, height: Int) -> Html {
  (right, bottom) = (width + 2 * margin, heading_height + height + margin)
  """
    <svg xmlns="http://www.w3.org/2000/svg" viewBox="0 0 {right} {bottom}" font-family="Georgia, serif">
    <rect width="100%" height="100%" fill="#faf6ee"/>
    <text x="{margin}" y="70" font-size="36" font-weight="bold">A Life in Weeks</text>
    <text x="{margin}" y="98" font-size="16" fill="#6b6357">{subtitle}</text>
    <g transform="translate({margin} {heading_height})">{parts}</g>
    </svg>
    """
}

fn names_and_sizes(
  chosen: Arrangement,
  timeline: Timeline,
  chapters: [Chapter],
) -> List<(Text, Int)> {
  :heaps(theme) =
    chosen else return chapters.map(it => (titles.of(it, timeline), it.stop - it.start))
  all = heaps.sort_weeks(timeline, [theme], timeline.lived)
  all.map(heap => (heap.label(timeline, all), Int(heap.weeks.size)))
}

fn tiles(timeline: Timeline, pose: Pose) -> List<Html> {
  size = pose.tile_size
  blank = Stripe { color: "#d9d2c4", middle: F64(size) / 2.0, thickness: F64(size) }
  palette = colors.choose(timeline)
  var paths = List<Html>()
  for batch in heaps.sort_weeks(timeline, Theme.all, timeline.lived) {
    lines = stripes.lines(batch.weeks.map(week => pose.spots[week]), size)
    paints = batch.threads.map(thread => palette[thread])
    for stripe in [blank] + stripes.of(paints, size, pose.strengths) {
      paths.push("""
        <path d="{lines}" stroke="{stripe.color}" stroke-width="{stripe.thickness}"
          transform="translate(0 {stripe.middle})"/>
        """)
    }
  }

  paths
}

fn label_below(area: Area, name: Str, size: Int) -> Html {
  """
    <g transform="translate({area.x + area.width / 2} {area.y})" text-anchor="middle">
    <text y="20" font-size="15">{shorten(name, area.width)}</text>
    <text y="37" font-size="12" fill="#6b6357">{wording.weeks(size)}</text>
    </g>
    """
}

fn label_beside(area: Area, name: Str, size: Int) -> Html {
  """
    <rect x="{area.x}" y="{area.y}" width="2" height="{area.height - 3}" fill="#c9c0ae"/>
    <text x="{area.x + 12}" y="{area.y + 13}" font-size="15">{shorten(name, area.width - 50)}
    <tspan font-size="12" fill="#6b6357">{wording.weeks(size)}</tspan></text>
    """
}

// Text doesn't wrap in SVG, so a name is cut to the letters that are likely to fit.
fn shorten(name: Str, room: Int) -> Text {
  var kept = ""
  for letter in name.chars {
    if kept.char_count() >= room / 7 { return kept + "…" }
    kept.push_char(letter)
  }

  kept
}
