// An arrangement as an SVG file that stands by itself, to print or to send to someone.
import markup
import ../rules/chapters { Chapter }
import ../rules/heaps
import ../rules/life { Theme }
import ../rules/rough_date
import ../rules/timeline { Timeline }
import ../wording
import ./arrangement { Arrangement }
import ./color_key
import ./colors { Paint }
import ./labels_below
import ./labels_beside
import ./layout { Layout }
import ./lettering { muted }
import ./pour { Pose }
import ./stripes { Stripe }

const width = 1000
const margin = 50
const heading_height = 130

pub fn draw(showing: Arrangement, timeline: Timeline, chapters: [Chapter]) -> Text {
  (laid_out, labels) = arrange(showing, timeline, chapters)
  (palette, shown) = (colors.choose(timeline), showing.shown_threads(timeline))
  var parts = tiles(timeline, palette, pour.at_rest(laid_out, shown))
  for mark in laid_out.ages {
    parts.push("<text x='18' y='{mark.y + 9}' font-size='11' text-anchor='end'>{mark.age}</text>")
  }

  key = color_key.draw(timeline, shown, palette, laid_out.height, width)
  dates = "{rough_date.write(timeline.life.birth)} to {rough_date.write(timeline.today)}"
  subtitle = "{wording.weeks(timeline.lived)}, from {dates}"
  framed(parts + labels + key.parts, subtitle, key.bottom).xml()
}

// It's the page's layout, with room made for each label in full, and those labels.
fn arrange(showing: Arrangement, timeline: Timeline, chapters: [Chapter]) -> (Layout, List<Html>) {
  var laid_out = showing.lay_out(timeline, chapters, width)
  labels = match showing {
    :calendar | :chapters => labels_beside.draw(edit laid_out, chapters, timeline, margin)
    :heaps(_) | :following(_) =>
      labels_below.draw(edit laid_out, showing.heaps_in(timeline), timeline)
  }

  (laid_out, labels)
}

fn framed(parts: List<Html>, subtitle: Str, height: Int) -> Html {
  (right, bottom) = (width + 2 * margin, heading_height + height + margin)
  """
    <svg xmlns="http://www.w3.org/2000/svg" viewBox="0 0 {right} {bottom}" font-family="Georgia, serif">
    <rect width="100%" height="100%" fill="#faf6ee"/>
    <text x="{margin}" y="70" font-size="36" font-weight="bold">A Life in Weeks</text>
    <text x="{margin}" y="98" font-size="16" fill="{muted}">{subtitle}</text>
    <g transform="translate({margin} {heading_height})">{parts}</g>
    </svg>
    """
}

fn tiles(timeline: Timeline, palette: [Paint], pose: Pose) -> List<Html> {
  size = pose.tile_size
  blank = Stripe { color: "#d9d2c4", middle: F64(size) / 2.0, thickness: F64(size) }
  var paths = List<Html>()
  for batch in heaps.sort_weeks(timeline, Theme.all, timeline.lived) {
    lines = stripes.lines(batch.weeks.map(week => pose.spots[week]), size)
    for stripe in [blank] + stripes.of(batch.threads(), palette, size, pose.strengths) {
      paths.push("""
        <path d="{lines}" stroke="{stripe.color}" stroke-width="{stripe.thickness}"
          transform="translate(0 {stripe.middle})"/>
        """)
    }
  }

  paths
}
