// The key under a saved picture. Each theme has a heading, and then its names in rows.
import markup
import ../rules/life { Theme }
import ../rules/timeline { Timeline }
import ./colors { Paint }
import ./lettering { line_height }

const text_size = 14
const indent = 20
const row_gap = 4

// A long name takes as many columns as it needs.
const columns = 5

pub data Key { parts: List<Html> = [], bottom: Int }

// A name with no week yet has no color in the picture, so it's left out.
pub fn draw(timeline: Timeline, shown: [Bool], palette: [Paint], top: Int, width: Int) -> Key {
  var key = Key { bottom: top }
  for theme in Theme.all {
    var entries = List<(Text, Paint)>()
    for position, thread in timeline.threads {
      if thread.theme == theme and shown[position] and timeline.weeks_with(position) > 0 {
        entries.push((thread.name, palette[position]))
      }
    }

    if not entries.is_empty() { key.add(theme, entries, width) }
  }

  key
}

fn Key.add(edit self, theme: Theme, entries: [(Text, Paint)], width: Int) {
  @parts.push("<text y='{@bottom + 32}' font-size='15' font-weight='bold'>{theme.heading}</text>")
  column_width = width / columns
  var x = 0, y = @bottom + 42
  for (name, paint) in entries {
    needed =
      (indent + lettering.width_of("{name} ", text_size)).ceil_div(column_width) * column_width
    if x > 0 and x + needed > width { (x, y) = (0, @bottom + row_gap) }
    lines = lettering.wrap(name, text_size, width - indent)
    @parts.push(entry(lines, paint, x, y))
    @bottom = y + lines.size * line_height
    x += needed
  }
}

fn entry(lines: [Text], paint: Paint, x: Int, y: Int) -> Html {
  (left, baseline) = (x + indent, y + 12)
  """
    <rect x="{x}" y="{y}" width="14" height="14" fill="{paint.color}"/>
    <text x="{left}" y="{baseline}" font-size="{text_size}">{lettering.set(lines, left, baseline)}</text>
    """
}
