// A small chart of how a heap and its rivals grew, with a ring where one passes another. Colors
// alone are too alike to tell whose line is whose, so each ends in a number that the key explains.
import ../drawing/colors
import ../drawing/line_tags
import ../rules/race { Overtaking, Race }
import ../scene
import ./race_wording { label_of }

const width = 280
const height = 84
const samples = 70

// The week at the right edge, and the size at the top.
data Scale { weeks: Int, size: Int }

fn Scale.x(self, week: Int) -> Text { (F64(week * width) / F64(@weeks)).to_fixed(1) }

fn Scale.y(self, size: Int) -> Text { (F64((@size - size) * height) / F64(@size)).to_fixed(1) }

fn Scale.row(self, size: Int) -> Int { ((@size - size) * height + @size / 2) / @size }

pub view RaceChart(race: Race, heap: Size, marks: List<Overtaking>) {
  live runners =
    Set.of(marks.flat_map(it => [it.winner, it.loser])).keys().sorted_by(it => it == heap)
  live last_week = min(max(race.lived, marks.last()?.week else 0) * 21 / 20 + 1, race.horizon)
  live largest = @runners.map(it => race.size_before(it, @last_week)).max() else 1
  live scale = Scale { weeks: @last_week, size: @largest }
  live strokes = colors.of_lines(@runners.map(it => race.heaps[it]), scene.palette)

  // Positions in `runners`, in the order that their lines end, from the top down.
  live ranking =
    List.filled_by(@runners.size, i => i).sorted_by(i => -race.size_before(@runners[i], @last_week))
  live ends = @ranking.map(i => @scale.row(race.size_before(@runners[i], @last_week)))
  live tags = line_tags.place(@ends, height)
  live bottom = max(height + 18, (@tags.last() else 0) + 6)

  <svg class="race" viewBox="-5 -6 {width + 32} {@bottom + 6}" aria-hidden="true">
    <path class="axis" d="M0 {height}H{width}M{@scale.x(race.lived)} 0V{height + 4}"/>
    if race.lived * 4 > @last_week { <text y={height + 15}>"Birth"</text> }
    <text x={@scale.x(race.lived)} y={height + 15} text-anchor="middle">"Today"</text>
    for i, runner in @runners key runner {
      <g class="runner" class.own={runner == heap} stroke={@strokes[i]}>
        <polyline points={growth(race, runner, 0, race.lived, @scale)}/>
        <polyline class="forecast" points={growth(race, runner, race.lived, @last_week, @scale)}/>
      </g>
    }
    for rank, i in @ranking key i {
      <g class="tag">
        <path d="M{width + 2} {@ends[rank]}L{width + 13} {@tags[rank]}" stroke={@strokes[i]}/>
        <text x={width + 15} y={@tags[rank]}>"{rank + 1}"</text>
      </g>
    }
    for i, mark in marks key i {
      <circle cx={@scale.x(mark.week)} cy={@scale.y(race.size_before(heap, mark.week))} r="3.5"/>
    }
  </svg>
  <div class="line-key" aria-hidden="true">
    for rank, i in @ranking key i {
      <div class.own={@runners[i] == heap}>
        <span class="sample" style.border-color={@strokes[i]}></span>
        <b>"{rank + 1}"</b>
        " "
        <span class="name">{label_of(race, @runners[i])}</span>
      </div>
    }
  </div>
}

fn growth(race: Race, heap: Size, from: Int, to: Int, scale: Scale) -> Text {
  weeks = List.filled_by(samples + 1, i => from + (to - from) * i / samples)
  weeks.map(week => "{scale.x(week)},{scale.y(race.size_before(heap, week))}").join(" ")
}
