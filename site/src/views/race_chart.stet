// A small chart of how a heap and its rivals grew, with a ring where one passes another.
import ../rules/race { Overtaking, Race }
import ../scene

const width = 280
const height = 84
const samples = 70

// The week at the right edge, and the size at the top.
data Scale { weeks: Int, size: Int }

fn Scale.x(self, week: Int) -> Text { (F64(week * width) / F64(@weeks)).to_fixed(1) }

fn Scale.y(self, size: Int) -> Text { (F64((@size - size) * height) / F64(@size)).to_fixed(1) }

pub view RaceChart(race: Race, heap: Size, marks: List<Overtaking>) {
  live runners =
    Set.of(marks.flat_map(it => [it.winner, it.loser])).keys().sorted_by(it => it == heap)
  live last_week = min(max(race.lived, marks.last()?.week else 0) * 21 / 20 + 1, race.horizon)
  live largest = @runners.map(it => race.size_before(it, @last_week)).max() else 1
  live scale = Scale { weeks: @last_week, size: @largest }

  <svg class="race" viewBox="-5 -6 {width + 10} {height + 24}" aria-hidden="true">
    <path class="axis" d="M0 {height}H{width}M{@scale.x(race.lived)} 0V{height + 4}"/>
    if race.lived * 4 > @last_week { <text y={height + 15}>"Birth"</text> }
    <text x={@scale.x(race.lived)} y={height + 15} text-anchor="middle">"Today"</text>
    for runner in @runners {
      <g class="runner" class.own={runner == heap} stroke={color_of(race, runner)}>
        <polyline points={growth(race, runner, 0, race.lived, @scale)}/>
        <polyline class="forecast" points={growth(race, runner, race.lived, @last_week, @scale)}/>
      </g>
    }
    for i, mark in marks key i {
      <circle cx={@scale.x(mark.week)} cy={@scale.y(race.size_before(heap, mark.week))} r="3.5"/>
    }
  </svg>
}

fn growth(race: Race, heap: Size, from: Int, to: Int, scale: Scale) -> Text {
  weeks = List.filled_by(samples + 1, i => from + (to - from) * i / samples)
  weeks.map(week => "{scale.x(week)},{scale.y(race.size_before(heap, week))}").join(" ")
}

fn color_of(race: Race, heap: Size) -> Literal {
  thread = race.heaps[heap].threads.last() else return "#a39a89"
  scene.palette[thread].color
}
