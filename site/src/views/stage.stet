import page
import ../drawing/calendar
import ../drawing/stripes
import ../journal
import ../scene
import ./heap_card
import ./heap_labels { HeapLabels }
import ./tiles { Tiles }

pub view Stage() {
  task follow_width {
    await page.watch_rect("#stage", found => {
      if found is some(box) { scene.resize(box.width.to_int_clamped(240, 4000)) }
    })
  }

  <Caption/>
  <div id="stage" aria-busy={scene.is_pouring}>
    <svg
      width={scene.width}
      height={scene.layout.height}
      role="img"
      aria-label="{journal.timeline.lived.with_noun("tile", "tiles")}, one for each week lived"
    >
      <Guides key={scene.chosen.label()}/>
      <Tiles/>
    </svg>
    if scene.race is some(race) { <HeapLabels key={scene.chosen.label()} race={race}/> }
  </div>
}

view Caption() {
  <p class="caption">
    if scene.race is some(race) {
      <strong>{heap_card.headline(race)}</strong>
      " Point at a heap for its story."
    } else {
      <strong>"Each tile is a week, and each row is a year."</strong>
      " Tiles are striped where spans overlap."
    }
  </p>
}

// The ages down the side, and a dot for each week until the big birthday.
view Guides() {
  live half = scene.layout.tile_size() / 2

  <g class="guides fades-in">
    for i, mark in scene.layout.ages key i {
      <text x={calendar.age_margin - 8} y={mark.y + @half}>"{mark.age}"</text>
    }
    <path
      class="ahead"
      d={stripes.lines(scene.layout.weeks_ahead, 0)}
      transform="translate({@half} {@half})"
    />
  </g>
}
