import page
import ../drawing/calendar
import ../drawing/layout
import ../drawing/stripes
import ../journal
import ../scene
import ./caption { Caption }
import ./chapter_notes { ChapterNotes }
import ./heap_labels { HeapLabels }
import ./name_list { NameList }
import ./spare_titles { SpareTitles }
import ./tiles { Tiles }
import ./week_card { WeekPicker }

pub view Stage() {
  task watch_width {
    await page.watch_rect("#stage", found => {
      if found is some(box) {
        scene.resize(box.width.to_int_clamped(layout.narrowest, 4000))
      }
    })
  }

  <NameList/>
  <Caption/>
  if scene.chosen is :chapters { <SpareTitles/> }
  <div id="stage" aria-busy={scene.is_pouring}>
    <svg
      width={scene.width}
      height={scene.layout.height}
      role="img"
      aria-label="{journal.timeline.lived.with_noun("tile", "tiles")}, one for each week lived"
    >
      <Guides key={scene.chosen}/>
      <Tiles/>
    </svg>
    if scene.race is some(race) {
      <HeapLabels key={(scene.chosen, scene.followed_key)} race={race}/>
    } else {
      <WeekPicker key={scene.chosen}/>
      <ChapterNotes key={scene.chosen} is_brief={scene.chosen is :calendar}/>
    }
  </div>
}

// The ages down the side, and a dot for each week until the big birthday.
view Guides() {
  live half = scene.layout.tile_size() / 2

  <g class="guides fades-in">
    for i, mark in scene.layout.ages key i {
      <text x={calendar.age_margin - 8} y={mark.y + @half}>"{mark.age}"</text>
    }
    <path
      class="ahead"
      d={stripes.lines(scene.layout.weeks_ahead, 0)}
      transform="translate({@half} {@half})"
    />
  </g>
}
