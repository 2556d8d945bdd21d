import ../journal
import ../rules/chapters { Grain }
import ../scene
import ./heap_card

// The line above the tiles, which says what they show.
pub view Caption() {
  <div class="caption">
    <p>
      if scene.race is some(race) {
        <strong>{heap_card.headline(race)}</strong>
        " Point at a heap for its story."
      } else if scene.chosen is :chapters {
        found = journal.chapters.size - 1
        <strong>
          if found == 0 { "No chapters yet." } else { "{found.with_noun("chapter", "chapters")}." }
        </strong>
        " A chapter begins where several things changed within four months."
      } else {
        <strong>"Each tile is a week, and each row is a year."</strong>
        " Tiles are striped where spans overlap."
      }
    </p>
    if scene.chosen is :chapters { <GrainButtons/> }
  </div>
}

view GrainButtons() {
  <div class="segmented" role="group" aria-label="How many chapters">
    for grain in Grain.all {
      <button class="small" aria-pressed={journal.grain == grain} on.click={scene.recut(grain)}>
        {grain.label}
      </button>
    }
  </div>
}
