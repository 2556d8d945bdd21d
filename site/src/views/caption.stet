import ../journal
import ../rules/chapters { Grain }
import ../scene
import ./heap_card

// The line above the tiles, which says what they show.
pub view Caption() {
  <div class="caption">
    <p>
      if scene.chosen is :heaps(theme) and not journal.life.spans.any(it => it.theme == theme) {
        <strong>"No {theme.noun}s yet."</strong>
        " Add one, and its weeks will get a heap of their own."
      } else if scene.followed is not none and scene.race is some(halves) {
        <strong>{heap_card.halves_headline(halves)}</strong>
        " Press the name again for all the heaps."
      } else if scene.name_race is some(race) {
        <strong>{heap_card.headline(race)}</strong>
        " Point at a heap for its story."
      } else if scene.chosen is :chapters {
        found = journal.chapters.size - 1
        <strong>
          if found == 0 { "No chapters yet." } else { "{found.with_noun("chapter", "chapters")}." }
        </strong>
        " A chapter begins where several things changed within four months."
        if journal.chapters.any(it => it.starts_at_a_cut) { " A very long one is cut in two." }
      } else if journal.life.spans.is_empty() {
        <strong>"These are your weeks, a year to a row."</strong>
        " Add a home, a school, a job or a companion to color them in."
      } else {
        <strong>"Each tile is a week, and each row is a year."</strong>
        " Stripes are things that overlap, and dots lead to the big birthday."
      }
    </p>
    if scene.chosen is :chapters { <GrainButtons/> }
  </div>
}

view GrainButtons() {
  <div class="segmented" role="group" aria-label="How many chapters">
    for grain in Grain.all {
      <button class="small" aria-pressed={journal.grain == grain} on.click={scene.recut(grain)}>
        {grain.label}
      </button>
    }
  </div>
}
