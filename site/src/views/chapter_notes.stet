import ../drawing/layout { Area }
import ../journal
import ../rules/chapters { Chapter }
import ../rules/titles
import ../scene
import ../wording
import ./chapter_dialog { ChapterDialog }
import ./reasons { Reasons }

// Beside the whole grid there's only room for the titles, so the notes are brief.
pub view ChapterNotes(is_brief: Bool) {
  for number, chapter in journal.chapters key chapter.start {
    <Note chapter={chapter} place={scene.layout.groups.get(number)?.label}>
      if is_brief {
        <span class="brief">
          <ChapterTitle chapter={chapter}/><small>"{first_year(chapter)}"</small>
        </span>
      } else {
        <small class="dates">{summary(number, chapter)}</small>
        <ChapterTitle chapter={chapter}/>
        <span class="reasons"><Reasons chapter={chapter}/></span>
      }
    </Note>
  }
}

// A narrow grid has no place for a note, but a dialog that's already open stays open.
view Note(chapter: Chapter, place: Area?, children: view()) {
  var is_open = false

  if place is some(area) {
    <button
      class="chapter plain fades-in"
      style.left="{area.x}px"
      style.top="{area.y}px"
      style.width="{area.width}px"
      style.height="{area.height - 3}px"
      on.click={@is_open = true}
    >
      children()
    </button>
  }
  if @is_open {
    <ChapterDialog chapter={chapter} on.close={@is_open = false}/>
  }
}

view ChapterTitle(chapter: Chapter) {
  <strong>{titles.of(chapter, journal.timeline)}</strong>
}

fn summary(number: Size, chapter: Chapter) -> Text {
  place = if number == 0 { "Prologue" } else { "Chapter {number}" }
  years = match journal.chapters.get(number + 1) {
    some(next) => wording.year_range(first_year(chapter), first_year(next))
    none => "{first_year(chapter)}–now"
  }

  "{place} · {years} · {wording.weeks(chapter.stop - chapter.start)}"
}

fn first_year(chapter: Chapter) -> Int { chapter.first_day(journal.timeline).year }
