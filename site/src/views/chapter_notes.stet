import ../drawing/layout { Area }
import ../journal
import ../rules/chapters { Chapter }
import ../scene
import ../wording
import ./swatch { Swatch }

// Beside the whole grid there's only room for the titles, so the notes are brief.
pub view ChapterNotes(is_brief: Bool) {
  for number, chapter in journal.chapters key chapter.start {
    group = scene.layout.groups.get(number) else continue
    <Note area={group.label}>
      if is_brief {
        <span class="brief"><Title chapter={chapter}/><small>"{first_year(chapter)}"</small></span>
      } else {
        <small class="dates">{summary(number, chapter)}</small>
        <Title chapter={chapter}/>
        <span class="reasons"><Reasons chapter={chapter}/></span>
      }
    </Note>
  }
}

view Note(area: Area, children: view()) {
  <div
    class="chapter fades-in"
    style.left="{area.x}px"
    style.top="{area.y}px"
    style.width="{area.width}px"
    style.height="{area.height - 3}px"
  >
    children()
  </div>
}

view Title(chapter: Chapter) {
  <strong>{chapter.suggested_title(journal.timeline)}</strong>
}

view Reasons(chapter: Chapter) {
  if chapter.start == 0 { "Before any turning point." }
  <Names heading="Began" threads={chapter.threads_that(:began)}/>
  <Names heading="Ended" threads={chapter.threads_that(:ended)}/>
}

view Names(heading: Str, threads: List<Size>) {
  if threads.is_empty() { return }
  <span class="names">
    "{heading}:"
    for position in threads {
      thread = journal.timeline.threads[position]
      " "
      <span class="name"><Swatch thread={thread}/>{thread.name}</span>
    }
  </span>
}

fn summary(number: Size, chapter: Chapter) -> Text {
  place = if number == 0 { "Prologue" } else { "Chapter {number}" }
  until = journal.chapters.get(number + 1).map(next => "{first_year(next)}") else "now"
  "{place} · {first_year(chapter)}–{until} · {wording.weeks(chapter.stop - chapter.start)}"
}

fn first_year(chapter: Chapter) -> Int { chapter.first_day(journal.life).year }
