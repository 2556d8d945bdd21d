import ../rules/chapters { Chapter }
import ./colored_name { ColoredName }

// What changed as a chapter opened.
pub view Reasons(chapter: Chapter) {
  if chapter.start == 0 { "Before the first chapter." }
  <Names heading="Began" threads={chapter.threads_that(:began)}/>
  <Names heading="Ended" threads={chapter.threads_that(:ended)}/>
}

view Names(heading: Str, threads: List<Size>) {
  if threads.is_empty() { return }
  <span class="names">
    "{heading}:"
    for thread in threads {
      " "
      <ColoredName thread={thread}/>
    }
  </span>
}
