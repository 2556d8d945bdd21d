import locale
import widgets/dialog
import ../journal
import ../rules/chapters { Chapter }
import ../rules/suggestions
import ../rules/titles
import ../rules/weeks
import ../wording
import ./reasons { Reasons }

pub view ChapterDialog(chapter: Chapter, on.close) {
  live title = titles.of(chapter, journal.timeline)
  live day = chapter.first_day(journal.timeline)
  live age = weeks.age_on(journal.life.birth, @day)
  var typed = titles.given(journal.life, @day) else ""

  fn save() {
    journal.give_title(@day, @typed)
    on.close()
  }

  <dialog.AlertDialog aria-label={@title} on.close={on.close()}>
    <h2>{@title}</h2>
    <p>
      "{wording.duration(chapter.stop - chapter.start)} from {locale.date(@day, :long)}, at age {@age}."
    </p>
    <p><Reasons chapter={chapter}/></p>
    <form on.submit={save()}>
      if journal.is_example {
        <p class="muted">"In your own life, you can give each chapter a name here."</p>
      } else {
        <label>
          "What do you call it?"
          <input
            maxlength="60"
            placeholder={suggestions.title_for(chapter, journal.timeline)}
            value={edit @typed}
          />
        </label>
      }
      <footer>
        <button type="button" class="ghost" on.click={on.close()}>"Close"</button>
        if not journal.is_example { <button class="primary">"Save"</button> }
      </footer>
    </form>
  </dialog.AlertDialog>
}
