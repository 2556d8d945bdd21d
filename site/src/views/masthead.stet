import locale
import time
import widgets/dialog
import ../journal
import ../rules/example
import ../rules/weeks
import ../wording
import ./birth_form { BirthForm }
import ./file_buttons { FileButtons }

pub view Masthead() {
  live lived = wording.weeks(journal.timeline.lived)
  live big_age = weeks.next_big_age(journal.life.birth, journal.today)
  live days_left = time.days_between(journal.today, weeks.birthday(journal.life.birth, @big_age))

  <header class="masthead" tabindex="-1">
    <h1>"A Life in Weeks"</h1>
    <p class="lede">
      if journal.is_example { "{example.name} has lived " } else { "You have lived " }
      <strong>{@lived}</strong>
      if journal.is_example { ", and turns " } else { ", and turn " }
      "{@big_age} {wording.countdown(@days_left)}."
    </p>
    if journal.is_example { <Invitation/> } else { <Born/> }
    if journal.is_unreadable {
      <p class="mistake" role="alert">"The life that’s saved in this browser couldn’t be read."</p>
    }
    <FileButtons/>
  </header>
}

view Invitation() {
  <div class="invitation">
    <p>"{example.name} is made up. Lay out your own life, and it stays in this browser."</p>
    <BirthForm button="Begin" on.done={Window.focus("add-home")}/>
  </div>
}

view Born() {
  var is_changing = false

  <p class="born">
    "Born {locale.date(journal.life.birth, :long)} · "
    <button class="link" aria-label="Change birth date" on.click={@is_changing = true}>
      "Change"
    </button>
  </p>
  if @is_changing {
    <dialog.AlertDialog aria-label="When were you born?" on.close={@is_changing = false}>
      <h2>"When were you born?"</h2>
      <BirthForm known={journal.life.birth} button="Save" on.done={@is_changing = false}/>
      <footer><button class="ghost" on.click={@is_changing = false}>"Cancel"</button></footer>
    </dialog.AlertDialog>
  }
}
