import time { Date }
import ../journal
import ../rules/draft { Mistake, check_birth }

pub view BirthForm(known: Date? = none, button: Str, on.done) {
  var typed = known
  var mistake: Mistake? = none

  fn submit() {
    birth = check_birth(@typed, journal.today) catch found {
      @mistake = found
      return
    }

    journal.set_birth(birth)
    on.done()
  }

  <form class="birth" on.submit={submit()}>
    <label>
      "Your birth date" <input type="date" value={edit @typed} on.input={@mistake = none}/>
    </label>
    <button class="primary">{button}</button>
    if @mistake is some(mistake) { <p class="mistake" role="alert">{mistake.message}</p> }
  </form>
}
