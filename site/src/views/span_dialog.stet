import locale
import widgets/dialog
import ../journal
import ../rules/direction
import ../rules/draft { Draft, Mistake }
import ../rules/life { Theme }
import ../rules/rough_date

table hint_for(theme: Theme) -> Str {
  :home      => "A town, a street or a house"
  :school    => "A school, a college or a course"
  :job       => "An employer or a trade"
  :companion => "A person or a pet"
}

// It's an AlertDialog so that a stray click outside doesn't throw away what's been typed.
pub view SpanDialog(opened: Draft, on.another, on.close) {
  var draft = opened
  var mistake: Mistake? = none
  live is_new = not journal.life.spans.any(it => it.id == opened.id)
  live title = if @is_new { "New {opened.theme.noun}" } else { "Edit this {opened.theme.noun}" }

  fn save() -> Bool {
    span = @draft.to_span(journal.life.birth) catch found {
      @mistake = found
      return false
    }

    journal.put_span(span)
    true
  }

  fn remove() {
    journal.remove_span(opened.id)
    on.close()
  }

  <dialog.AlertDialog aria-label={@title} on.close={on.close()}>
    <h2>{@title}</h2>
    <form on.submit={if save() { on.close() }} on.input={@mistake = none}>
      <Fields draft={edit @draft}/>
      <Overlaps draft={@draft}/>
      if @mistake is some(mistake) { <p class="mistake" role="alert">{mistake.message}</p> }
      <footer>
        if not @is_new {
          <button type="button" class="ghost danger remove" on.click={remove()}>"Remove"</button>
        }
        <button type="button" class="ghost" on.click={on.close()}>"Cancel"</button>
        if @is_new {
          <button type="button" on.click={if save() { on.another() }}>
            "Save and add another"
          </button>
        }
        <button class="primary">"Save"</button>
      </footer>
    </form>
  </dialog.AlertDialog>
}

// Under each date is the day that it's taken to mean.
view Fields(edit draft: Draft) {
  live start = rough_date.read(@draft.from).map(it => locale.date(it.first, :long))
  live end = @draft.end_in(journal.life).map(day => locale.date(day, :long))

  <label>
    "Name"
    <input autofocus maxlength="60" placeholder={hint_for(@draft.theme)} value={edit @draft.name}/>
  </label>
  <div class="dates">
    <DateField
      label="From"
      typed={edit @draft.from}
      hint={@start else "1998, Sep 1998 or 14 Sep 1998"}
    />
    <DateField
      label="Until"
      typed={edit @draft.until}
      hint={@end else "Leave it empty if it’s still going"}
    />
  </div>
}

// The hint changes with each key, so it's kept out of the name that a screen reader says.
view DateField(label: Str, edit typed: Text, hint: Str) {
  <label>
    {label}
    <input
      aria-label={label}
      aria-describedby="hint-{label}"
      autocomplete="off"
      value={edit @typed}
    />
    <small id="hint-{label}">{hint}</small>
  </label>
}

// An overlap is allowed, but it's often an old home that was never given an end.
view Overlaps(draft: Draft) {
  live names = draft.overlapped_names(journal.life).map(it => direction.closed(it))

  if not @names.is_empty() {
    <p class="overlaps">
      "This overlaps {locale.list(@names)}. The weeks that they share get a striped heap of their own."
    </p>
  }
}
