// The spans that have been entered, which are also the key to the colors.
import icons { Icon }
import page
import ../journal
import ../rules/draft { Draft }
import ../rules/life { Span, Theme }
import ../rules/timeline { Stretch }
import ../scene
import ../wording
import ./span_dialog { SpanDialog }
import ./swatch { Swatch }

table prompt_for(theme: Theme) -> Str {
  :home      => "Where did you live first?"
  :school    => "Where did you go to school?"
  :job       => "What was your first job?"
  :companion => "Partners, children, friends and pets."
}

pub view SpanList() {
  var editing: Draft? = none

  fn add_to(theme: Theme) { @editing = Draft.next_in(journal.life, theme, page.uuid()) }

  <aside class="spans" aria-label="Spans" tabindex="-1">
    for theme in Theme.all {
      <ThemeSection theme={theme} on.add={add_to(theme)} on.open={@editing = Draft.of(value)}/>
    }
    if @editing is some(draft) {
      <SpanDialog
        key={draft.id}
        opened={draft}
        on.another={add_to(draft.theme)}
        on.close={@editing = none}
      />
    }
  </aside>
}

view ThemeSection(theme: Theme, on.add, on.open: Span) {
  live stretches = journal.timeline.stretches.filter(it => it.span.theme == theme)

  <section>
    <header>
      <h2>{theme.heading}</h2>
      if not journal.is_example {
        <button
          id="add-{theme.name}"
          class="small"
          aria-label="Add a {theme.noun}"
          on.click={on.add()}
        >
          <Icon name={icons.plus}/>
          "Add"
        </button>
      }
    </header>
    if @stretches.is_empty() { <p>{prompt_for(theme)}</p> }
    <ul>
      for stretch in @stretches key stretch.span.id {
        <Row stretch={stretch} on.open={on.open(stretch.span)}/>
      }
    </ul>
  </section>
}

view Row(stretch: Stretch, on.open) {
  fn open() {
    scene.light(none)
    on.open()
  }

  // It's Tab that lights a span, and not the focus, which also comes back here after an edit.
  <li
    on.pointerenter={scene.light(stretch.span.id)}
    on.pointerleave={scene.light(none)}
    on.keyup={if event.key == "Tab" { scene.light(stretch.span.id) }}
    on.focusout={scene.light(none)}
  >
    if journal.is_example {
      <div class="span" tabindex="0"><Summary stretch={stretch}/></div>
    } else {
      <button
        class="span plain"
        aria-label="Edit {stretch.span.name}, {years_of(stretch.span)}"
        on.click={open()}
      >
        <Summary stretch={stretch}/>
        <Icon name={icons.pencil}/>
      </button>
    }
  </li>
}

view Summary(stretch: Stretch) {
  <Swatch thread={stretch.thread}/>
  <span class="name">{stretch.span.name}</span>
  <small>{years_of(stretch.span)}</small>
}

fn years_of(span: Span) -> Text {
  match span.end {
    some(end) => wording.year_range(span.start.year, end.year)
    none if span.start > journal.today => "from {span.start.year}"
    none => "{span.start.year}–now"
  }
}
