// What's said of one week while someone points at its tile.
import locale
import widgets/floating
import ../journal
import ../rules/life { Theme }
import ../rules/weeks
import ../scene
import ./hover_card { CardControls, HoverCard }
import ./swatch { Swatch }

// This lies over the tiles, and works out which one the pointer or the arrow keys have reached.
pub view WeekPicker() {
  live card = hover_card.card_state()

  fn pick_at(x: F64, y: F64) {
    @card.open(if scene.is_pouring { none } else { scene.layout.week_at(x, y) }, is_steady: false)
  }

  fn step(by: Int) {
    last = max(journal.timeline.lived - 1, 0)
    next = if @card.subject is some(week) { (week + by).clamp(0, last) } else { last }
    @card.open(next, is_steady: false)
    Window.scroll_into_view("picked-week")
  }

  <CardControls card={@card} has_own_arrows on.pointerleave={if not event.touch { @card.close() }}>
    // allow(a11y): The keys scroll a card without its being steady.
    <div
      class="picker"
      tabindex="0"
      role="application"
      aria-label="Weeks. Use the arrow keys to go through them."
      on.pointermove={if not event.touch { pick_at(event.x, event.y) }}
      on.pointerup={pick_at(event.x, event.y)}
      on.click={@card.make_steady()}
      on.blur={@card.close()}
      on.keydown.left.prevent={step(-1)}
      on.keydown.right.prevent={step(1)}
      on.keydown.up.prevent={step(-52)}
      on.keydown.down.prevent={step(52)}
    ></div>
    if @card.subject is some(week) and scene.layout.spots.get(week) is some(spot) {
      <div
        id="picked-week"
        style.left="{spot.x}px"
        style.top="{spot.y}px"
        style.width="{scene.layout.tile_size()}px"
      ></div>
      <HoverCard
        key={week}
        card={@card}
        id="week-card"
        anchor={:element("#picked-week")}
        placement={floating.Placement { align: :center, gap: 14 }}
      >
        <WeekCard week={week}/>
      </HoverCard>
    }
  </CardControls>
}

view WeekCard(week: Size) {
  live birth = journal.life.birth
  live age = journal.timeline.age_in(week)
  live threads = journal.timeline.threads_in(week, Theme.all)

  <div class="week-card" role="status">
    <h3>
      "Week {(week + 1).with_commas()} · "
      if week == 0 {
        "born"
      } else if week == journal.timeline.birthday_week(@age) {
        "turning {@age}"
      } else {
        "age {@age}"
      }
    </h3>
    <p>
      "{locale.date(weeks.first_day(@birth, week))} – {locale.date(weeks.last_day(@birth, week))}"
    </p>
    <ul>
      for thread in @threads {
        <li><Swatch thread={thread}/>{journal.timeline.threads[thread].name}</li>
      }
      if @threads.is_empty() { <li><em>"Nothing recorded"</em></li> }
    </ul>
  </div>
}
