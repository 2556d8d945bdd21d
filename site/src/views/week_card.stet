// What's said of one week while someone points at its tile.
import locale
import widgets/floating
import ../journal
import ../rules/life { Theme }
import ../rules/weeks
import ../scene
import ./hover_card { HoverCard }
import ./swatch { Swatch }

// This lies over the tiles, and works out which one the pointer or the arrow keys have reached.
pub view WeekPicker() {
  var picked: Size? = none

  // A click or a tap holds the card still, so that a tall one can be dragged.
  var is_pressed = false

  fn pick_at(x: F64, y: F64) {
    @picked = if scene.is_pouring { none } else { scene.layout.week_at(x, y) }
    @is_pressed = false
  }

  fn step(by: Int) {
    last = max(journal.timeline.lived - 1, 0)
    @picked = if @picked is some(week) { (week + by).clamp(0, last) } else { last }
    @is_pressed = false
    Window.scroll_into_view("picked-week")
  }

  task close_on_press_elsewhere {
    run while @picked is not none

    await Window.wait_for_press_outside(".picker, .hover-card")
    @picked = none
  }

  <div
    on.pointerleave={if not event.touch { @picked = none }}
    on.wheel={hover_card.scroll_by_wheel(event)}
  >
    // allow(a11y): The keys scroll a card without its being held.
    <div
      class="picker"
      tabindex="0"
      role="application"
      aria-label="Weeks. Use the arrow keys to go through them."
      on.pointermove={if not event.touch { pick_at(event.x, event.y) }}
      on.pointerup={pick_at(event.x, event.y)}
      on.click={@is_pressed = true}
      on.blur={@picked = none}
      on.keydown={if not event.key.starts_with("Arrow") { hover_card.scroll_by_key(event) }}
      on.keydown.escape={@picked = none}
      on.keydown.left.prevent={step(-1)}
      on.keydown.right.prevent={step(1)}
      on.keydown.up.prevent={step(-52)}
      on.keydown.down.prevent={step(52)}
    ></div>
    if @picked is some(week) and scene.layout.spots.get(week) is some(spot) {
      <div
        id="picked-week"
        style.left="{spot.x}px"
        style.top="{spot.y}px"
        style.width="{scene.layout.tile_size()}px"
      ></div>
      <HoverCard
        key={week}
        id="week-card"
        anchor={:element("#picked-week")}
        placement={floating.Placement { align: :center, gap: 14 }}
        is_steady={@is_pressed}
        on.close={@picked = none}
      >
        <WeekCard week={week}/>
      </HoverCard>
    }
  </div>
}

view WeekCard(week: Size) {
  live birth = journal.life.birth
  live age = journal.timeline.age_in(week)
  live threads = journal.timeline.threads_in(week, Theme.all)

  <div class="week-card" role="status">
    <h3>
      "Week {(week + 1).with_commas()} · "
      if week == 0 {
        "born"
      } else if week == journal.timeline.birthday_week(@age) {
        "turning {@age}"
      } else {
        "age {@age}"
      }
    </h3>
    <p>
      "{locale.date(weeks.first_day(@birth, week))} – {locale.date(weeks.last_day(@birth, week))}"
    </p>
    <ul>
      for thread in @threads {
        <li><Swatch thread={thread}/>{journal.timeline.threads[thread].name}</li>
      }
      if @threads.is_empty() { <li><em>"Nothing recorded"</em></li> }
    </ul>
  </div>
}
