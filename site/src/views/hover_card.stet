// How a heap's card or a week's behaves. A view that has cards makes a `card_state`, and opens it.
// It puts CardControls around the things that cards are about, and draws a HoverCard inside that.
import icons { Icon }
import page
import widgets/floating

const line_step = 40.0

// A turn of the wheel that comes after another within this many milliseconds is the same gesture.
const wheel_pause = 600.0

pub helper card_state() {
  // The heap or the week whose card is open.
  pub var subject: Size? = none

  // A card that's steady doesn't move with the pointer, which can then reach it if it's tall.
  pub var is_steady = false

  pub fn open(next: Size?, is_steady: Bool = true) { (@subject, @is_steady) = (next, is_steady) }

  pub fn make_steady() { @is_steady = true }

  pub fn close() { @subject = none }

  // A finger never leaves what it has tapped, as a mouse does.
  task close_on_press_elsewhere {
    run while @subject is not none

    await Window.wait_for_press_outside(".card-controls")
    close()
  }
}

// The pointer and the focus are usually on what a card is about, and not on the card, so this hands
// on the wheel and the keys. With `has_own_arrows`, it leaves the arrow keys to its children.
pub view CardControls(card: card_state, has_own_arrows: Bool = false, children: view(), ...div) {
  <div
    class="card-controls"
    on.wheel={scroll_by_wheel(event)}
    on.keydown={if not (has_own_arrows and event.key.starts_with("Arrow")) { scroll_by_key(event) }}
    on.keydown.escape={card.close()}
    ...
  >
    children()
  </div>
}

// A card's frame, which scrolls if it's taller than the window.
pub view HoverCard(
  card: card_state,
  id: HtmlName,
  anchor: floating.Anchor,
  placement: floating.Placement,
  children: view(),
) {
  var reach: Reach? = none
  live is_tall = @reach?.is_tall() else false

  task watch_frame {
    await page.watch_rect("#card-frame", _ => { @reach = measure() })
  }

  task watch_text {
    await page.watch_rect("#card-text", _ => { @reach = measure() })
  }

  <floating.Panel id={id} anchor={anchor} placement={placement} popup_class="hover-card">
    // A press mustn't take the focus from what the card is about, since that would close it.
    <div
      class="sheet"
      class.tall={@is_tall}
      class.steady={card.is_steady}
      on.mousedown={event.prevent_default()}
    >
      <div id="card-frame" tabindex="-1"><div id="card-text">children()</div></div>
      if @is_tall and @reach is some(reach) {
        <footer>
          <button
            class="ghost small more"
            class.spent={reach.below < 1.0}
            tabindex="-1"
            on.click={reach.scroll(reach.page_step())}
          >
            <Icon name={icons.chevron_down}/>
            if card.is_steady { "More below" } else { "Scroll, or Page Down" }
          </button>
          if card.is_steady {
            <button class="ghost small" tabindex="-1" on.click={card.close()}>"Close"</button>
          }
        </footer>
      }
    </div>
  </floating.Panel>
}

// In pixels: how much of the open card's text is out of sight at each end, and how much shows.
data Reach { above: F64, showing: F64, below: F64 }

fn Reach.is_tall(self) -> Bool { @above + @below >= 1.0 }

fn Reach.page_step(self) -> F64 { @showing - line_step }

fn measure() -> Reach? {
  (frame, text) = (try page.rect("#card-frame"), try page.rect("#card-text"))
  above = frame.y - text.y
  Reach { above, showing: frame.height, below: text.height - frame.height - above }
}

fn Reach.scroll(self, by: F64) {
  top = (@above + by).round().to_int() else panic("a distance isn't finite")
  Window.scroll("card-frame", 0, top)
}

fn scroll_by_key(event: KeyEvent) {
  reach = measure() else return
  if not reach.is_tall() or event.alt or event.meta { return }
  reach.scroll(match event.key {
    "ArrowDown" => line_step
    "ArrowUp" => -line_step
    "PageDown" => reach.page_step()
    "PageUp" => -reach.page_step()
    "End" => reach.below
    "Home" => -reach.above
    else => return
  })

  event.prevent_default()
}

var last_turn: F64? = none

// At the card's end, the page only takes over after a pause. Otherwise the turn that brought the
// last line into sight would also carry the heap from under the pointer, and close the card.
fn scroll_by_wheel(event: PointerEvent) {
  reach = measure() else return
  has_room = (if event.dy > 0.0 { reach.below } else { reach.above }) >= 1.0
  is_still_turning = @last_turn is some(time) and event.time_stamp - time < wheel_pause
  if event.ctrl or not reach.is_tall() or not (has_room or is_still_turning) { return }
  @last_turn = event.time_stamp
  reach.scroll(event.dy)
  event.prevent_default()
}
