// The frame of a heap's card or a week's, which scrolls if it's taller than the window. The pointer
// and the focus are usually on what the card is about, so that hands on its wheel and its keys.
import icons { Icon }
import page
import widgets/floating

const line_step = 40.0

// A turn of the wheel that follows another within this many milliseconds is the same gesture.
const wheel_pause = 600.0

// In pixels: how much of the open card's text is out of sight at each end, and how much shows.
data Reach { above: F64, showing: F64, below: F64 }

fn Reach.is_tall(self) -> Bool { @above + @below >= 1.0 }

fn Reach.page_step(self) -> F64 { @showing - line_step }

fn measure() -> Reach? {
  (frame, text) = (try page.rect("#card-frame"), try page.rect("#card-text"))
  above = frame.y - text.y
  Reach { above, showing: frame.height, below: text.height - frame.height - above }
}

fn Reach.scroll(self, by: F64) {
  top = (@above + by).round().to_int() else panic("a distance isn't finite")
  Window.scroll("card-frame", 0, top)
}

pub fn scroll_by_key(event: KeyEvent) {
  reach = measure() else return
  if not reach.is_tall() or event.alt or event.meta { return }
  reach.scroll(match event.key {
    "ArrowDown" => line_step
    "ArrowUp" => -line_step
    "PageDown" => reach.page_step()
    "PageUp" => -reach.page_step()
    "End" => reach.below
    "Home" => -reach.above
    else => return
  })

  event.prevent_default()
}

var last_turn: F64? = none

// At the card's end, the page only takes over after a pause. Otherwise the turn that brought the
// last line into sight would also carry the heap from under the pointer, and close the card.
pub fn scroll_by_wheel(event: PointerEvent) {
  reach = measure() else return
  has_room = (if event.dy > 0.0 { reach.below } else { reach.above }) >= 1.0
  is_still_turning = @last_turn is some(time) and event.time_stamp - time < wheel_pause
  if event.ctrl or not reach.is_tall() or not (has_room or is_still_turning) { return }
  @last_turn = event.time_stamp
  reach.scroll(event.dy)
  event.prevent_default()
}

// The pointer passes through a card, to whatever it covers, unless it scrolls and `is_steady`. A
// card that moves with the pointer isn't.
pub view HoverCard(
  id: HtmlName,
  anchor: floating.Anchor,
  placement: floating.Placement,
  is_steady: Bool = true,
  on.close,
  children: view(),
) {
  var reach: Reach? = none
  live is_tall = @reach?.is_tall() else false

  task watch_frame {
    await page.watch_rect("#card-frame", _ => { @reach = measure() })
  }

  task watch_text {
    await page.watch_rect("#card-text", _ => { @reach = measure() })
  }

  <floating.Panel id={id} anchor={anchor} placement={placement} popup_class="hover-card">
    // A press mustn't take the focus from what the card is about, since that would close it.
    <div class="sheet" class.solid={@is_tall and is_steady} on.mousedown={event.prevent_default()}>
      <div id="card-frame" tabindex="-1"><div id="card-text">children()</div></div>
      if @is_tall and @reach is some(reach) {
        <footer>
          <button
            class="ghost small more"
            class.spent={reach.below < 1.0}
            tabindex="-1"
            on.click={reach.scroll(reach.page_step())}
          >
            <Icon name={icons.chevron_down}/>
            if is_steady { "More below" } else { "Scroll, or Page Down" }
          </button>
          if is_steady {
            <button class="ghost small" tabindex="-1" on.click={on.close()}>"Close"</button>
          }
        </footer>
      }
    </div>
  </floating.Panel>
}
