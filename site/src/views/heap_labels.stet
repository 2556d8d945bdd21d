import widgets/floating
import ../drawing/layout { Group }
import ../rules/race { Race }
import ../scene
import ../wording
import ./heap_card { HeapCard }
import ./hover_card { HoverCard }
import ./race_wording { label_of }

pub view HeapLabels(race: Race) {
  var open: Size? = none

  // A finger never leaves a heap, as a mouse does.
  task close_on_press_elsewhere {
    run while @open is not none

    await Window.wait_for_press_outside(".heap, .hover-card")
    @open = none
  }

  for heap in 0..race.heaps.size {
    group = scene.layout.groups.get(heap) else continue
    <div
      on.pointerenter={if not event.touch { @open = heap }}
      on.pointerleave={if not event.touch and @open == heap { @open = none }}
      on.wheel={hover_card.scroll_by_wheel(event)}
      on.keydown={hover_card.scroll_by_key(event)}
    >
      <HeapLabel
        race={race}
        heap={heap}
        group={group}
        aria-describedby={if @open == heap { "heap-card" } else { none }}
        on.click={@open = heap}
        on.focus={@open = heap}
        on.blur={if @open == heap { @open = none }}
        on.keydown.escape={@open = none}
      />
      if @open == heap {
        <HoverCard
          id="heap-card"
          anchor={:element("#heap-{heap}")}
          placement={floating.Placement {
            side: if scene.width < 700 { :bottom } else { :right },
            align: :center,
          }}
          on.close={@open = none}
        >
          <HeapCard race={race} heap={heap}/>
        </HoverCard>
      }
    </div>
  }
}

// It covers the heap as well as the label, so that pointing at either will do.
view HeapLabel(race: Race, heap: Size, group: Group, ...button) {
  live size = race.size_before(heap, race.lived)

  <button
    id="heap-{heap}"
    class="heap plain fades-in"
    class.unrecorded={race.heaps[heap].threads().is_empty()}
    style.left="{group.label.x}px"
    style.top="{group.tiles.y}px"
    style.width="{group.label.width}px"
    style.padding-top="{group.tiles.height}px"
    ...
  >
    <strong>{label_of(race, heap)}</strong>
    <small>"{wording.weeks(@size)} · {wording.share(@size, race.lived)}"</small>
  </button>
}
