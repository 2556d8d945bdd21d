import widgets/floating
import ../drawing/layout { Group }
import ../rules/race { Race }
import ../scene
import ../wording
import ./heap_card { HeapCard }
import ./hover_card { CardControls, HoverCard }
import ./race_wording { label_of }

pub view HeapLabels(race: Race) {
  live card = hover_card.card_state()

  fn leave(heap: Size) {
    if @card.subject == heap { @card.close() }
  }

  <CardControls card={@card}>
    for heap in 0..race.heaps.size {
      group = scene.layout.groups.get(heap) else continue
      <div
        on.pointerenter={if not event.touch { @card.open(heap) }}
        on.pointerleave={if not event.touch { leave(heap) }}
      >
        <HeapLabel
          race={race}
          heap={heap}
          group={group}
          aria-describedby={if @card.subject == heap { "heap-card" } else { none }}
          on.click={@card.open(heap)}
          on.focus={@card.open(heap)}
          on.blur={leave(heap)}
        />
        if @card.subject == heap {
          <HoverCard
            card={@card}
            id="heap-card"
            anchor={:element("#heap-{heap}")}
            placement={floating.Placement {
              side: if scene.width < 700 { :bottom } else { :right },
              align: :center,
            }}
          >
            <HeapCard race={race} heap={heap}/>
          </HoverCard>
        }
      </div>
    }
  </CardControls>
}

// It covers the heap as well as the label, so that pointing at either will do.
view HeapLabel(race: Race, heap: Size, group: Group, ...button) {
  live size = race.size_before(heap, race.lived)

  <button
    id="heap-{heap}"
    class="heap plain fades-in"
    class.unrecorded={race.heaps[heap].threads().is_empty()}
    style.left="{group.label.x}px"
    style.top="{group.tiles.y}px"
    style.width="{group.label.width}px"
    style.padding-top="{group.tiles.height}px"
    ...
  >
    <strong>{label_of(race, heap)}</strong>
    <small>"{wording.weeks(@size)} · {wording.share(@size, race.lived)}"</small>
  </button>
}
