import ../drawing/layout { Group }
import ../journal
import ../rules/heaps { Heap }
import ../rules/life { Theme }
import ../scene
import ../wording

pub view HeapLabels(theme: Theme) {
  live all = heaps.sort_weeks(journal.timeline, [theme], journal.timeline.lived)

  for i, heap in @all key i {
    group = scene.layout.groups.get(i) else continue
    <HeapLabel heap={heap} group={group}/>
  }
}

// It covers the heap as well as the label, so that pointing at either will do.
view HeapLabel(heap: Heap, group: Group) {
  live size = heap.weeks.size

  <div
    class="heap fades-in"
    class.unrecorded={heap.threads.is_empty()}
    style.left="{group.label.x}px"
    style.top="{group.tiles.y}px"
    style.width="{group.label.width}px"
    style.padding-top="{group.tiles.height}px"
  >
    <strong>{heap.label(journal.timeline)}</strong>
    <small>"{wording.weeks(@size)} · {wording.share(@size, journal.timeline.lived)}"</small>
  </div>
}
