import ../drawing/stripes
import ../journal
import ../rules/heaps { Heap }
import ../rules/life { Theme }
import ../scene

// Every arrangement is drawn by this one view, and only the spots differ.
pub view Tiles() {
  live batches = heaps.sort_weeks(journal.timeline, Theme.all, journal.timeline.lived)

  <g>
    for i, batch in @batches key i { <Batch batch={batch}/> }
  </g>
}

// The weeks that have the same threads, and so look the same.
view Batch(batch: Heap) {
  live threads = batch.threads()
  live size = scene.pose.tile_size
  live lines = stripes.lines(batch.weeks.map(week => scene.pose.spots[week]), @size)

  <g class="batch" class.dimmed={scene.lit_thread is some(lit) and not @threads.has(lit)}>
    <path
      class="blank"
      d={@lines}
      stroke-width={@size}
      transform="translate(0 {F64(@size) / 2.0})"
    />
    for i, stripe in stripes.of(@threads, scene.palette, @size, scene.pose.strengths) key i {
      <path
        class="stripe"
        d={@lines}
        stroke={stripe.color}
        stroke-width={stripe.thickness}
        transform="translate(0 {stripe.middle})"
      />
    }
  </g>
}
