import ../journal
import ./swatch { Swatch }

// A name after its color, for a line that has more after it. See rules/direction.stet.
pub view ColoredName(thread: Size) {
  <span class="name"><Swatch thread={thread}/>{journal.timeline.threads[thread].name}</span>
}
