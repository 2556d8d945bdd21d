// How the weeks are arranged on the screen.
import ./drawing/arrangement { Arrangement }
import ./journal

pub var width: Size = 900
pub var chosen = Arrangement.calendar
pub live layout = @chosen.lay_out(journal.timeline, @width)

pub fn choose(next: Arrangement) { @chosen = next }

pub fn resize(new_width: Size) {
  if new_width != @width { @width = new_width }
}
