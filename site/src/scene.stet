// How the weeks are arranged on the screen.
import ./drawing/calendar
import ./journal

pub var width = 900
pub live layout = calendar.arrange(journal.timeline, @width)

pub fn resize(new_width: Int) {
  if new_width != @width { @width = new_width }
}
