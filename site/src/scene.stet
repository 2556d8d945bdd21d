// How the weeks are arranged on the screen.
import ./drawing/arrangement { Arrangement }
import ./drawing/colors
import ./drawing/layout as placing { Width }
import ./drawing/pour { Pose }
import ./journal
import ./rules/chapters { Grain }
import ./rules/race { Race }

const pour_milliseconds = 2200.0

pub var width: Width = 900
pub var chosen = Arrangement.calendar
var poured_from: Pose? = none
var progress = 0.0
var lit_span: Text? = none

pub live layout = @chosen.lay_out(journal.timeline, journal.chapters, @width)
pub live palette = colors.choose(journal.timeline)
pub live race: Race? = if @chosen is :heaps(theme) { Race(journal.timeline, theme) } else { none }

pub live name_race: Race? = if @chosen is :heaps(theme) {
  Race.of_names(journal.timeline, theme)
} else {
  none
}

pub live is_pouring = @poured_from is not none
live resting = pour.at_rest(@layout, @chosen.shown_threads(journal.timeline))

pub live pose = match @poured_from {
  some(from) => pour.between(from, @resting, @progress)
  none => @resting
}

// While someone points at a span or tabs to it, the weeks that don't have its thread are dimmed.
pub live lit_thread = journal.timeline.stretches.first_where(it => it.span.id == @lit_span)?.thread

pub fn light(span_id: Text?) { @lit_span = span_id }

pub fn rearrange(next: Arrangement) {
  if next == @chosen { return }
  start_pouring()
  @chosen = next
}

pub fn recut(grain: Grain) {
  if grain == journal.grain { return }
  start_pouring()
  journal.set_grain(grain)
}

// Call this just before the layout changes. The tiles set off from wherever they are, even if
// that's in the middle of another pour.
action start_pouring() {
  restart if running

  (@poured_from, @progress) = (some(@pose), 0.0)
  if not Window.matches_media("(prefers-reduced-motion: reduce)") {
    started = await Window.next_frame()
    while @progress < 1.0 {
      now = await Window.next_frame()
      @progress = min((now - started) / pour_milliseconds, 1.0)
    }
  }

  @poured_from = none
}

pub fn resize(new_width: Width) {
  if new_width != @width { @width = new_width }
}
