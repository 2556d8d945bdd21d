// How the weeks are arranged on the screen.
import unicode
import ./drawing/arrangement { Arrangement }
import ./drawing/colors
import ./drawing/layout as placing { Width }
import ./drawing/pour { Pose }
import ./journal
import ./rules/chapters { Grain }
import ./rules/life { Theme }
import ./rules/names
import ./rules/race { Race }

const pour_milliseconds = 2200.0

// What the tabs offer. Following a name is an arrangement too, but has no tab of its own.
pub type Choice = calendar | chapters | heaps(Theme)

pub const choices = [Choice.calendar, :chapters] + Theme.all.map(theme => Choice.heaps(theme))

pub fn Choice.label(self) -> Text {
  match self {
    :calendar => "Weeks"
    :chapters => "Chapters"
    :heaps(theme) => theme.heading
  }
}

pub fn Choice.arrangement(self) -> Arrangement {
  match self {
    :calendar => :calendar
    :chapters => :chapters
    :heaps(theme) => :heaps(theme)
  }
}

pub var width: Width = 900
pub var chosen = Choice.calendar
var poured_from: Pose? = none
var progress = 0.0
var lit_span: Text? = none

// An edit can move a thread, or respell it, so the one that's followed is known by its name's key.
pub var followed_key: Text? = none

pub live listed: List<Size> = if @chosen is :heaps(theme) {
  names.listed(journal.timeline, theme)
} else {
  []
}

pub live followed = @listed.first_where(thread => key_of(thread) == @followed_key)

pub live showing = if @followed is some(thread) {
  Arrangement.following(thread)
} else {
  @chosen.arrangement()
}

pub live layout = @showing.lay_out(journal.timeline, journal.chapters, @width)
pub live palette = colors.choose(journal.timeline)

// The race between the heaps that are showing.
pub live race: Race? = match @showing {
  :calendar | :chapters => none
  :heaps(theme) => Race(journal.timeline, :heaps(theme))
  :following(thread) => Race(journal.timeline, :halves(thread))
}

pub live name_race: Race? = if @chosen is :heaps(theme) {
  Race(journal.timeline, :names(theme))
} else {
  none
}

// The headline tells of the names, or of the two heaps while a name is followed.
pub live headline_race = if @followed is none { @name_race } else { @race }

pub live is_pouring = @poured_from is not none
live resting = pour.at_rest(@layout, @showing.shown_threads(journal.timeline))

pub live pose = match @poured_from {
  some(from) => pour.between(from, @resting, @progress)
  none => @resting
}

// While someone points at a span or tabs to it, the weeks that don't have its thread are dimmed.
pub live lit_thread = journal.timeline.stretches.first_where(it => it.span.id == @lit_span)?.thread

pub fn light(span_id: Text?) { @lit_span = span_id }

pub fn rearrange(next: Choice) {
  if next == @chosen { return }
  start_pouring()
  @chosen = next
  @followed_key = none
}

pub fn key_of(thread: Size) -> Text { unicode.name_key(journal.timeline.threads[thread].name) }

pub fn toggle_following(thread: Size) {
  start_pouring()
  @followed_key = if @followed == thread { none } else { key_of(thread) }
}

// Otherwise it would be followed again if it came back.
task let_go_of_unlisted_name {
  run while @followed_key is not none and @followed is none

  @followed_key = none
}

pub fn choose_grain(grain: Grain) {
  if grain == journal.grain { return }
  start_pouring()
  journal.set_grain(grain)
}

// Call this just before the layout changes. The tiles set off from wherever they are, even if
// that's in the middle of another pour.
action start_pouring() {
  restart if running

  (@poured_from, @progress) = (some(@pose), 0.0)
  if not Window.matches_media("(prefers-reduced-motion: reduce)") {
    started = await Window.next_frame()
    while @progress < 1.0 {
      now = await Window.next_frame()
      @progress = min((now - started) / pour_milliseconds, 1.0)
    }
  }

  @poured_from = none
}

pub fn resize(new_width: Width) {
  if new_width != @width { @width = new_width }
}
