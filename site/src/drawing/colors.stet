// Each theme has a family of colors. They go from dark to light and back, so that a thread stands
// out from the one before it, and they all show on both a light page and a dark one.
import ../rules/life { Theme }
import ../rules/timeline { Thread }

const greens: [Literal; 6] = ["#1f8a78", "#86c9a0", "#4c7d3a", "#b2cc62", "#17a7ad", "#9adbd6"]
const golds: [Literal; 6] = ["#f5cf5b", "#d98f1f", "#f2b93f", "#a8701f", "#ead98a", "#c2a12a"]
const blues: [Literal; 6] = ["#7fb2ec", "#3560b5", "#ab97e6", "#5a4aa8", "#4b94d1", "#bcc4f2"]
const reds: [Literal; 6] = ["#ee8a5e", "#b23a6b", "#de4f43", "#f6a9b4", "#96382c", "#df7cb9"]

pub fn of(thread: Thread) -> Literal { shade(thread.theme, thread.order) }

pub fn shade(theme: Theme, order: Size) -> Literal {
  family = match theme {
    :home => greens
    :school => golds
    :job => blues
    :companion => reds
  }

  family[order % family.size]
}
