import ../drawing/colors
import ../rules/timeline { Thread }

pub view Swatch(thread: Thread) {
  <span class="swatch" style.background-color={colors.of(thread)}></span>
}
