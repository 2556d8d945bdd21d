import ../scene

pub view Swatch(thread: Size) {
  <span class="swatch" style.background-color={scene.palette[thread].color}></span>
}
