import ../journal
import ../scene
import ../wording
import ./swatch { Swatch }

// A button for each of the theme's names, which follows it.
pub view NameList() {
  if scene.listed.is_empty() { return }
  <div class="names" role="group" aria-label="Follow a name">
    for thread in scene.listed key scene.key_of(thread) {
      <button
        class="small"
        aria-pressed={scene.followed == thread}
        on.click={scene.toggle_following(thread)}
      >
        <Swatch thread={thread}/>
        <span class="name">{journal.timeline.threads[thread].name}</span>
        " "
        <small>{wording.weeks(journal.timeline.weeks_with(thread))}</small>
      </button>
    }
  </div>
}
