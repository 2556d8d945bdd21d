import ../journal

// A name waits here while none of the chapters that are showing has it.
pub view SpareNames() {
  if journal.spare_names.is_empty() { return }
  <section class="spare-names">
    <h2>"Names without a chapter"</h2>
    <ul>
      for name in journal.spare_names {
        <li>
          <span class="name">{name}</span>
          <button class="small" aria-label="Forget {name}" on.click={journal.forget_title(name)}>
            "Forget"
          </button>
        </li>
      }
    </ul>
  </section>
}
