import ../journal

// A title waits here while none of the chapters that are showing has it.
pub view SpareTitles() {
  if journal.spare_titles.is_empty() { return }
  <section class="spare-titles">
    <h2>"Names without a chapter"</h2>
    <ul>
      for title in journal.spare_titles {
        <li>
          <span class="title">{title}</span>
          <button class="small" aria-label="Forget {title}" on.click={journal.forget_title(title)}>
            "Forget"
          </button>
        </li>
      }
    </ul>
  </section>
}
