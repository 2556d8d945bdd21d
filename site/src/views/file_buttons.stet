// A life is only kept in one browser, so these take it out and bring it back.
import icons { Icon }
import json
import uploads
import widgets/dialog
import widgets/toasts
import ../drawing/poster
import ../journal
import ../rules/life { Life }
import ../scene

pub view FileButtons() {
  <div class="files">
    <button class="ghost small" on.click={save_picture()}>
      <Icon name={icons.image}/>"Save a picture"
    </button>
    if not journal.is_example {
      <button class="ghost small" on.click={back_up()}>
        <Icon name={icons.download}/>"Back up"
      </button>
    }
    <uploads.FileButton
      class="ghost small"
      accept=".json"
      multiple={false}
      on.files={for file in value { restore(file) }}
    >
      <Icon name={icons.folder_open}/>
      "Open a backup"
    </uploads.FileButton>
    if not journal.is_example or not journal.unreadable_texts.is_empty() {
      <button class="ghost small" on.click={start_over()}>
        <Icon name={icons.eraser}/>"Start over"
      </button>
    }
    for i, text in journal.unreadable_texts key i {
      <button class="ghost small" on.click={download_unreadable(text)}>
        <Icon name={icons.download}/>
        if i == 0 { "Download the unreadable life" } else { "Download an earlier one" }
      </button>
    }
  </div>
}

fn save_picture() {
  picture = poster.draw(scene.showing, journal.timeline, journal.chapters)
  Files.download(Files.from_bytes("life-in-weeks.svg", "image/svg+xml", picture))
}

fn back_up() {
  name = "life-in-weeks-{journal.today}.json"
  Files.download(Files.from_bytes(name, "application/json", json.encode(journal.life)))
}

fn download_unreadable(text: Str) {
  Files.download(Files.from_bytes("life-in-weeks-unreadable.txt", "text/plain", text))
}

action restore(file: File) {
  queue if running

  text = await Files.read_text(file) else ""
  life = json.try_decode<Life>(text) else {
    toasts.show("That file isn’t a backup from this page.", kind: :error)
    return
  }

  if life.birth > journal.today {
    toasts.show("That backup’s birth date hasn’t come yet.", kind: :error)
  } else if journal.is_example or await may_erase("Open this backup?", "Replace") {
    journal.replace_life(life)
  }
}

action start_over() {
  skip if running

  also = if journal.unreadable_texts.is_empty() {
    ""
  } else {
    " It erases the life that couldn’t be read too."
  }

  if await may_erase("Start over?", "Erase", also: also) { journal.erase() }
}

fn may_erase(question: Str, accept: Str, also: Str = "") -> Bool {
  detail = "This erases the birth date, spans and chapter names that are in this browser.{also}"
  await dialog.confirm(question, detail: detail, accept: accept, is_destructive: true)
}
