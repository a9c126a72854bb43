// Backups, and starting over.
import browser
import icons { Icon }
import json
import uploads
import widgets/dialog
import widgets/toasts
import ./panels
import ./rules/desk { Desk }
import ./rules/example
import ./state

const most_named = 10

pub fn download_backup() {
  Files.download(File([json.encode(state.desk)], "radio-desk.json"))
}

// This is the one way to lose the record of who has heard what, so it always asks first.
fn offer_to_replace(question: Str, desk: Desk, is_practice: Bool = false, is_backup: Bool = false) {
  loop {
    named = if is_backup { state.forgotten_by(desk) } else { [] }
    detail = "{warning_about(named)}It replaces the desk that is open, with its record of which station has heard what."
    if not await dialog.confirm(
      question,
      detail: detail,
      accept: "Replace desk",
      decline: "Keep this one",
      is_destructive: true,
    ) {
      return
    }

    // Another tab may have changed a message while the question was open.
    if not is_backup or state.forgotten_by(desk) == named { break }
  }

  state.replace_desk(desk, is_practice)
  panels.close_all()
}

pub action start_empty() {
  skip if running

  await offer_to_replace("Start an empty desk?", Desk())
}

action start_practice() {
  skip if running

  await offer_to_replace(
    "Start the practice desk?",
    example.practice_desk(Clock.now()),
    is_practice: true,
  )
}

action open_backup(file: File) {
  skip if running

  text = (await Files.read_text(file)) else ""
  desk = json.try_decode<Desk>(text) else {
    toasts.show("That file isn't a backup of a desk, or it's damaged.", kind: :error)
    return
  }

  await offer_to_replace("Go back to this backup?", desk, is_backup: true)
}

fn warning_about(numbers: [Int]) -> Text {
  if numbers.is_empty() { return "" }
  named = numbers[..min(numbers.size, most_named)].map(number => "#{number}").join(", ")
  others = if numbers.size > most_named { " and {numbers.size - most_named} more" } else { "" }
  "This backup lacks part of the record of {named}{others}. It may queue words that have been replaced, miss a station that needs a correction, or use a number again. "
}

pub view DeskDialog() {
  <dialog.Dialog aria-label="Your desk" on.close={panels.close_all()}>
    <div class="stack">
      <h2>"Your desk"</h2>
      <p>
        "The desk is kept in this browser alone. A backup keeps it safe, or hands it to the next operator."
      </p>
      <div class="row">
        <button class="primary" on.click={download_backup()}>
          <Icon name={icons.download}/>"Download a backup"
        </button>
        <uploads.FileButton
          accept=".json"
          on.files={if value.first() is some(file) { open_backup(file) }}
        >
          "Open a backup"
        </uploads.FileButton>
      </div>
      <p class="muted">"A backup knows nothing of what was read or corrected after it was made."</p>
      <h3>"Start over"</h3>
      <div class="row">
        <button on.click={start_empty()}>"Empty desk"</button>
        <button on.click={start_practice()}>"Practice desk"</button>
        <button class="ghost end" on.click={panels.close_all()}>"Close"</button>
      </div>
    </div>
  </dialog.Dialog>
}
