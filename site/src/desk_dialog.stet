// The dialog "Your desk", which offers backups and starting over.
import icons { Icon }
import uploads
import widgets/dialog
import ./backups
import ./leaving { may_replace_desk }
import ./panels
import ./rules/desk { Desk }
import ./rules/example
import ./state

pub action start_empty() {
  skip if running

  await offer_to_start("Start an empty desk?", Desk())
}

action start_practice() {
  skip if running

  await offer_to_start(
    "Start the practice desk?",
    example.practice_desk(Clock.now()),
    is_practice: true,
  )
}

fn offer_to_start(question: Str, desk: Desk, is_practice: Bool = false) {
  if not await may_replace_desk(question) { return }
  state.replace_desk(desk, is_practice)
  panels.close_all()
}

pub view DeskDialog() {
  <dialog.Dialog aria-label="Your desk" on.close={panels.close_all()}>
    <div class="stack">
      <h2>"Your desk"</h2>
      <p>
        "The desk is kept in this browser alone. A backup keeps it safe, or hands it to the next operator."
      </p>
      <div class="row">
        <button class="primary" on.click={backups.download()}>
          <Icon name={icons.download}/>"Download a backup"
        </button>
        <uploads.FileButton
          accept=".json"
          on.files={if value.first() is some(file) { backups.open(file) }}
        >
          "Open a backup"
        </uploads.FileButton>
      </div>
      <p class="muted">"A backup knows nothing of what was read or corrected after it was made."</p>
      <h3>"Start over"</h3>
      <div class="row">
        <button on.click={start_empty()}>"Empty desk"</button>
        <button on.click={start_practice()}>"Practice desk"</button>
        <button class="ghost end" on.click={panels.close_all()}>"Close"</button>
      </div>
    </div>
  </dialog.Dialog>
}
