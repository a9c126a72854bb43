// Asks before anything that hasn't been saved is thrown away.
import router
import widgets/dialog

// While this is drawn, the browser asks before the page is reloaded or closed.
pub view AskBeforeLeaving() {
  task ask { await router.ask_before_leaving("Leave without saving?") }
}

pub fn may_discard_typing() -> Bool {
  await dialog.confirm("Discard what you've typed?", accept: "Discard", decline: "Keep writing")
}
