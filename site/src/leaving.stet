// Asks before anything is thrown away: what hasn't been saved, or the whole desk.
import router
import widgets/dialog

// While this is drawn, the browser asks before the page is reloaded or closed.
pub view AskBeforeLeaving() {
  task ask { await router.ask_before_leaving("Leave without saving?") }
}

pub fn may_discard_typing() -> Bool {
  await dialog.confirm("Discard what you've typed?", accept: "Discard", decline: "Keep writing")
}

// Replacing the desk is the one way to lose the record of who has heard what.
pub fn may_replace_desk(question: Str, warning: Str = "") -> Bool {
  await dialog.confirm(
    question,
    detail: "{warning}It replaces the desk that is open, with its record of which station has heard what.",
    accept: "Replace desk",
    decline: "Keep this one",
    is_destructive: true,
  )
}
