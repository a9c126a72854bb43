// Asks before a message is canceled, since that can't be undone.
import widgets/dialog
import widgets/toasts
import ./changes { Effects }
import ./rules/message { Message }
import ./state

fn canceled(take message: Message) -> Message? {
  message.cancel() catch _ { return none }
  message
}

pub view CancelDialog(number: Int, message: Message, on.close) {
  fn cancel() {
    if state.cancel(number) { toasts.show("#{number} is canceled.") }
    on.close()
  }

  after = canceled(message) else return

  <dialog.AlertDialog aria-label="Cancel #{number}?" on.close={on.close()}>
    <form on.submit={cancel()}>
      <h2>"Cancel #{number}?"</h2>
      <p>
        "It can never be queued again. Each station that may have heard it is told to disregard it."
      </p>
      <Effects number={number} before={message} after={after}/>
      <footer>
        <button type="button" autofocus on.click={on.close()}>"Keep it"</button>
        <button class="danger">"Cancel it"</button>
      </footer>
    </form>
  </dialog.AlertDialog>
}
