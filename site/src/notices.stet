// What the page says above the board: trouble with saving, and how to begin.
import icons { Icon }
import ./backups
import ./desk_dialog
import ./leaving { AskBeforeLeaving }
import ./panels
import ./state

// This is the practice desk's message about the water truck.
const message_to_correct = 3

pub view Notices() {
  if state.is_unreadable {
    <p class="alert danger" role="alert">
      "The desk that was saved in this browser can't be read, so this is the practice desk, and nothing that you do on it is saved. Open a backup or start over under “Your desk”."
    </p>
  }
  if state.has_save_failed {
    <AskBeforeLeaving/>
    <p class="alert danger notice" role="alert">
      <span>
        "This browser couldn't save the desk. What you do now will be lost when the page is closed."
      </span>
      <button class="small" on.click={backups.download()}>
        "Download a backup now"
      </button>
    </p>
  }
  if state.is_practice { <PracticeNotice/> }
}

view PracticeNotice() {
  live is_untried = state.desk.message(message_to_correct) is some(message)
    and message.phase == :released
    and message.wordings.size == 1

  <p class="notice practice">
    <span>
      <b>"This is a practice desk. "</b>
      if @is_untried {
        "Say that the water truck is late. Change its time, and see which stations have to be told."
      } else {
        "Follow-ups are purple. Go on air to read them, and record each station's answer."
      }
    </span>
    if @is_untried {
      <button class="small try" on.click={panels.revise_message(message_to_correct)}>
        "Correct #{message_to_correct}"
      </button>
    }
    <button class="small ghost" on.click={desk_dialog.start_empty()}>"Start my own desk"</button>
  </p>
}

pub view Welcome() {
  <section class="console dark welcome">
    <h2>"No station is listening"</h2>
    <p class="muted">
      "Add each station that you pass messages to, with the times of its contacts. It gets a lane on the board."
    </p>
    <button class="primary" on.click={panels.add_station()}>
      <Icon name={icons.plus}/>"Add a station"
    </button>
  </section>
}
