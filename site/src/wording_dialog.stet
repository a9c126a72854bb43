// Asks which wording of a corrected message was read from paper.
import widgets/dialog
import ./card { focus_on }
import ./direction { Name, isolated }
import ./panels
import ./rules/cards { Card }
import ./rules/message { Content }
import ./state

// The wordings follow the desk, since another tab may correct the message again meanwhile.
pub view WordingDialog(card: Card) {
  message = state.desk.message(card.number) else return
  call_sign = isolated(state.call_sign(card.station))
  title = "Which wording of #{card.number} did you read to {call_sign}?"

  <dialog.AlertDialog aria-label={title} on.close={panels.close_question()}>
    <div class="stack">
      <h2 tabindex="-1" autofocus>{title}</h2>
      <p class="muted">"If it was an earlier one, the card stays queued as a correction."</p>
      <ol class="wordings">
        for index, wording in message.wordings key index {
          is_current = index == message.current()
          <li>
            <button class="plain" on.click={choose(card, index, is_current)}>
              <b>"{Content.wording(index).label()}, {if is_current { "current" } else { "replaced" }}"</b>
              <span class="words" dir="auto">{wording.text}</span>
              if not wording.from.is_empty() {
                <small class="muted">"From " <Name name={wording.from}/></small>
              }
            </button>
          </li>
        }
      </ol>
      <div class="row"><button class="end" on.click={panels.close_question()}>"Close"</button></div>
    </div>
  </dialog.AlertDialog>
}

fn choose(card: Card, index: Size, is_current: Bool) {
  if is_current {
    state.send(Card { ..card, content: :wording(index) })
  } else {
    state.record_replaced(card, index)
  }

  panels.close_question()
  focus_on(card)
}
