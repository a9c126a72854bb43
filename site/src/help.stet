// How the desk works, in an operator's words.
import widgets/dialog
import widgets/shortcuts
import ./keys
import ./panels
import ./rules/script { seconds_to_answer }

pub view Help() {
  <dialog.Dialog class="help" aria-label="How the desk works" on.close={panels.close_all()}>
    <div class="stack">
      <h2 tabindex="-1" autofocus>"How the desk works"</h2>
      <p>
        "Write a message and queue it. Each of its stations gets a card, which moves along that station's lane as you read it and hear the answer. Click a card to correct or cancel its message."
      </p>
      <h3>"What always holds"</h3>
      <ul>
        <li>"A wording that has been replaced is never queued again."</li>
        <li>
          "Every station that you began to read it to gets a follow-up, whether or not it answered."
        </li>
        <li>
          "A message is delivered only when all its stations have acknowledged the current wording."
        </li>
      </ul>
      <h3>"How a contact is filled"</h3>
      <p>
        "The most urgent cards go first, and the oldest of those. Each takes its words at the station's pace, and {seconds_to_answer} seconds for the answer. One that doesn't fit waits, and shorter ones fill the gap. On the air, the plan follows the clock. Until a reading has begun, the first in line always goes, even if it runs over."
      </p>
      <p>
        "A card that gets no answer is queued again when you sign off from its station, or next go on air with it. A late acknowledgment still counts."
      </p>
      <h3>"Will it get there in time?"</h3>
      <p>
        "Each card in Queued or Sent says when its reading should end, if contacts open on time and every card is acknowledged. Each station is worked out alone, even where contacts overlap."
      </p>
      <p>
        "A card is at risk unless it's expected by its deadline, and overdue from then on. A deadline doesn't change the order, so raise the urgency or call the station early."
      </p>
      <p>
        "Give up stops an overdue card from being read to that one station. Queue again, on the message's sheet, brings it back. A correction or a cancellation can't be given up."
      </p>
      <h3>"Keys"</h3>
      <shortcuts.Sheet commands={keys.commands}/>
      <div class="row"><button class="end" on.click={panels.close_all()}>"Close"</button></div>
    </div>
  </dialog.Dialog>
}
