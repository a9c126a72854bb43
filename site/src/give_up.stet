// The button that gives up on an overdue card. It appears by the clock and asks no question, so it
// goes with the card's times, where it can't take another button's place.
import ./rules/cards { Card }
import ./state
import ./timetable

pub view GiveUp(card: Card, label: Str) {
  live is_offered = timetable.may_give_up(card)

  if @is_offered and state.desk.message(card.number) is some(message) {
    <button class="small" aria-label={label} on.click={state.give_up(card, message)}>
      "Give up"
    </button>
  }
}
