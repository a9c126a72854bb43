// When a card should have been read, wherever it's shown.
import ./format
import ./rules/cards { Card }
import ./timetable

pub view Timing(card: Card) {
  live outlook = timetable.outlook_for(card)

  if @outlook is some(known) {
    <p class="timing">
      <span class="expected">
        if known.expected is some(at) {
          "Expected by {format.clock_seen_from(at, timetable.today)}"
        } else {
          "Not within 24 hours"
        }
      </span>
    </p>
  }
}
