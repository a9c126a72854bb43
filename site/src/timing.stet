// When a card is needed and when it should have been read, wherever it's shown.
import ./badges { MarkBadge }
import ./format
import ./rules/cards { Card }
import ./timetable

pub view Timing(card: Card) {
  live outlook = timetable.outlook_for(card)

  if @outlook is some(known) {
    <p class="timing">
      if known.mark is some(mark) { <MarkBadge mark={mark}/> }
      if card.needed_by is some(at) { <Deadline at={at}/> }
      <span class="expected">
        if known.expected is some(at) {
          "Expected by {format.clock_seen_from(at, timetable.today)}"
        } else {
          "Not within 24 hours"
        }
      </span>
    </p>
  } else if card.stage == :drafted and card.needed_by is some(at) {
    <p class="timing"><Deadline at={at}/></p>
  }
}

pub view Deadline(at: Moment) {
  <span class="needed">"Needed by {format.clock_seen_from(at, timetable.today)}"</span>
}
