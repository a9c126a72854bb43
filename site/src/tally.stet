// The few figures that say how the whole net is doing.
import ./rules/cards { is_delivered }
import ./rules/forecast { Mark }
import ./state
import ./timetable

pub view Tally() {
  live open = state.lanes.flat_map(lane => lane.cards.filter(card => card.stage != :acknowledged))
  live chasing = @open.count(card => card.purpose != :original)
  live released = state.desk.messages.count(message => message.phase == :released)

  <p class="tally">
    <span class.chasing={@chasing > 0}>"{@chasing.with_noun("follow-up", "follow-ups")} open"</span>
    for mark in Mark.all {
      count = timetable.outlooks.count(outlook => outlook.mark == mark)
      if count > 0 {
        <span data-mark={mark.name}>
          "{count.with_noun("card", "cards")} {mark.label.lower_ascii()}"
        </span>
      }
    }
    <span>
      "{state.desk.messages.count(message => is_delivered(message))} of {@released} delivered"
    </span>
  </p>
}
