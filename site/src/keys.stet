// The keyboard shortcuts, for an operator who has one hand on the microphone.
import widgets/shortcuts { Command }
import ./panels
import ./rules/lanes { lane_for }
import ./state
import ./timetable

pub type Shortcut = write | go_on_air | read_next | acknowledged | no_answer | repeat | help

pub const commands: List<Command<Shortcut>> = [
  Command { id: :write, label: "New message", keys: "n" },
  Command { id: :go_on_air, label: "Go on air", keys: "g" },
  Command { id: :read_next, label: "Start reading the next card", keys: "r" },
  Command { id: :acknowledged, label: "They acknowledged", keys: "a" },
  Command { id: :no_answer, label: "No answer", keys: "x" },
  Command { id: :repeat, label: "Needs a repeat", keys: "p" },
  Command { id: :help, label: "Help", keys: "?" },
]

var listener = shortcuts.Listener()

// A shortcut does nothing while its button isn't offered.
pub fn press(key: KeyEvent) {
  match @listener.press(key, commands) else return {
    :write => if state.can_write { panels.write_message() }
    :help => panels.show_help()
    :go_on_air => if state.desk.contact is none and timetable.next_lane is some(lane) {
      panels.go_on_air(lane.id)
    }
    :read_next => read_next()
    :acknowledged => if @card_on_air is some(card) { state.acknowledge(card) }
    :repeat => if @card_on_air is some(card) { state.repeat_on_air(card) }
    :no_answer => if state.desk.contact?.reading is not none { state.move_on() }
  }
}

live lane_on_air = state.desk.contact.map(contact => lane_for(state.desk, contact.station))

live card_on_air = if state.desk.contact?.reading is some(reading) {
  @lane_on_air?.card_on_air(reading)
} else {
  none
}

fn read_next() {
  if state.desk.contact?.reading is not none { return }
  lane = @lane_on_air else return
  if timetable.plan_of(lane).planned().first() is some(item) { state.send(item.card) }
}
