// Which dialogs are open. None of this is saved.
import ./rules/cards { Card }
import ./rules/message { Message, StationId }
import ./state

// What the editor is doing. `seen` is the message as it was when the editor opened.
pub type Job = write | revise(number: Int, seen: Message)
pub type StationJob = add | change(StationId)

pub var editor: Job? = none
pub var message: Int? = none  // This is the number of the message whose sheet is open.
pub var station: StationJob? = none
pub var question: Card? = none  // The operator is being asked which wording of this card was read.
pub var shows_desk = false
pub var shows_help = false

pub fn write_message() { @editor = :write }

pub fn revise_message(number: Int) {
  seen = state.desk.message(number) else return
  @editor = :revise(number, seen)
}

pub fn close_editor() { @editor = none }

pub fn show_message(number: Int) { @message = number }
pub fn close_message() { @message = none }

pub fn add_station() { @station = :add }
pub fn change_station(id: StationId) { @station = :change(id) }
pub fn close_station() { @station = none }

pub fn ask_which_wording(card: Card) { @question = card }
pub fn close_question() { @question = none }

pub fn show_desk() { @shows_desk = true }
pub fn show_help() { @shows_help = true }

pub fn close_all() {
  (@editor, @message, @station, @question) = (none, none, none, none)
  (@shows_desk, @shows_help) = (false, false)
}

pub fn go_on_air(id: StationId) {
  state.open_contact(id)
  Window.focus("on-air")
}
