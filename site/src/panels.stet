// Which dialogs are open. None of this is saved.
import ./rules/message { Message, StationId }
import ./state

// `seen` is the message as it was when the editor opened.
pub type Job = write | revise(number: Int, seen: Message)

pub var editor: Job? = none

// The number of the message whose sheet is open.
pub var message: Int? = none

pub fn show_message(number: Int) { @message = number }
pub fn close_message() { @message = none }

pub type StationJob = add | change(StationId)

pub var station: StationJob? = none

pub fn add_station() { @station = :add }
pub fn change_station(id: StationId) { @station = :change(id) }
pub fn close_station() { @station = none }

pub var shows_desk = false

pub fn show_desk() { @shows_desk = true }

pub fn close_all() {
  (@editor, @message, @station, @shows_desk) = (none, none, none, false)
}

pub fn write_message() { @editor = :write }

pub fn revise_message(number: Int) {
  seen = state.desk.message(number) else return
  @editor = :revise(number, seen)
}

pub fn close_editor() { @editor = none }

pub fn go_on_air(station: StationId) {
  state.open_contact(station)
  Window.focus("on-air")
}
