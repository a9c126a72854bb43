// What the tests of the rules share.
import time
import ./desk { Desk }
import ./message { Form, Message, StationId }
import ./station { Schedule, Station }
import ./urgency { Urgency }

pub const noon = Moment.from_seconds(1_800_014_400)

pub fn form(text: Str, to: List<StationId>, urgency: Urgency = :routine) -> Form {
  Form { from: "Clinic", text, urgency, to }
}

pub fn released(text: Str, to: List<StationId>, urgency: Urgency = :routine) -> Message {
  var message = Message.draft(form(text, to, urgency: urgency), noon)
  message.release(noon)
  message
}

// It listens for two minutes every half hour, and writes down a word a second.
pub fn station(call_sign: Str, minute: time.MinuteOrSecond = 0) -> Station {
  at = time.TimeOfDay { hour: 0, minute, second: 0, ms: 0 }
  schedule = Schedule { at, interval: :half_hourly, minutes: 2 }
  Station { call_sign, place: "Upriver", schedule, pace: 60 }
}

// Station 0 listens at ten past, station 1 at five past, and station 2 at twenty past.
pub fn three_stations() -> Desk {
  var desk = Desk()
  desk.add_station(station("Alder", minute: 10))
  desk.add_station(station("Birch", minute: 5))
  desk.add_station(station("Cedar", minute: 20))
  desk
}

pub fn queue(edit desk: Desk, text: Str, to: List<StationId>, urgency: Urgency = :routine) {
  number = desk.draft(form(text, to, urgency: urgency), noon)
  desk.release(number, noon)
}

pub fn correct(edit desk: Desk, number: Int, text: Str) {
  seen = copy desk.messages[number - 1]
  desk.revise(number, seen, Form { ..seen.form(), text }, noon)
}

pub fn set_deadline(edit desk: Desk, number: Int, needed_by: Moment?) {
  seen = copy desk.messages[number - 1]
  desk.revise(number, seen, Form { ..seen.form(), needed_by }, noon)
}

// #1 is for Alder and Birch, and is overdue from noon.
pub fn overdue_desk() -> Desk {
  var desk = three_stations()
  queue(edit desk, "Ten tents", [0, 1])
  set_deadline(edit desk, 1, noon)
  desk
}
