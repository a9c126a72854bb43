// What the tests of the rules share.
import time
import ./message { Form, Message, StationId }
import ./station { Schedule, Station }
import ./urgency { Urgency }

pub const noon = Moment.from_seconds(1_800_014_400)

pub fn form(text: Str, to: List<StationId>, urgency: Urgency = :routine) -> Form {
  Form { from: "Clinic", text, urgency, to }
}

pub fn released(text: Str, to: List<StationId>, urgency: Urgency = :routine) -> Message {
  var message = Message.draft(form(text, to, urgency: urgency), noon)
  message.release(noon)
  message
}

// It listens for two minutes every half hour, and writes down a word a second.
pub fn station(call_sign: Str, minute: time.MinuteOrSecond = 0) -> Station {
  at = time.TimeOfDay { hour: 0, minute, second: 0, ms: 0 }
  schedule = Schedule { at, interval: :half_hourly, minutes: 2 }
  Station { call_sign, place: "Upriver", schedule, pace: 60 }
}
