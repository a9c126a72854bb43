// What the tests of the rules share.
import ./message { Form, Message, StationId }
import ./urgency { Urgency }

pub const noon = Moment.from_seconds(1_800_014_400)

pub fn form(text: Str, to: List<StationId>, urgency: Urgency = :routine) -> Form {
  Form { from: "Clinic", text, urgency, to }
}

pub fn released(text: Str, to: List<StationId>, urgency: Urgency = :routine) -> Message {
  var message = Message.draft(form(text, to, urgency: urgency), noon)
  message.release(noon)
  message
}
