// What has been typed in the editor so far, which may not yet make a Form.
import ./message { Form, Message, StationId }
import ./script { tidy, word_count }
import ./urgency { Urgency }

pub data Entries {
  from: Text = "",
  text: Text = "",
  urgency: Urgency = :routine,
  to: List<StationId> = [],
}

pub fn Entries.from_message(message: Message) -> Entries {
  claim never panics

  wording = message.wording()
  Entries { from: wording.from, text: wording.text, urgency: message.urgency, to: message.to }
}

pub fn Entries.problem(self) -> Text? {
  if word_count(@text) == 0 { return "Write the words that are to be read." }
  if @to.is_empty() { return "Choose at least one station." }
  none
}

pub fn Entries.form(self) -> Form? {
  if @problem() is not none { return none }
  Form { from: tidy(@from), text: tidy(@text), urgency: @urgency, to: @to.sorted() }
}
