// What has been typed in the editor so far, which may not yet make a Form.
import ./message { Form, Message, StationId, Wording }
import ./script { tidy, word_count }
import ./urgency { Urgency }

pub data Entries {
  from: Text = "",
  text: Text = "",
  urgency: Urgency = :routine,
  to: List<StationId> = [],
}

pub fn Entries.from_message(message: Message) -> Entries {
  claim message.wordings.last() == (Wording { from: result.from, text: result.text })
  claim result.urgency == message.urgency and result.to == message.to
  claim never panics

  wording = message.wording()
  Entries { from: wording.from, text: wording.text, urgency: message.urgency, to: message.to }
}

// These entries began as `base`, which another tab has since changed to `theirs`. Each part that
// the writer has left alone takes that tab's change.
pub fn Entries.merged_with(self, base: Entries, theirs: Entries) -> Entries {
  claim every id: StationId {
    result.to.has(id)
      == if @to.has(id) == base.to.has(id) { theirs.to.has(id) } else { @to.has(id) }
  }

  kept = theirs.to.filter(id => @to.has(id) or not base.to.has(id))
  added = @to.filter(id => not base.to.has(id) and not theirs.to.has(id))

  Entries {
    from: if tidy(@from) == base.from { theirs.from } else { @from },
    text: if tidy(@text) == base.text { theirs.text } else { @text },
    urgency: if @urgency == base.urgency { theirs.urgency } else { @urgency },
    to: (kept + added).sorted(),
  }
}

pub fn Entries.problem(self) -> Text? {
  if word_count(@text) == 0 { return "Write the words that are to be read." }
  if @to.is_empty() { return "Choose at least one station." }
  none
}

pub fn Entries.form(self) -> Form? {
  claim (result is none) == (word_count(@text) == 0 or @to.is_empty())

  // The message goes to just the stations that were chosen, with the words that were typed.
  claim if result is some(form) {
    is_permutation(form.to, @to)
      and form.urgency == @urgency
      and form.text == tidy(@text)
      and form.from == tidy(@from)
  }

  if @problem() is not none { return none }
  Form { from: tidy(@from), text: tidy(@text), urgency: @urgency, to: @to.sorted() }
}
