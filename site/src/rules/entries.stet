// What has been typed in the editor so far, which may not yet make a Form.
import unicode
import ./clock { how_to_type, read_clock }
import ./deadline { next_occurrence }
import ./message { Form, Message, StationId, Wording }
import ./script { tidy, word_count }
import ./urgency { Urgency }

// A deadline keeps its moment until its field is touched, even if the same time is then typed.
pub type NeededBy = kept(Moment) | typed(Text)

pub const no_deadline = NeededBy.typed("")

pub fn NeededBy.is_blank(self) -> Bool { self is :typed(text) and unicode.trim(text).is_empty() }

pub fn NeededBy.is_mistyped(self) -> Bool {
  self is :typed(text) and not @is_blank() and read_clock(text) is none
}

// The deadline, if the form is saved `now`.
pub fn NeededBy.moment(self, now: Moment) -> Moment? {
  claim (result is none) == (@is_blank() or @is_mistyped())
  claim if self is :kept(at) { result == at }
  claim if self is :typed(text) {
    result == read_clock(text).map(it => next_occurrence(it, now))
  }

  match self {
    :kept(at) => at
    :typed(text) => next_occurrence(try read_clock(text), now)
  }
}

pub data Entries {
  from: Text = "",
  text: Text = "",
  urgency: Urgency = :routine,
  to: List<StationId> = [],
  needed_by: NeededBy = no_deadline,
}

pub fn Entries.from_message(message: Message) -> Entries {
  claim message.wordings.last() == (Wording { from: result.from, text: result.text })
  claim result.urgency == message.urgency and result.to == message.to
  claim every now: Moment { result.needed_by.moment(now) == message.needed_by }
  claim never panics

  wording = message.wording()
  Entries {
    from: wording.from,
    text: wording.text,
    urgency: message.urgency,
    to: message.to,
    needed_by: if message.needed_by is some(at) { :kept(at) } else { no_deadline },
  }
}

// These entries began as `base`, which another tab has since changed to `theirs`. Each part that
// the writer has left alone takes that tab's change.
pub fn Entries.merged_with(self, base: Entries, theirs: Entries) -> Entries {
  claim every id: StationId {
    result.to.has(id)
      == if @to.has(id) == base.to.has(id) { theirs.to.has(id) } else { @to.has(id) }
  }

  kept = theirs.to.filter(id => @to.has(id) or not base.to.has(id))
  added = @to.filter(id => not base.to.has(id) and not theirs.to.has(id))

  Entries {
    from: if tidy(@from) == base.from { theirs.from } else { @from },
    text: if tidy(@text) == base.text { theirs.text } else { @text },
    urgency: if @urgency == base.urgency { theirs.urgency } else { @urgency },
    to: (kept + added).sorted(),
    needed_by: if @needed_by == base.needed_by { theirs.needed_by } else { @needed_by },
  }
}

pub fn Entries.problem(self) -> Text? {
  if word_count(@text) == 0 { return "Write the words that are to be read." }
  if @needed_by.is_mistyped() {
    return "Type the deadline in {how_to_type}, or leave it blank."
  }

  if @to.is_empty() { return "Choose at least one station." }
  none
}

pub fn Entries.form(self, now: Moment) -> Form? {
  claim (result is none) == (word_count(@text) == 0 or @to.is_empty() or @needed_by.is_mistyped())

  // A deadline that can't be read is never saved as no deadline.
  claim if result is some(form) and form.needed_by is none { @needed_by.is_blank() }

  // The message goes to just the stations that were chosen, with the words that were typed.
  claim if result is some(form) {
    is_permutation(form.to, @to)
      and form.urgency == @urgency
      and form.needed_by == @needed_by.moment(now)
      and form.text == tidy(@text)
      and form.from == tidy(@from)
  }

  if @problem() is not none { return none }
  Form {
    from: tidy(@from),
    text: tidy(@text),
    urgency: @urgency,
    to: @to.sorted(),
    needed_by: @needed_by.moment(now),
  }
}

// Whether they differ at most by what saving them `now` would tidy away.
pub fn Entries.says_the_same_as(self, other: Entries, now: Moment) -> Bool {
  self == other or (@form(now) is some(form) and other.form(now) == form)
}

// The message as it would be once these are saved, or none if they can't be. A preview shows no
// times, so it has no deadline, and needn't go while one is half typed.
pub fn Entries.preview(self, saved: Message?) -> Message? {
  any_time = Moment.epoch()
  form = try Entries { ..self, needed_by: no_deadline }.form(any_time)
  var message = copy (saved else return Message.draft(form, any_time))
  message.revise(form) catch _ { return none }
  message
}
