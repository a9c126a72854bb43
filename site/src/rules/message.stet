// One message: each wording that it has had, and each time that it was read to a station.
//
// No queue is stored. A copy is queued for a station whenever what the station ought to have
// differs from what it was last read, or that reading has to be repeated, unless the operator has
// given it up. So there is no old copy that a correction could overlook.
import json { Json }
import ./deadline { earliest }
import ./urgency { Urgency, higher }

part outcomes

// A station's place in the desk's list of stations.
pub type StationId = Size

// What the writer of a message fills in.
pub data Form {
  from: Text,
  text: Text,
  urgency: Urgency,
  to: List<StationId>,
  needed_by: Moment? = none,
} where not text.is_empty() and not to.is_empty()

// The part of a message that a station writes down.
pub data Wording { from: Text, text: Text }

// How urgent a wording was, and when it was needed.
data Terms { urgency: Urgency, needed_by: Moment? }

pub type Phase = draft | discarded | released | canceled

// What can be read to a station: a wording, by its place in the list, or word to disregard them
// all.
pub type Content = wording(Size) | cancellation

// On the page, wordings count from 1.
pub fn Content.label(self) -> Text {
  match self {
    :wording(index) => "Wording {index + 1}"
    :cancellation => "Cancellation"
  }
}

pub type Answer = awaited | acknowledged | needs_repeat

// A reading is recorded as it begins, since a station may hear even one that is cut short.
pub data Reading {
  station: StationId,
  content: Content,
  urgency: Urgency,
  at: Moment,
  answer: Answer,
  // The desk has stopped waiting for the answer, though one may still come late.
  has_lapsed: Bool = false,
  // The deadline that the message had at this reading.
  needed_by: Moment? = none,
}

// Few readings lapse or have a deadline, and the browser's storage is small.
Reading is Json { omits_defaults = true }

// Why something wasn't done.
pub type Refusal =
  | not_a_draft
  | not_released
  | not_queued     // The copy has been sent already, or has been withdrawn.
  | not_replaced   // The wording is the current one, or there is no such wording.
  | not_last_read  // Something else has been read to the station since.
  | too_late       // The reading has lapsed, and its card has been replaced.
  | given_up       // The card takes no answer until it's queued again.
  | not_given_up
  | must_be_kept  // The card isn't overdue, or it's a follow-up.

pub type Message {
  pub readonly phase: Phase,
  pub readonly urgency: Urgency,
  pub readonly to: List<StationId>,
  pub readonly wordings: List<Wording>,
  pub readonly readings: List<Reading>,
  // When it was released, or when it was drafted if it hasn't been. Its age counts from here.
  pub readonly filed_at: Moment,
  pub readonly needed_by: Moment? = none,
  // The Terms of each wording that has been replaced, in case it's read from paper. They're saved
  // as two maps because urgencies were added later. `terms_when_replaced` puts them together.
  pub readonly replaced_deadlines: Map<Size, Moment> = Map(),   // A missing one means "had none".
  pub readonly replaced_urgencies: Map<Size, Urgency> = Map(),  // A missing one means "not known".
  // When each station's card was given up, for as long as it stays so.
  pub readonly given_up: Map<StationId, Moment> = Map(),
} where not wordings.is_empty() and not to.is_empty()
  claim @phase is :released | :canceled or @readings.is_empty()
  claim every reading in @readings {
    if reading.content is :wording(index) { index < @wordings.size }
  }
  // A card that's given up is never a follow-up, and would otherwise be in Queued.
  // allow(slow-guard): a net has few stations.
  claim every station, _ in @given_up {
    @phase == :released
      and @to.has(station)
      and @readings.all(it => it.station != station or it.content == :wording(@wordings.size - 1))
      and if @readings.last_where(it => it.station == station) is some(last) {
        last.answer == :needs_repeat or last.got_no_answer()
      }
  }
  claim every method { continues(old self, self) }
  claim every method except [answer] { keeps_answers(old self, self) }
  claim every method except [give_up] { gives_nothing_up(old self, self) }
  claim every method {
    if fails { identical(self, old self) }
  }

pub Message is Json { omits_defaults = true }

// Nothing that has gone on the air is ever taken back. A reading is never forgotten, and only its
// answer and the wait for it may change. A released wording is never changed or made current again,
// and a canceled message stays canceled.
pub fn continues(before: Message, after: Message) -> Bool {
  keeps_readings = before.readings.size <= after.readings.size
    and every i in 0..before.readings.size {
      kept = after.readings[i]
      kept == (Reading { ..before.readings[i], answer: kept.answer, has_lapsed: kept.has_lapsed })
    }

  keeps_wordings = before.wordings.size <= after.wordings.size
    and every i in 0..before.wordings.size { after.wordings[i] == before.wordings[i] }

  keeps_readings and match before.phase {
    :draft | :discarded => true
    :released => keeps_wordings and after.phase is :released | :canceled
    :canceled => keeps_wordings and after.phase == :canceled
  }
}

// No answer has been made up or lost. Each reading has the one that it had, and a new reading is
// still waiting for its own.
pub spec fn keeps_answers(before: Message, after: Message) -> Bool {
  every i, reading in after.readings {
    reading.answer == (before.readings.get(i)?.answer else Answer.awaited)
  }
}

pub spec fn gives_nothing_up(before: Message, after: Message) -> Bool {
  every station, at in after.given_up { before.given_up.get(station) == at }
}

pub spec fn is_last_to_its_station(message: Message, index: Int) -> Bool {
  every later in index + 1..message.readings.size {
    message.readings[later].station != message.readings[index].station
  }
}

pub fn Reading.got_no_answer(self) -> Bool { @answer == :awaited and @has_lapsed }

pub fn Form.wording(self) -> Wording { Wording { from: @from, text: @text } }

pub fn Message.draft(form: Form, now: Moment) -> Message {
  claim is_new_draft(result, form, now)

  Message {
    phase: :draft,
    urgency: form.urgency,
    to: form.to,
    wordings: [form.wording()],
    readings: [],
    filed_at: now,
    needed_by: form.needed_by,
  }
}

// The place of the current wording in `wordings`.
pub fn Message.current(self) -> Size { @wordings.size - 1 }

pub fn Message.wording(self) -> read Wording { @wordings[@current()] }

pub fn Message.form(self) -> Form {
  require not @wordings[@wordings.size - 1].text.is_empty()  // A damaged backup may have no words.

  claim @wordings.last() == (Wording { from: result.from, text: result.text })
  claim result.urgency == @urgency and result.to == @to and result.needed_by == @needed_by

  Form {
    from: @wording().from,
    text: @wording().text,
    urgency: @urgency,
    to: @to,
    needed_by: @needed_by,
  }
}

// Whether the two would look the same to someone who is editing them.
pub fn Message.reads_like(self, other: Message) -> Bool {
  claim result
    == (@phase == other.phase
      and @wordings.last() == other.wordings.last()
      and @urgency == other.urgency
      and @needed_by == other.needed_by
      and @to == other.to)

  (@phase, @urgency, @needed_by) == (other.phase, other.urgency, other.needed_by)
    and @to == other.to
    and @wording() == other.wording()
}

// Whether the station's card is the same in both, and hasn't moved on.
pub fn Message.stands_like(self, other: Message, station: StationId) -> Bool {
  @due_to(station) == other.due_to(station)
    and @last_read_to(station) == other.last_read_to(station)
    and @given_up.get(station) == other.given_up.get(station)
}

pub fn Message.last_read_to(self, station: StationId) -> Reading? {
  claim (result is none) == @readings.all(reading => reading.station != station)
  claim every i, reading in @readings {
    if reading.station == station and is_last_to_its_station(self, i) { result == reading }
  }

  @readings.last_where(reading => reading.station == station)
}

// What a station ought to have been told last, or none if the message doesn't concern it.
pub fn Message.due_to(self, station: StationId) -> Content? {
  if @phase == :released and @to.has(station) { return :wording(@current()) }
  if @readings.any(reading => reading.station == station) { return :cancellation }
  none
}

// What is waiting to be read to a station.
pub fn Message.queued_for(self, station: StationId) -> Content? {
  if @given_up.has(station) { return none }
  due = try @due_to(station)
  last = @last_read_to(station) else return due
  if last.content != due or last.answer == :needs_repeat or last.got_no_answer() {
    due
  } else {
    none
  }
}

pub fn Message.release(edit self, now: Moment) {
  claim succeeds == (old @phase == :draft)
  claim if succeeds { was_released(old self, self, now) }

  if @phase != :draft { fail Refusal.not_a_draft }
  @phase = :released
  @filed_at = now
}

// A discarded draft keeps its number, and can be brought back.
pub fn Message.set_discarded(edit self, is_discarded: Bool) {
  claim succeeds == (old @phase is :draft | :discarded)
  claim if succeeds {
    was_moved_to(old self, self, if is_discarded { :discarded } else { :draft })
  }

  if @phase is :released | :canceled { fail Refusal.not_a_draft }
  @phase = if is_discarded { :discarded } else { :draft }
}

// Edits a draft or corrects a released message. A change of urgency, deadline or stations alone
// makes no new wording, so no station has to copy the same words twice.
pub fn Message.revise(edit self, form: Form) {
  claim succeeds == (old @phase is :draft | :released)
  claim if succeeds { was_revised(old self, self, form) }

  match @phase {
    :draft => @wordings = [form.wording()]
    :released => if form.wording() != @wording() {
      if @needed_by is some(deadline) { @replaced_deadlines[@current()] = deadline }
      @replaced_urgencies[@current()] = @urgency
      @wordings.push(form.wording())
      @given_up.clear()
    }
    else => fail Refusal.not_released
  }

  @given_up.retain((station, _) => form.to.has(station))
  @urgency = form.urgency
  @to = form.to
  @needed_by = form.needed_by
}

pub fn Message.cancel(edit self) {
  claim succeeds == (old @phase == :released)
  claim if succeeds { was_moved_to(old self, self, :canceled) }

  if @phase != :released { fail Refusal.not_released }
  @phase = :canceled
  @given_up.clear()
}

// Records that a reading has begun. The caller names what it is about to read, so that a screen
// that is out of date can't send a wording that has been replaced.
pub fn Message.send(edit self, station: StationId, content: Content, now: Moment) {
  claim succeeds == (old @queued_for(station) == content)
  claim if succeeds { was_sent(old self, self, station, content, now) }
  claim if succeeds and content is :wording(index) {
    index == @wordings.size - 1 and @phase == :released and @to.has(station)
  }

  if @queued_for(station) != content { fail Refusal.not_queued }
  @readings.push(Reading {
    station,
    content,
    urgency: @urgency,
    at: now,
    answer: :awaited,
    needed_by: @needed_by,
  })
}

// A desk that an earlier version saved may not know the urgency, and then the message's stands in.
fn Message.terms_when_replaced(self, index: Size) -> Terms {
  Terms {
    urgency: @replaced_urgencies.get(index) else @urgency,
    needed_by: @replaced_deadlines.get(index),
  }
}

// Records that a station whose copy is queued was read an earlier wording, from paper. The reading
// has lapsed from the start, since no answer to those words is of any use. It may have come before
// the correction or after it, so it has the earlier deadline and the higher urgency.
pub fn Message.record_replaced(edit self, station: StationId, index: Size, now: Moment) {
  claim succeeds == may_record_replaced(old self, station, index)
  claim if succeeds { was_read_replaced(old self, self, station, index, now) }

  if @queued_for(station) != :wording(@current()) { fail Refusal.not_queued }
  if index >= @current() { fail Refusal.not_replaced }
  then = @terms_when_replaced(index)
  @readings.push(Reading {
    station,
    content: :wording(index),
    urgency: higher(@urgency, then.urgency),
    at: now,
    answer: :awaited,
    has_lapsed: true,
    needed_by: earliest(@needed_by, then.needed_by),
  })
}

// Queues the station's copy again if it has been sent and not answered, and returns what's queued.
pub fn Message.requeue(edit self, station: StationId) -> Content? {
  claim was_requeued(old self, self, station)

  if @queued_for(station) is not none or @given_up.has(station) { return none }
  last = try @readings.find_last_where(it => it.station == station)
  if @readings[last].answer != :awaited { return none }
  @readings[last].has_lapsed = true
  @readings[last].content
}

// Records a station's answer to what it was last read. An answer to one wording is never counted
// for another. Once a lapsed reading's card is replaced, an answer to it can only be taken back.
pub fn Message.answer(edit self, station: StationId, content: Content, answer: Answer) {
  claim succeeds == takes_answer(old self, station, content, answer)
  claim if succeeds { was_answered(old self, self, station, answer) }

  if @given_up.has(station) { fail Refusal.given_up }
  last = @readings.find_last_where(it => it.station == station) else fail Refusal.not_last_read
  if @readings[last].content != content { fail Refusal.not_last_read }
  if @readings[last].has_lapsed and @due_to(station) != content and answer != :awaited {
    fail Refusal.too_late
  }

  @readings[last].answer = answer
}

// A follow-up can't be given up, since its station would be left with the wrong words.
pub fn Message.may_give_up(self, station: StationId, now: Moment) -> Bool {
  is_owed = @phase == :released
    and @to.has(station)
    and not @given_up.has(station)
    and @last_read_to(station)?.answer != :acknowledged

  is_owed
    and @needed_by is some(deadline)
    and deadline <= now
    and @readings.all(it => it.station != station or it.content == :wording(@current()))
}

// The desk stops waiting for the answer to a card in Sent, so the card can only come back to
// Queued.
pub fn Message.give_up(edit self, station: StationId, now: Moment) {
  claim succeeds == old @may_give_up(station, now)
  claim if succeeds { was_given_up(old self, self, station, now) }

  if not @may_give_up(station, now) { fail Refusal.must_be_kept }
  _ = @requeue(station)
  @given_up[station] = now
}

pub fn Message.queue_again(edit self, station: StationId) {
  claim succeeds == old @given_up.has(station)
  claim if succeeds { was_queued_again(old self, self, station) }

  if not @given_up.has(station) { fail Refusal.not_given_up }
  @given_up.swap_remove(station)
}
