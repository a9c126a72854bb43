// Where a message stands at each station. The brief's three rules are claimed here, in terms of
// the record of what was read on the air.
import ./deadline { earliest, is_no_later }
import ./message {
  Answer, Content, Form, Message, Reading, StationId, is_last_to_its_station, may_record_replaced,
  takes_answer, was_given_up, was_queued_again, was_read_replaced, was_requeued, was_revised,
  was_sent,
}
import ./urgency { Urgency }

pub table Stage | label: Str {
  drafted       | "Drafted"
  queued        | "Queued"
  sent          | "Sent"
  acknowledged  | "Acknowledged"
  given_up      | "Given up"
}

// A correction and a cancellation are the two kinds of follow-up.
pub type Purpose = original | correction | cancellation

// One station's copy of one message.
pub data Card {
  number: Int,
  station: StationId,
  content: Content,
  purpose: Purpose,
  stage: Stage,
  urgency: Urgency,
  filed_at: Moment,
  // It's queued again because its reading got no answer.
  got_no_answer: Bool = false,
  needed_by: Moment? = none,
}

// Whether the card is in Queued or Sent.
pub fn Card.is_owed(self) -> Bool { @stage is :queued | :sent }

// Whether the station has been read this card, and may yet acknowledge it.
pub fn Card.awaits_answer(self) -> Bool { @stage == :sent or @got_no_answer }

spec fn is_current(message: Message, station: StationId, content: Content) -> Bool {
  message.phase == :released
    and message.to.has(station)
    and content == :wording(message.wordings.size - 1)
}

// Whether the station may have heard words that are now wrong, or that are no longer meant for it.
pub spec fn may_be_misled(message: Message, station: StationId) -> Bool {
  any reading in message.readings {
    reading.station == station and not is_current(message, station, reading.content)
  }
}

// Whether the last thing that was read to the station is `content`, and got this answer.
spec fn ends_with(message: Message, station: StationId, content: Content, answer: Answer) -> Bool {
  any i, reading in message.readings {
    reading.station == station
      and reading.content == content
      and reading.answer == answer
      and is_last_to_its_station(message, i)
  }
}

// Whether the desk has stopped waiting for an answer to the last thing that the station was read.
spec fn has_lapsed(message: Message, station: StationId) -> Bool {
  any i, reading in message.readings {
    reading.station == station and reading.has_lapsed and is_last_to_its_station(message, i)
  }
}

// Returns the station's card for the message that has this number, if it has one.
pub fn card_for(message: Message, number: Int, station: StationId) -> Card? {
  claim if result is some(card) { card.number == number and card.station == station }

  // A replaced message is never queued again, and nor is a canceled one.
  claim if result is some(card) and card.stage != :drafted and card.content != :cancellation {
    is_current(message, station, card.content)
  }

  // Exactly the stations that may have been misled get a follow-up, whatever they answered.
  claim may_be_misled(message, station) == (result is some(card) and card.purpose != :original)
  claim if result is some(card) {
    (card.purpose == :cancellation) == (card.content == :cancellation)
  }

  // Giving up never leaves a station with the wrong words.
  claim if may_be_misled(message, station) {
    result?.stage is some(:queued | :sent | :acknowledged)
  }

  // Each intended station has a card for the current wording, and is never told to disregard it.
  claim if message.phase == :released and message.to.has(station) {
    result is some(card) and card.stage != :drafted and is_current(message, station, card.content)
  }

  // A draft shows its own words, in its own stations' lanes alone.
  claim if message.phase == :draft {
    result?.content
      == if message.to.has(station) {
        some(Content.wording(message.wordings.size - 1))
      } else {
        none
      }
  }

  // A card is queued until it has been read, and again once that reading lapses with no answer. It
  // is acknowledged only by an answer to itself. One that's given up waits for nothing.
  claim if result is some(card) {
    is_given_up = message.given_up.has(station)
    is_unanswered = ends_with(message, station, card.content, :awaited) and not is_given_up
    (card.stage == :drafted) == (message.phase == :draft)
      and (card.stage == :given_up) == is_given_up
      and (card.stage == :sent) == (is_unanswered and not has_lapsed(message, station))
      and card.got_no_answer == (is_unanswered and has_lapsed(message, station))
      and (card.stage == :acknowledged) == ends_with(message, station, card.content, :acknowledged)
  }

  // A card has its message's age, and its urgency unless it's a follow-up that needs more.
  claim if result is some(card) {
    card.filed_at == message.filed_at
      and card.urgency.rank <= message.urgency.rank
      and (card.purpose != :original or card.urgency == message.urgency)
  }

  // A follow-up is at least as urgent as what it is chasing.
  claim if result is some(card) {
    every reading in message.readings {
      if reading.station == station and reading.content != card.content {
        card.urgency.rank <= reading.urgency.rank
      }
    }
  }

  // It's no more urgent than it has to be, so it can't push in ahead of a real emergency.
  claim if result is some(card) and card.urgency != message.urgency {
    any reading in message.readings {
      reading.station == station
        and reading.content != card.content
        and reading.urgency == card.urgency
    }
  }

  claim if result is some(card) {
    card.needed_by == deadline_of(message, station, card.content)
  }

  is_drafted = message.phase == :draft and message.to.has(station)
  content = if is_drafted {
    Content.wording(message.current())
  } else {
    try message.due_to(station)
  }

  stage = if is_drafted { Stage.drafted } else { stage_of(message, station) }
  last = message.last_read_to(station)
  chased = message.readings.filter(it => it.station == station and it.content != content)

  Card {
    number,
    station,
    content,
    purpose: purpose_of(content, chased),
    stage,
    urgency: urgency_of(message, chased),
    filed_at: message.filed_at,
    got_no_answer: stage == :queued
      and last is some(reading)
      and reading.content == content
      and reading.got_no_answer(),
    needed_by: deadline_of(message, station, content),
  }
}

fn purpose_of(content: Content, chased: [Reading]) -> Purpose {
  if content == :cancellation { return :cancellation }
  if chased.is_empty() { :original } else { :correction }
}

fn stage_of(message: Message, station: StationId) -> Stage {
  if message.given_up.has(station) { return :given_up }
  if message.queued_for(station) is not none { return :queued }
  if message.last_read_to(station)?.answer == :acknowledged { :acknowledged } else { :sent }
}

// "False alarm" may be filed as routine, but it has to travel as fast as the alarm did.
fn urgency_of(message: Message, chased: [Reading]) -> Urgency {
  worst = chased.min_by(reading => reading.urgency.rank) else return message.urgency
  if worst.urgency.rank < message.urgency.rank { worst.urgency } else { message.urgency }
}

// Whether the station may still be going by this reading, when it ought to have `content`.
spec fn may_go_by(message: Message, station: StationId, content: Content, index: Int) -> Bool {
  message.readings[index].station == station
    and message.readings[index].content != content
    and every later in index + 1..message.readings.size {
      message.readings[later].station != station or message.readings[later].answer != :acknowledged
    }
}

// A station that's been told 1400 needs its correction before 1400, however late the truck now is.
fn deadline_of(message: Message, station: StationId, content: Content) -> Moment? {
  claim is_no_later(result, message.needed_by)
  claim every i, reading in message.readings {
    if may_go_by(message, station, content, i) { is_no_later(result, reading.needed_by) }
  }

  // It's no earlier than it has to be, so no card is marked for words that have been put right.
  claim result == message.needed_by or any i, reading in message.readings {
    may_go_by(message, station, content, i) and result == reading.needed_by
  }

  var deadline = message.needed_by
  for reading in reverse message.readings {
    if reading.station != station { continue }
    if reading.content != content { deadline = earliest(deadline, reading.needed_by) }
    if reading.answer == :acknowledged { break }
  }

  deadline
}

pub fn is_delivered(message: Message) -> Bool {
  // It is delivered just when all its intended stations have acknowledged the current wording.
  claim result
    == (message.phase == :released and every station in message.to {
      ends_with(message, station, :wording(message.wordings.size - 1), :acknowledged)
    })

  message.phase == :released
    and message.to.all(station => stage_of(message, station) == :acknowledged)
}

// A correction leaves every intended station with the new wording queued, even one that had been
// given up, and undoes delivery.
pub proof fn a_correction_chases(before: Message, after: Message, form: Form, station: StationId) {
  require after.phase == :released and was_revised(before, after, form)
  require after.wordings.size > before.wordings.size

  spec was_read = before.readings.any(reading => reading.station == station)

  claim not is_delivered(after)
  claim if after.to.has(station) {
    card_for(after, 1, station) is some(card)
      and card.stage == :queued
      and card.purpose == if was_read { Purpose.correction } else { Purpose.original }
  }
}

// A new deadline alone makes no wording, delivers nothing, and changes no card but for its
// deadline.
pub proof fn a_deadline_changes_nothing_else(
  before: Message,
  after: Message,
  form: Form,
  station: StationId,
) {
  require before.phase == :released and was_revised(before, after, form)
  require before.wordings.last() == form.wording()
  require form.urgency == before.urgency and form.to == before.to

  claim after.wordings == before.wordings
  claim is_delivered(after) == is_delivered(before)
  claim card_for(after, 1, station).map(card => Card { ..card, needed_by: none })
    == card_for(before, 1, station).map(card => Card { ..card, needed_by: none })
}

// A card that's queued again keeps its words, its urgency and its age, and no other card changes.
pub proof fn only_a_sent_card_is_requeued(
  before: Message,
  after: Message,
  called: StationId,
  station: StationId,
) {
  require was_requeued(before, after, called)

  claim card_for(after, 1, station) == match card_for(before, 1, station) {
    some(card) if station == called and card.stage == :sent =>
      some(Card { ..card, stage: :queued, got_no_answer: true })
    other => other
  }
}

// Giving up a card changes only its stage, and no other card. It never delivers a message.
pub proof fn only_one_card_is_given_up(
  before: Message,
  after: Message,
  chosen: StationId,
  station: StationId,
  now: Moment,
) {
  require was_given_up(before, after, chosen, now)

  claim after.wordings == before.wordings and not is_delivered(after)
  claim card_for(after, 1, station) == match card_for(before, 1, station) {
    some(card) if station == chosen => some(Card { ..card, stage: :given_up, got_no_answer: false })
    other => other
  }
}

// It comes back to Queued with its words, its urgency and its age, and no other card changes.
pub proof fn only_one_card_is_queued_again(
  before: Message,
  after: Message,
  chosen: StationId,
  station: StationId,
) {
  require before.given_up.has(chosen) and was_queued_again(before, after, chosen)

  spec got_no_answer = ends_with(before, chosen, :wording(before.wordings.size - 1), :awaited)

  claim after.wordings == before.wordings
  claim card_for(after, 1, station) == match card_for(before, 1, station) {
    some(card) if station == chosen => some(Card { ..card, stage: :queued, got_no_answer })
    other => other
  }
}

// A press from a screen that's out of date reaches only the card that it showed, where it showed
// it.
pub proof fn a_card_that_moved_is_noticed(message: Message, seen: Message, station: StationId) {
  require message.phase == :released and seen.phase == :released

  claim if message.stands_like(seen, station) {
    card_for(message, 1, station)?.content == card_for(seen, 1, station)?.content
      and card_for(message, 1, station)?.stage == card_for(seen, 1, station)?.stage
  }
}

// A station that was read replaced words from paper is chased, and has nothing to acknowledge.
pub proof fn replaced_words_are_chased(
  before: Message,
  after: Message,
  station: StationId,
  index: Size,
  now: Moment,
) {
  require may_record_replaced(before, station, index)
  require was_read_replaced(before, after, station, index, now)

  claim not is_delivered(after)
  claim card_for(after, 1, station) is some(card)
    and card.stage == :queued
    and card.purpose == :correction
    and not card.awaits_answer()
  claim every content: Content {
    not takes_answer(after, station, content, :acknowledged)
      and not takes_answer(after, station, content, :needs_repeat)
  }
}

// A correction is as urgent if the old words are marked sent after it as if they were just before.
pub proof fn marking_late_is_as_urgent(
  first: Message,
  sent: Message,
  sent_then_corrected: Message,
  corrected: Message,
  corrected_then_sent: Message,
  form: Form,
  station: StationId,
  now: Moment,
) {
  require first.phase == :released and first.wordings.last() != form.wording()
  require was_sent(first, sent, station, :wording(first.current()), now)
  require was_revised(sent, sent_then_corrected, form)
  require was_revised(first, corrected, form)
  require was_read_replaced(corrected, corrected_then_sent, station, first.current(), now)

  claim card_for(corrected_then_sent, 1, station) is some(late)
    and card_for(sent_then_corrected, 1, station) is some(early)
    and late.urgency == early.urgency
}

// What may be sent is just what the board shows as queued.
pub proof fn only_a_queued_card_is_sent(message: Message, number: Int, station: StationId) {
  claim message.queued_for(station)
    == if card_for(message, number, station) is some(card) and card.stage == :queued {
      some(card.content)
    } else {
      none
    }
}
