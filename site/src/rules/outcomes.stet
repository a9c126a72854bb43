// What each operation leaves of a message. The claims of a message's methods and of the desk's are
// written with these. Each describes the whole message, and none calls the code that it judges.
part of message

pub spec fn is_new_draft(message: Message, form: Form, now: Moment) -> Bool {
  message.phase == :draft
    and message.urgency == form.urgency
    and message.to == form.to
    and message.wordings == [Wording { from: form.from, text: form.text }]
    and message.readings.is_empty()
    and message.filed_at == now
    and message.needed_by == form.needed_by
    and message.replaced_deadlines.is_empty()
    and message.replaced_urgencies.is_empty()
    and message.given_up.is_empty()
}

pub spec fn was_moved_to(before: Message, after: Message, phase: Phase) -> Bool {
  after.given_up.is_empty() and after == (Message { ..before, phase, given_up: after.given_up })
}

pub spec fn was_released(before: Message, after: Message, now: Moment) -> Bool {
  after == (Message { ..before, phase: :released, filed_at: now })
}

// A released message gets a new wording just when its words or its sender change.
pub spec fn was_revised(before: Message, after: Message, form: Form) -> Bool {
  wording = Wording { from: form.from, text: form.text }
  has_right_wordings = if before.phase == :draft {
    after.wordings == [wording]
  } else if before.wordings.last() == wording {
    after.wordings == before.wordings
  } else {
    after.wordings == before.wordings + [wording]
  }

  // The wording that's replaced keeps the deadline and the urgency that it had.
  keeps_what_it_had = every index: Size {
    is_replaced = index == before.wordings.size - 1 and after.wordings.size > before.wordings.size
    deadline = if is_replaced and before.needed_by is not none {
      before.needed_by
    } else {
      before.replaced_deadlines.get(index)
    }

    urgency = if is_replaced { some(before.urgency) } else { before.replaced_urgencies.get(index) }
    after.replaced_deadlines.get(index) == deadline
      and after.replaced_urgencies.get(index) == urgency
  }

  // A card stays given up until it's replaced, or its station is dropped.
  has_right_given_up = every station: StationId {
    is_same_card = before.wordings.last() == wording and form.to.has(station)
    after.given_up.get(station) == if is_same_card { before.given_up.get(station) } else { none }
  }

  has_right_wordings
    and keeps_what_it_had
    and has_right_given_up
    and after == (Message {
      ..before,
      wordings: after.wordings,
      urgency: form.urgency,
      to: form.to,
      needed_by: form.needed_by,
      replaced_deadlines: after.replaced_deadlines,
      replaced_urgencies: after.replaced_urgencies,
      given_up: after.given_up,
    })
}

pub spec fn was_sent(
  before: Message,
  after: Message,
  station: StationId,
  content: Content,
  now: Moment,
) -> Bool {
  reading = Reading {
    station,
    content,
    urgency: before.urgency,
    at: now,
    answer: :awaited,
    needed_by: before.needed_by,
  }

  after.readings == before.readings + [reading]
    and after == (Message { ..before, readings: after.readings })
}

pub spec fn may_record_replaced(message: Message, station: StationId, index: Int) -> Bool {
  message.queued_for(station) is some(:wording(_)) and index < message.wordings.size - 1
}

pub spec fn was_read_replaced(
  before: Message,
  after: Message,
  station: StationId,
  index: Size,
  now: Moment,
) -> Bool {
  reading = Reading {
    station,
    content: :wording(index),
    urgency: higher(before.urgency, before.replaced_urgencies.get(index) else before.urgency),
    at: now,
    answer: :awaited,
    has_lapsed: true,
    needed_by: earliest(before.needed_by, before.replaced_deadlines.get(index)),
  }

  after.readings == before.readings + [reading]
    and after == (Message { ..before, readings: after.readings })
}

// Whether this is what a station that has been read the message ought to have been told last.
pub spec fn is_due(message: Message, station: StationId, content: Content) -> Bool {
  if message.phase == :released and message.to.has(station) {
    content == :wording(message.wordings.size - 1)
  } else {
    content == :cancellation
  }
}

// The last reading to that station lapses if its card is waiting for an answer, and no other does.
spec fn stops_waiting(before: Message, after: Message, station: StationId) -> Bool {
  after.readings.size == before.readings.size and every i, was in before.readings {
    lapses = was.station == station
      and is_last_to_its_station(before, i)
      and was.answer == :awaited
      and is_due(before, station, was.content)
    after.readings[i] == if lapses { Reading { ..was, has_lapsed: true } } else { was }
  }
}

pub spec fn was_requeued(before: Message, after: Message, station: StationId) -> Bool {
  after == (Message { ..before, readings: after.readings })
    and stops_waiting(before, after, station)
}

pub spec fn was_given_up(before: Message, after: Message, station: StationId, now: Moment) -> Bool {
  after == (Message { ..before, readings: after.readings, given_up: after.given_up })
    and stops_waiting(before, after, station)
    and every id: StationId {
      after.given_up.get(id) == if id == station { some(now) } else { before.given_up.get(id) }
    }
}

pub spec fn was_queued_again(before: Message, after: Message, station: StationId) -> Bool {
  after == (Message { ..before, given_up: after.given_up }) and every id: StationId {
    after.given_up.get(id) == if id == station { none } else { before.given_up.get(id) }
  }
}

pub spec fn takes_answer(
  message: Message,
  station: StationId,
  content: Content,
  answer: Answer,
) -> Bool {
  message.last_read_to(station) is some(last)
    and last.content == content
    and not message.given_up.has(station)
    and (not last.has_lapsed or is_due(message, station, content) or answer == :awaited)
}

// The answer goes on the last reading to that station, and on no other.
pub spec fn was_answered(
  before: Message,
  after: Message,
  station: StationId,
  answer: Answer,
) -> Bool {
  after == (Message { ..before, readings: after.readings })
    and after.readings.size == before.readings.size
    and every i, was in before.readings {
      is_answered = was.station == station and is_last_to_its_station(before, i)
      after.readings[i] == if is_answered { Reading { ..was, answer } } else { was }
    }
}
