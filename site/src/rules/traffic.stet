// What the desk does to one message, and logs: from drafting it to recording a station's answer.
part of desk

// No message has been added, lost or changed, apart from the one that has this number.
pub spec fn keeps_the_others(before: Desk, after: Desk, number: Int) -> Bool {
  after.messages.size == before.messages.size
    and every i, was in before.messages { i == number - 1 or after.messages[i] == was }
}

fn Desk.place_of(self, number: Int) -> Size {
  if not (1 <= number <= @messages.size) { fail Stale.unknown }
  number - 1
}

// Returns the new message's number.
pub fn Desk.draft(edit self, form: Form, now: Moment) -> Int {
  claim succeeds == form.to.all(station => station < old @stations.size)
  claim if succeeds {
    result == @messages.size == old @messages.size + 1
      and @messages[..result - 1] == old @messages
      and is_new_draft(@messages[result - 1], form, now)
  }

  @check_stations(form.to)
  @messages.push(Message.draft(form, now))
  @messages.size
}

pub fn Desk.set_discarded(edit self, number: Int, is_discarded: Bool) {
  claim succeeds == (old @message(number)?.phase is some(:draft | :discarded))
  claim keeps_the_others(old self, self, number)
  claim if succeeds {
    was_moved_to(
      old @messages[number - 1],
      @messages[number - 1],
      if is_discarded { :discarded } else { :draft },
    )
  }

  at = @place_of(number)
  @messages[at].set_discarded(is_discarded)
}

pub fn Desk.release(edit self, number: Int, now: Moment) {
  claim succeeds == (old @message(number)?.phase == :draft)
  claim keeps_the_others(old self, self, number)
  claim if succeeds {
    was_released(old @messages[number - 1], @messages[number - 1], now)
  }

  at = @place_of(number)
  @messages[at].release(now)
  @log.push(Entry { at: now, event: :queued, number, content: :wording(@messages[at].current()) })
}

// `seen` is the message as the writer found it, so that one correction can't silently undo another.
pub fn Desk.revise(edit self, number: Int, seen: Message, form: Form, now: Moment) {
  claim succeeds
    == (old @message(number) is some(was)
      and was.phase is :draft | :released
      and was.reads_like(seen)
      and form.to.all(station => station < old @stations.size))
  claim keeps_the_others(old self, self, number)
  claim if succeeds {
    was_revised(old @messages[number - 1], @messages[number - 1], form)
  }

  at = @place_of(number)
  @check_stations(form.to)
  if not @messages[at].reads_like(seen) { fail Stale.changed_elsewhere }
  before = copy @messages[at]
  @messages[at].revise(form)
  if before.phase == :released {
    @log.append(log.entries_for_change(before, @messages[at], number, @stations.size, now))
  }
}

pub fn Desk.cancel(edit self, number: Int, now: Moment) {
  claim succeeds == (old @message(number)?.phase == :released)
  claim keeps_the_others(old self, self, number)
  claim if succeeds {
    was_moved_to(old @messages[number - 1], @messages[number - 1], :canceled)
  }

  at = @place_of(number)
  before = copy @messages[at]
  @messages[at].cancel()
  @log.append(log.entries_for_change(before, @messages[at], number, @stations.size, now))
}

pub fn Desk.send(edit self, number: Int, station: StationId, content: Content, now: Moment) {
  claim succeeds == (old @message(number)?.queued_for(station) == content)
  claim keeps_the_others(old self, self, number)
  claim if succeeds {
    was_sent(old @messages[number - 1], @messages[number - 1], station, content, now)
  }

  // The card uses up its own time only in its own station's contact. It goes on the air there
  // unless another is being read.
  claim if succeeds and old @contact is some(was) and was.station == station {
    message = old @messages[number - 1]
    card_for(message, number, station) is some(card)
      and @contact is some(contact)
      and contact.spent
        == min(most_spent, was.spent + script.seconds_for(card, message, @stations[station].pace))
      and contact.reading == (was.reading else OnAir { number, content, since: now })
      and contact == (Contact { ..was, spent: contact.spent, reading: contact.reading })
  } else {
    @contact == old @contact
  }

  at = @place_of(number)
  @check_stations([station])
  card = card_for(@messages[at], number, station) else fail Refusal.not_queued
  seconds = script.seconds_for(card, @messages[at], @stations[station].pace)
  @messages[at].send(station, content, now)
  @log.push(Entry { at: now, event: :sent, number, station, content })

  if edit @contact is some(contact) and contact.station == station {
    contact.begin_reading(OnAir { number, content, since: now }, seconds)
  }
}

// The card stays queued, so nothing goes on the air and none of a contact's time is used.
pub fn Desk.record_replaced(edit self, number: Int, station: StationId, index: Size, now: Moment) {
  claim succeeds
    == (old @message(number) is some(message) and may_record_replaced(message, station, index))
  claim keeps_the_others(old self, self, number)
  claim if succeeds {
    was_read_replaced(old @messages[number - 1], @messages[number - 1], station, index, now)
  }

  at = @place_of(number)
  card = card_for(@messages[at], number, station) else fail Refusal.not_queued
  @messages[at].record_replaced(station, index, now)
  @log.push(Entry { at: now, event: :sent, number, station, content: :wording(index) })
  if card.purpose == :original {
    @log.push(Entry { at: now, event: :follow_up_queued, number, station, content: card.content })
  }
}

// A screen passes the reading that it has `seen`, so that an answer can't land on a later reading
// of the same words, or overrule a later answer.
pub fn Desk.answer(
  edit self,
  number: Int,
  station: StationId,
  content: Content,
  answer: Answer,
  now: Moment,
  seen: Reading? = none,
) {
  claim succeeds
    == (old @message(number) is some(message)
      and takes_answer(message, station, content, answer)
      and (seen is none or seen == message.last_read_to(station)))
  claim keeps_the_others(old self, self, number)
  claim if succeeds {
    was_answered(old @messages[number - 1], @messages[number - 1], station, answer)
  }

  // An answer ends the reading that it's about, and no other.
  claim if succeeds
      and old @contact is some(was)
      and was.station == station
      and was.reading?.number == number {
    @contact == (Contact { ..was, reading: none })
  } else {
    @contact == old @contact
  }

  at = @place_of(number)
  if seen is not none and seen != @messages[at].last_read_to(station) {
    fail Stale.changed_elsewhere
  }

  was_delivered = is_delivered(@messages[at])
  @messages[at].answer(station, content, answer)
  @log.push(Entry { at: now, event: log.event_for(answer), number, station, content })
  if is_delivered(@messages[at]) and not was_delivered {
    @log.push(Entry { at: now, event: :delivered, number })
  }

  if @is_on_air(number, station) { @move_on() }
}

pub fn Desk.may_give_up(self, number: Int, station: StationId, now: Moment) -> Bool {
  // It's just the cards that are overdue, apart from follow-ups and the one that's on the air.
  claim result
    == (@message(number) is some(message)
      and card_for(message, number, station) is some(card)
      and card.stage is :queued | :sent
      and card.needed_by is some(deadline)
      and deadline <= now
      and card.purpose == :original
      and (@contact?.station != station or @contact?.reading?.number != number))

  not @is_on_air(number, station)
    and @message(number) is some(message)
    and message.may_give_up(station, now)
}

// `seen` is the message as the screen showed it, so that a card that has moved on is left alone.
pub fn Desk.give_up(edit self, number: Int, station: StationId, seen: Message, now: Moment) {
  claim succeeds
    == (old @may_give_up(number, station, now)
      and old @message(number)?.stands_like(seen, station) == true)
  claim keeps_the_others(old self, self, number)
  claim if succeeds {
    was_given_up(old @messages[number - 1], @messages[number - 1], station, now)
  }

  at = @place_of(number)
  if not @messages[at].stands_like(seen, station) { fail Stale.changed_elsewhere }
  if not @may_give_up(number, station, now) { fail Refusal.must_be_kept }
  @messages[at].give_up(station, now)
  content = @messages[at].due_to(station)
  @log.push(Entry { at: now, event: :given_up, number, station, content })
}

pub fn Desk.queue_again(edit self, number: Int, station: StationId, seen: Message, now: Moment) {
  claim succeeds
    == (old @message(number) is some(was)
      and was.given_up.has(station)
      and was.stands_like(seen, station))
  claim keeps_the_others(old self, self, number)
  claim if succeeds {
    was_queued_again(old @messages[number - 1], @messages[number - 1], station)
  }

  at = @place_of(number)
  if not @messages[at].stands_like(seen, station) { fail Stale.changed_elsewhere }
  @messages[at].queue_again(station)
  content = @messages[at].due_to(station)
  @log.push(Entry { at: now, event: :queued_again, number, station, content })
}
