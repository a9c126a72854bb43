// The desk: its stations and its messages. This is the one value that the page saves.
import json { Json }
import ./cards { Card, card_for, is_delivered }
import ./log { Entry }
import ./message {
  Answer, Content, Form, Message, Reading, Refusal, StationId, continues, gives_nothing_up,
  is_new_draft, keeps_answers, may_record_replaced, takes_answer, was_answered, was_given_up,
  was_moved_to, was_queued_again, was_read_replaced, was_released, was_requeued, was_revised,
  was_sent,
}
import ./script
import ./station { Station, is_on_the_calendar }

// Why the desk didn't do something. Either can happen when another tab has changed it.
pub type Stale = unknown | changed_elsewhere

// The operator is on the air with one station. The contact is `seconds` long, of which the cards
// that have been read were expected to take `spent`. That is 0 until a reading has begun.
pub data Contact {
  station: StationId,
  opened_at: Moment,
  seconds: Size,
  spent: Size = 0,
  reading: OnAir? = none,
}

// Only a damaged backup can get here, and a contact that has spent this much is full anyway.
const most_spent = 1 << 56

// The reading that has begun, until the operator records an answer, moves on or signs off.
pub data OnAir { number: Int, content: Content, since: Moment }

// A message can change while it's on the air, so "is this card being read?" has three meanings.
// Each of these is narrower than the one before.

// The reading is of this message to this station, even if its words have since been replaced. So an
// answer to the message ends it, and meanwhile the card isn't given up or listed as unanswered.
pub fn Desk.is_on_air(self, number: Int, station: StationId) -> Bool {
  @contact?.station == station and @contact?.reading?.number == number
}

// This card of the called station's still has the words that are being read. If none has, the
// console says "Stop reading".
pub fn OnAir.has_words_of(self, card: Card) -> Bool {
  card.number == @number and card.content == @content
}

// The card is also in Sent, so the rest of its reading counts against the contact. A cancellation
// can be queued anew while it's on the air, and then takes its time in the queue instead.
pub fn OnAir.takes_time_for(self, card: Card) -> Bool {
  @has_words_of(card) and card.stage == :sent
}

// Nothing is ever removed from these lists, so a message's number is its place, counting from 1.
pub type Desk {
  pub readonly stations: List<Station>,
  pub readonly messages: List<Message>,
  pub readonly contact: Contact? = none,
  pub readonly log: List<Entry> = [],
  // When the operator went on air for the last call to each station that has been signed off from.
  last_called_at: Map<StationId, Moment> = Map(),
}
  // Every station that a message concerns is on the desk, so each follow-up has a lane to go in.
  claim every message in @messages { is_within(message, @stations.size) }
  claim if @contact is some(contact) { contact.station < @stations.size }
  // Whatever is done at the desk, it takes back nothing that has gone on the air.
  claim every method { takes_nothing_back(old self, self) }
  // Nothing is acknowledged until the operator records that it was, and delivery rests on that.
  claim every method except [answer] { records_no_answer(old self, self) }
  // Neither the clock nor a contact gives up a card, or brings one back.
  claim every method except [give_up] { gives_up_no_card(old self, self) }
  claim every method except [give_up, queue_again, revise, cancel] {
    every i, was in old @messages { @messages[i].given_up == was.given_up }
  }
  // Each operation that's listed in these three says exactly what it changes.
  claim every method except [
    draft,
    set_discarded,
    release,
    revise,
    cancel,
    send,
    record_replaced,
    answer,
    give_up,
    queue_again,
    requeue_sent,
    open_contact,
    sign_off,
  ] { @messages == old @messages }
  claim every method except [add_station, change_station] { @stations == old @stations }
  claim every method except [open_contact, send, answer, move_on, sign_off] {
    @contact == old @contact
  }
  // No contact is skipped unless the operator has signed off from it.
  claim every method except [sign_off] { @last_called_at == old @last_called_at }
  // The card that is being read stays on the air until the operator ends its reading.
  claim every method except [answer, move_on, sign_off] {
    if old @contact?.reading is some(reading) { @contact?.reading == reading }
  }
  // However a contact opens or ends, no card of that station's is left waiting for an answer.
  claim every method {
    if @contact?.station != old @contact?.station {
      (if @contact is some(opened) { queues_all_that_is_owed(self, opened.station) })
        and (if old @contact is some(ended) { queues_all_that_is_owed(self, ended.station) })
    }
  }
  claim every method { (old @log).is_prefix_of(@log) }
  claim every method {
    if fails { identical(self, old self) }
  }

pub Desk is Json { last_called_at as "signed_off_at" }

spec fn is_within(message: Message, station_count: Int) -> Bool {
  message.to.all(station => station < station_count)
    and message.readings.all(reading => reading.station < station_count)
}

pub spec fn takes_nothing_back(before: Desk, after: Desk) -> Bool {
  before.stations.size <= after.stations.size
    and before.messages.size <= after.messages.size
    and every i, was in before.messages { continues(was, after.messages[i]) }
}

pub spec fn records_no_answer(before: Desk, after: Desk) -> Bool {
  every i, message in after.messages {
    if i < before.messages.size {
      keeps_answers(before.messages[i], message)
    } else {
      message.readings.all(reading => reading.answer == :awaited)
    }
  }
}

spec fn gives_up_no_card(before: Desk, after: Desk) -> Bool {
  every i, message in after.messages {
    if i < before.messages.size {
      gives_nothing_up(before.messages[i], message)
    } else {
      message.given_up.is_empty()
    }
  }
}

// No message has been added, lost or changed, apart from the one that has this number.
pub spec fn keeps_the_others(before: Desk, after: Desk, number: Int) -> Bool {
  after.messages.size == before.messages.size
    and every i, was in before.messages { i == number - 1 or after.messages[i] == was }
}

// The station's sent cards have been queued again, and no message has changed in any other way.
spec fn requeues_sent(before: Desk, after: Desk, station: StationId) -> Bool {
  after.messages.size == before.messages.size
    and every i, was in before.messages { was_requeued(was, after.messages[i], station) }
}

// Each card that the station hasn't acknowledged is in its queue, unless it's a draft or given up.
spec fn queues_all_that_is_owed(desk: Desk, station: StationId) -> Bool {
  every i, message in desk.messages {
    if card_for(message, i + 1, station) is some(card) {
      card.stage is :drafted | :queued | :acknowledged | :given_up
    }
  }
}

pub fn Desk.new() -> Desk {
  claim result.stations.is_empty() and result.messages.is_empty() and result.contact is none

  Desk { stations: [], messages: [] }
}

pub fn Desk.message(self, number: Int) -> read Message? {
  claim result == @messages.get(number - 1)

  if 1 <= number <= @messages.size { @messages[number - 1] } else { none }
}

fn Desk.place_of(self, number: Int) -> Size {
  if not (1 <= number <= @messages.size) { fail Stale.unknown }
  number - 1
}

fn Desk.check_stations(self, stations: [StationId]) {
  if stations.any(station => station >= @stations.size) { fail Stale.unknown }
}

pub fn Desk.add_station(edit self, station: Station) {
  claim @stations == old @stations + [station]

  @stations.push(station)
}

// `seen` is the station as the operator found it, so that one change can't silently undo another.
pub fn Desk.change_station(edit self, id: StationId, seen: Station, station: Station) {
  claim succeeds == (old @stations.get(id) == seen)
  claim if succeeds { @stations == (old @stations).with_item_at(id, station) }

  @check_stations([id])
  if @stations[id] != seen { fail Stale.changed_elsewhere }
  @stations[id] = station
}

// Returns the new message's number.
pub fn Desk.draft(edit self, form: Form, now: Moment) -> Int {
  claim succeeds == form.to.all(station => station < old @stations.size)
  claim if succeeds {
    result == @messages.size == old @messages.size + 1
      and @messages[..result - 1] == old @messages
      and is_new_draft(@messages[result - 1], form, now)
  }

  @check_stations(form.to)
  @messages.push(Message.draft(form, now))
  @messages.size
}

pub fn Desk.set_discarded(edit self, number: Int, is_discarded: Bool) {
  claim succeeds == (old @message(number)?.phase is some(:draft | :discarded))
  claim keeps_the_others(old self, self, number)
  claim if succeeds {
    was_moved_to(
      old @messages[number - 1],
      @messages[number - 1],
      if is_discarded { :discarded } else { :draft },
    )
  }

  at = @place_of(number)
  @messages[at].set_discarded(is_discarded)
}

pub fn Desk.release(edit self, number: Int, now: Moment) {
  claim succeeds == (old @message(number)?.phase == :draft)
  claim keeps_the_others(old self, self, number)
  claim if succeeds {
    was_released(old @messages[number - 1], @messages[number - 1], now)
  }

  at = @place_of(number)
  @messages[at].release(now)
  @log.push(Entry { at: now, event: :queued, number, content: :wording(@messages[at].current()) })
}

// `seen` is the message as the writer found it, so that one correction can't silently undo another.
pub fn Desk.revise(edit self, number: Int, seen: Message, form: Form, now: Moment) {
  claim succeeds
    == (old @message(number) is some(was)
      and was.phase is :draft | :released
      and was.reads_like(seen)
      and form.to.all(station => station < old @stations.size))
  claim keeps_the_others(old self, self, number)
  claim if succeeds {
    was_revised(old @messages[number - 1], @messages[number - 1], form)
  }

  at = @place_of(number)
  @check_stations(form.to)
  if not @messages[at].reads_like(seen) { fail Stale.changed_elsewhere }
  before = copy @messages[at]
  @messages[at].revise(form)
  if before.phase == :released {
    @log.append(log.entries_for_change(before, @messages[at], number, @stations.size, now))
  }
}

pub fn Desk.cancel(edit self, number: Int, now: Moment) {
  claim succeeds == (old @message(number)?.phase == :released)
  claim keeps_the_others(old self, self, number)
  claim if succeeds {
    was_moved_to(old @messages[number - 1], @messages[number - 1], :canceled)
  }

  at = @place_of(number)
  before = copy @messages[at]
  @messages[at].cancel()
  @log.append(log.entries_for_change(before, @messages[at], number, @stations.size, now))
}

pub fn Desk.send(edit self, number: Int, station: StationId, content: Content, now: Moment) {
  claim succeeds == (old @message(number)?.queued_for(station) == content)
  claim keeps_the_others(old self, self, number)
  claim if succeeds {
    was_sent(old @messages[number - 1], @messages[number - 1], station, content, now)
  }

  // The card uses up its own time only in its own station's contact. It goes on the air there
  // unless another is being read.
  claim if succeeds and old @contact is some(was) and was.station == station {
    message = old @messages[number - 1]
    card_for(message, number, station) is some(card)
      and @contact is some(contact)
      and contact.spent
        == min(most_spent, was.spent + script.seconds_for(card, message, @stations[station].pace))
      and contact.reading == (was.reading else OnAir { number, content, since: now })
      and contact == (Contact { ..was, spent: contact.spent, reading: contact.reading })
  } else {
    @contact == old @contact
  }

  at = @place_of(number)
  @check_stations([station])
  card = card_for(@messages[at], number, station) else fail Refusal.not_queued
  seconds = script.seconds_for(card, @messages[at], @stations[station].pace)
  @messages[at].send(station, content, now)
  @log.push(Entry { at: now, event: :sent, number, station, content })

  if edit @contact is some(contact) and contact.station == station {
    contact.spent += min(seconds, most_spent - contact.spent)
    if contact.reading is none { contact.reading = OnAir { number, content, since: now } }
  }
}

// The card stays queued, so nothing goes on the air and none of a contact's time is used.
pub fn Desk.record_replaced(edit self, number: Int, station: StationId, index: Size, now: Moment) {
  claim succeeds
    == (old @message(number) is some(message) and may_record_replaced(message, station, index))
  claim keeps_the_others(old self, self, number)
  claim if succeeds {
    was_read_replaced(old @messages[number - 1], @messages[number - 1], station, index, now)
  }

  at = @place_of(number)
  card = card_for(@messages[at], number, station) else fail Refusal.not_queued
  @messages[at].record_replaced(station, index, now)
  @log.push(Entry { at: now, event: :sent, number, station, content: :wording(index) })
  if card.purpose == :original {
    @log.push(Entry { at: now, event: :follow_up_queued, number, station, content: card.content })
  }
}

// A screen passes the reading that it has `seen`, so that an answer can't land on a later reading
// of the same words, or overrule a later answer.
pub fn Desk.answer(
  edit self,
  number: Int,
  station: StationId,
  content: Content,
  answer: Answer,
  now: Moment,
  seen: Reading? = none,
) {
  claim succeeds
    == (old @message(number) is some(message)
      and takes_answer(message, station, content, answer)
      and (seen is none or seen == message.last_read_to(station)))
  claim keeps_the_others(old self, self, number)
  claim if succeeds {
    was_answered(old @messages[number - 1], @messages[number - 1], station, answer)
  }

  // An answer ends the reading that it's about, and no other.
  claim if succeeds
      and old @contact is some(was)
      and was.station == station
      and was.reading?.number == number {
    @contact == (Contact { ..was, reading: none })
  } else {
    @contact == old @contact
  }

  at = @place_of(number)
  if seen is not none and seen != @messages[at].last_read_to(station) {
    fail Stale.changed_elsewhere
  }

  was_delivered = is_delivered(@messages[at])
  @messages[at].answer(station, content, answer)
  @log.push(Entry { at: now, event: log.event_for(answer), number, station, content })
  if is_delivered(@messages[at]) and not was_delivered {
    @log.push(Entry { at: now, event: :delivered, number })
  }

  if @is_on_air(number, station) { @move_on() }
}

pub fn Desk.may_give_up(self, number: Int, station: StationId, now: Moment) -> Bool {
  // It's just the cards that are overdue, apart from follow-ups and the one that's on the air.
  claim result
    == (@message(number) is some(message)
      and card_for(message, number, station) is some(card)
      and card.stage is :queued | :sent
      and card.needed_by is some(deadline)
      and deadline <= now
      and card.purpose == :original
      and (@contact?.station != station or @contact?.reading?.number != number))

  not @is_on_air(number, station)
    and @message(number) is some(message)
    and message.may_give_up(station, now)
}

// `seen` is the message as the screen showed it, so that a card that has moved on is left alone.
pub fn Desk.give_up(edit self, number: Int, station: StationId, seen: Message, now: Moment) {
  claim succeeds
    == (old @may_give_up(number, station, now)
      and old @message(number)?.stands_like(seen, station) == true)
  claim keeps_the_others(old self, self, number)
  claim if succeeds {
    was_given_up(old @messages[number - 1], @messages[number - 1], station, now)
  }

  at = @place_of(number)
  if not @messages[at].stands_like(seen, station) { fail Stale.changed_elsewhere }
  if not @may_give_up(number, station, now) { fail Refusal.must_be_kept }
  @messages[at].give_up(station, now)
  content = @messages[at].due_to(station)
  @log.push(Entry { at: now, event: :given_up, number, station, content })
}

pub fn Desk.queue_again(edit self, number: Int, station: StationId, seen: Message, now: Moment) {
  claim succeeds
    == (old @message(number) is some(was)
      and was.given_up.has(station)
      and was.stands_like(seen, station))
  claim keeps_the_others(old self, self, number)
  claim if succeeds {
    was_queued_again(old @messages[number - 1], @messages[number - 1], station)
  }

  at = @place_of(number)
  if not @messages[at].stands_like(seen, station) { fail Stale.changed_elsewhere }
  @messages[at].queue_again(station)
  content = @messages[at].due_to(station)
  @log.push(Entry { at: now, event: :queued_again, number, station, content })
}

pub fn Desk.next_start(self, id: StationId, now: Moment) -> Moment {
  claim if is_on_the_calendar(now) {
    @stations[id].schedule.is_next(result.seconds(), now, @last_called_at.get(id))
  }

  @stations[id].schedule.next_start(now, @last_called_at.get(id))
}

// This is done only as a contact opens or ends, so that no card is read over and over in one.
fn Desk.requeue_sent(edit self, station: StationId, now: Moment) {
  claim requeues_sent(old self, self, station) and queues_all_that_is_owed(self, station)

  for i in 0..@messages.size {
    if @messages[i].requeue(station) is some(content) {
      @log.push(Entry { at: now, event: :repeat_queued, number: i + 1, station, content })
    }
  }
}

// A contact that's opened late has only what is left of its time. An extra call has all of it.
pub fn Desk.open_contact(edit self, station: StationId, now: Moment) {
  claim succeeds == (station < @stations.size and old @contact is none)
  claim if succeeds { requeues_sent(old self, self, station) }
  claim if succeeds {
    length = @stations[station].schedule.minutes * 60
    end = (old @next_start(station, now)).seconds() + length
    @contact is some(contact)
      and contact == (Contact { station, opened_at: now, seconds: contact.seconds })
      and contact.seconds == min(length, end - now.seconds())
      and (contact.seconds > 0 or not is_on_the_calendar(now))
  }

  @check_stations([station])
  if @contact is not none { fail Stale.changed_elsewhere }
  late = max(0, now.seconds() - @next_start(station, now).seconds())
  @contact = Contact {
    station,
    opened_at: now,
    seconds: @stations[station].schedule.seconds() - late,
  }

  @log.push(Entry { at: now, event: :on_air, station })
  @requeue_sent(station, now)
}

// Ends the reading. Its card stays sent, so the station still counts as having heard it.
pub fn Desk.move_on(edit self) {
  claim @contact == (old @contact).map(was => Contact { ..was, reading: none })

  if edit @contact is some(contact) { contact.reading = none }
}

pub fn Desk.sign_off(edit self, now: Moment) {
  claim @contact is none
  claim if old @contact is some(was) {
    requeues_sent(old self, self, was.station)
  } else {
    @messages == old @messages
  }

  // A contact that began after the operator went on air isn't skipped at any time before it ends.
  claim if old @contact is some(was) {
    schedule = @stations[was.station].schedule
    every start: Int {
      every later: Moment {
        is_open = schedule.begins_at(start)
          and was.opened_at.seconds() < start
          and later.seconds() < start + schedule.minutes * 60
        if is_open and is_on_the_calendar(later) {
          @next_start(was.station, later).seconds() <= start
        }
      }
    }
  }

  // One that had begun by then is given up.
  claim if old @contact is some(was) and is_on_the_calendar(now) {
    @next_start(was.station, now).seconds() > min(was.opened_at, now).seconds()
  }

  claim if old @contact is some(was) { @last_called_at.get(was.station) == min(was.opened_at, now) }
  claim every other: StationId {
    other == old @contact?.station or @last_called_at.get(other) == old @last_called_at.get(other)
  }

  contact = @contact.take() else return
  @last_called_at[contact.station] = min(contact.opened_at, now)  // The clock can be set back.
  @log.push(Entry { at: now, event: :off_air, station: contact.station })
  @requeue_sent(contact.station, now)
}
