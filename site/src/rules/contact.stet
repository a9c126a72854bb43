// A contact: going on air with a station, the reading under way, and signing off.
part of desk

// The operator is on the air with one station. The contact is `seconds` long, of which the cards
// that have been read were expected to take `spent`. That is 0 until a reading has begun.
pub data Contact {
  station: StationId,
  opened_at: Moment,
  seconds: Size,
  spent: Size = 0,
  reading: OnAir? = none,
}

// Only a damaged backup can get here, and a contact that has spent this much is full anyway.
const most_spent = 1 << 56

// The reading that has begun, until the operator records an answer, moves on or signs off.
pub data OnAir { number: Int, content: Content, since: Moment }

// A message can change while it's on the air, so "is this card being read?" has three meanings.
// Each of these is narrower than the one before.

// The reading is of this message to this station, even if its words have since been replaced. So an
// answer to the message ends it, and meanwhile the card isn't given up or listed as unanswered.
pub fn Desk.is_on_air(self, number: Int, station: StationId) -> Bool {
  @contact?.station == station and @contact?.reading?.number == number
}

// This card of the called station's still has the words that are being read. If none has, the
// console says "Stop reading".
pub fn OnAir.has_words_of(self, card: Card) -> Bool {
  card.number == @number and card.content == @content
}

// The card is also in Sent, so the rest of its reading counts against the contact. A cancellation
// can be queued anew while it's on the air, and then takes its time in the queue instead.
pub fn OnAir.takes_time_for(self, card: Card) -> Bool {
  @has_words_of(card) and card.stage == :sent
}

// The station's sent cards have been queued again, and no message has changed in any other way.
spec fn requeues_sent(before: Desk, after: Desk, station: StationId) -> Bool {
  after.messages.size == before.messages.size
    and every i, was in before.messages { was_requeued(was, after.messages[i], station) }
}

// Each card that the station hasn't acknowledged is in its queue, unless it's a draft or given up.
spec fn queues_all_that_is_owed(desk: Desk, station: StationId) -> Bool {
  every i, message in desk.messages {
    if card_for(message, i + 1, station) is some(card) {
      card.stage is :drafted | :queued | :acknowledged | :given_up
    }
  }
}

pub fn Desk.next_start(self, id: StationId, now: Moment) -> Moment {
  claim if is_on_the_calendar(now) {
    @stations[id].schedule.is_next(result.seconds(), now, @last_called_at.get(id))
  }

  @stations[id].schedule.next_start(now, @last_called_at.get(id))
}

// This is done only as a contact opens or ends, so that no card is read over and over in one.
fn Desk.requeue_sent(edit self, station: StationId, now: Moment) {
  claim requeues_sent(old self, self, station) and queues_all_that_is_owed(self, station)

  for i in 0..@messages.size {
    if @messages[i].requeue(station) is some(content) {
      @log.push(Entry { at: now, event: :repeat_queued, number: i + 1, station, content })
    }
  }
}

// A contact that's opened late has only what is left of its time. An extra call has all of it.
pub fn Desk.open_contact(edit self, station: StationId, now: Moment) {
  claim succeeds == (station < @stations.size and old @contact is none)
  claim if succeeds { requeues_sent(old self, self, station) }
  claim if succeeds {
    length = @stations[station].schedule.minutes * 60
    end = (old @next_start(station, now)).seconds() + length
    @contact is some(contact)
      and contact == (Contact { station, opened_at: now, seconds: contact.seconds })
      and contact.seconds == min(length, end - now.seconds())
      and (contact.seconds > 0 or not is_on_the_calendar(now))
  }

  @check_stations([station])
  if @contact is not none { fail Stale.changed_elsewhere }
  late = max(0, now.seconds() - @next_start(station, now).seconds())
  @contact = Contact {
    station,
    opened_at: now,
    seconds: @stations[station].schedule.seconds() - late,
  }

  @log.push(Entry { at: now, event: :on_air, station })
  @requeue_sent(station, now)
}

// The card uses up its time even if another is being read, which then stays on the air.
fn Contact.begin_reading(edit self, reading: OnAir, seconds: Int) {
  @spent += min(seconds, most_spent - @spent)
  if @reading is none { @reading = reading }
}

// Ends the reading. Its card stays sent, so the station still counts as having heard it.
pub fn Desk.move_on(edit self) {
  claim @contact == (old @contact).map(was => Contact { ..was, reading: none })

  if edit @contact is some(contact) { contact.reading = none }
}

pub fn Desk.sign_off(edit self, now: Moment) {
  claim @contact is none
  claim if old @contact is some(was) {
    requeues_sent(old self, self, was.station)
  } else {
    @messages == old @messages
  }

  // A contact that began after the operator went on air isn't skipped at any time before it ends.
  claim if old @contact is some(was) {
    schedule = @stations[was.station].schedule
    every start: Int {
      every later: Moment {
        is_open = schedule.begins_at(start)
          and was.opened_at.seconds() < start
          and later.seconds() < start + schedule.minutes * 60
        if is_open and is_on_the_calendar(later) {
          @next_start(was.station, later).seconds() <= start
        }
      }
    }
  }

  // One that had begun by then is given up.
  claim if old @contact is some(was) and is_on_the_calendar(now) {
    @next_start(was.station, now).seconds() > min(was.opened_at, now).seconds()
  }

  claim if old @contact is some(was) { @last_called_at.get(was.station) == min(was.opened_at, now) }
  claim every other: StationId {
    other == old @contact?.station or @last_called_at.get(other) == old @last_called_at.get(other)
  }

  contact = @contact.take() else return
  @last_called_at[contact.station] = min(contact.opened_at, now)  // The clock can be set back.
  @log.push(Entry { at: now, event: :off_air, station: contact.station })
  @requeue_sent(contact.station, now)
}
