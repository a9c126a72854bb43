// The desk: its stations and its messages. This is the one value that the page saves.
// What can be done to its messages is in traffic.stet, and its contacts are in contact.stet.
import json { Json }
import ./cards { Card, card_for, is_delivered }
import ./log { Entry }
import ./message {
  Answer, Content, Form, Message, Reading, Refusal, StationId, continues, gives_nothing_up,
  is_new_draft, keeps_answers, may_record_replaced, takes_answer, was_answered, was_given_up,
  was_moved_to, was_queued_again, was_read_replaced, was_released, was_requeued, was_revised,
  was_sent,
}
import ./script
import ./station { Station, is_on_the_calendar }

part traffic, contact

// Why the desk didn't do something. Either can happen when another tab has changed it.
pub type Stale = unknown | changed_elsewhere

// Nothing is ever removed from these lists, so a message's number is its place, counting from 1.
pub type Desk {
  pub readonly stations: List<Station>,
  pub readonly messages: List<Message>,
  pub readonly contact: Contact? = none,
  pub readonly log: List<Entry> = [],
  // When the operator went on air for the last call to each station that has been signed off from.
  last_called_at: Map<StationId, Moment> = Map(),
}
  // Every station that a message concerns is on the desk, so each follow-up has a lane to go in.
  claim every message in @messages { is_within(message, @stations.size) }
  claim if @contact is some(contact) { contact.station < @stations.size }
  // Whatever is done at the desk, it takes back nothing that has gone on the air.
  claim every method { takes_nothing_back(old self, self) }
  // Nothing is acknowledged until the operator records that it was, and delivery rests on that.
  claim every method except [answer] { records_no_answer(old self, self) }
  // Neither the clock nor a contact gives up a card, or brings one back.
  claim every method except [give_up] { gives_up_no_card(old self, self) }
  claim every method except [give_up, queue_again, revise, cancel] {
    every i, was in old @messages { @messages[i].given_up == was.given_up }
  }
  // Each operation that's listed in these three says exactly what it changes.
  claim every method except [
    draft,
    set_discarded,
    release,
    revise,
    cancel,
    send,
    record_replaced,
    answer,
    give_up,
    queue_again,
    requeue_sent,
    open_contact,
    sign_off,
  ] { @messages == old @messages }
  claim every method except [add_station, change_station] { @stations == old @stations }
  claim every method except [open_contact, send, answer, move_on, sign_off] {
    @contact == old @contact
  }
  // No contact is skipped unless the operator has signed off from it.
  claim every method except [sign_off] { @last_called_at == old @last_called_at }
  // The card that is being read stays on the air until the operator ends its reading.
  claim every method except [answer, move_on, sign_off] {
    if old @contact?.reading is some(reading) { @contact?.reading == reading }
  }
  // However a contact opens or ends, no card of that station's is left waiting for an answer.
  claim every method {
    if @contact?.station != old @contact?.station {
      (if @contact is some(opened) { queues_all_that_is_owed(self, opened.station) })
        and (if old @contact is some(ended) { queues_all_that_is_owed(self, ended.station) })
    }
  }
  claim every method { (old @log).is_prefix_of(@log) }
  claim every method {
    if fails { identical(self, old self) }
  }

// Earlier versions kept the moment of the sign-off here. The name stays so that their desks and
// backups still open, and such a moment still ends the contact that it fell in.
pub Desk is Json { last_called_at as "signed_off_at" }

spec fn is_within(message: Message, station_count: Int) -> Bool {
  message.to.all(station => station < station_count)
    and message.readings.all(reading => reading.station < station_count)
}

pub spec fn takes_nothing_back(before: Desk, after: Desk) -> Bool {
  before.stations.size <= after.stations.size
    and before.messages.size <= after.messages.size
    and every i, was in before.messages { continues(was, after.messages[i]) }
}

pub spec fn records_no_answer(before: Desk, after: Desk) -> Bool {
  every i, message in after.messages {
    if i < before.messages.size {
      keeps_answers(before.messages[i], message)
    } else {
      message.readings.all(reading => reading.answer == :awaited)
    }
  }
}

spec fn gives_up_no_card(before: Desk, after: Desk) -> Bool {
  every i, message in after.messages {
    if i < before.messages.size {
      gives_nothing_up(before.messages[i], message)
    } else {
      message.given_up.is_empty()
    }
  }
}

pub fn Desk.new() -> Desk {
  claim result.stations.is_empty() and result.messages.is_empty() and result.contact is none

  Desk { stations: [], messages: [] }
}

pub fn Desk.message(self, number: Int) -> read Message? {
  claim result == @messages.get(number - 1)

  if 1 <= number <= @messages.size { @messages[number - 1] } else { none }
}

fn Desk.check_stations(self, stations: [StationId]) {
  if stations.any(station => station >= @stations.size) { fail Stale.unknown }
}

pub fn Desk.add_station(edit self, station: Station) {
  claim @stations == old @stations + [station]

  @stations.push(station)
}

// `seen` is the station as the operator found it, so that one change can't silently undo another.
pub fn Desk.change_station(edit self, id: StationId, seen: Station, station: Station) {
  claim succeeds == (old @stations.get(id) == seen)
  claim if succeeds { @stations == (old @stations).with_item_at(id, station) }

  @check_stations([id])
  if @stations[id] != seen { fail Stale.changed_elsewhere }
  @stations[id] = station
}
