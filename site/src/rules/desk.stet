// The desk: its stations and its messages. This is the one value that the page saves.
import json { Json }
import ./message { Answer, Content, Form, Message, StationId, continues }
import ./station { Station }

// Why the desk didn't do something. Either can happen when another tab has changed it.
pub type Stale = unknown | changed_elsewhere

// Nothing is ever removed from these lists, so a message's number is its place, counting from 1.
pub type Desk { pub readonly stations: List<Station>, pub readonly messages: List<Message> }
  // Every station that a message concerns is on the desk, so each follow-up has a lane to go in.
  claim every message in @messages { is_within(message, @stations.size) }
  // Whatever is done at the desk, it takes back nothing that has gone on the air.
  claim every method {
    old @stations.size <= @stations.size
      and old @messages.size <= @messages.size
      and every i, was in old @messages { continues(was, @messages[i]) }
  }

pub Desk is Json

spec fn is_within(message: Message, station_count: Int) -> Bool {
  message.to.all(station => station < station_count)
    and message.readings.all(reading => reading.station < station_count)
}

pub fn Desk.new() -> Desk { Desk { stations: [], messages: [] } }

pub fn Desk.message(self, number: Int) -> read Message? {
  if 1 <= number <= @messages.size { @messages[number - 1] } else { none }
}

fn Desk.place_of(self, number: Int) -> Size {
  if not (1 <= number <= @messages.size) { fail Stale.unknown }
  number - 1
}

fn Desk.check_stations(self, stations: [StationId]) {
  if stations.any(station => station >= @stations.size) { fail Stale.unknown }
}

pub fn Desk.add_station(edit self, station: Station) { @stations.push(station) }

pub fn Desk.change_station(edit self, id: StationId, station: Station) {
  @check_stations([id])
  @stations[id] = station
}

// Returns the new message's number.
pub fn Desk.draft(edit self, form: Form, now: Moment) -> Int {
  @check_stations(form.to)
  @messages.push(Message.draft(form, now))
  @messages.size
}

pub fn Desk.set_discarded(edit self, number: Int, is_discarded: Bool) {
  at = @place_of(number)
  @messages[at].set_discarded(is_discarded)
}

pub fn Desk.release(edit self, number: Int, now: Moment) {
  at = @place_of(number)
  @messages[at].release(now)
}

// `seen` is the message as the writer found it, so that one correction can't silently undo another.
pub fn Desk.revise(edit self, number: Int, seen: Message, form: Form) {
  at = @place_of(number)
  @check_stations(form.to)
  if not @messages[at].reads_like(seen) { fail Stale.changed_elsewhere }
  @messages[at].revise(form)
}

pub fn Desk.cancel(edit self, number: Int) {
  at = @place_of(number)
  @messages[at].cancel()
}

pub fn Desk.send(edit self, number: Int, station: StationId, content: Content, now: Moment) {
  at = @place_of(number)
  @check_stations([station])
  @messages[at].send(station, content, now)
}

pub fn Desk.answer(edit self, number: Int, station: StationId, content: Content, answer: Answer) {
  at = @place_of(number)
  @messages[at].answer(station, content, answer)
}
