import json
import ./cards { is_delivered }
import ./helpers { correct, form, noon, queue, set_deadline, three_stations }
import ./plan { plan_for }

fn queue_at(desk: Desk, id: StationId) -> List<(Int, Int, Bool)> {
  plan_for(desk, lane_for(desk, id), noon).queue
    .map(turn => (turn.item.card.number, turn.item.seconds, turn.is_planned))
}

test "a lane's queue is timed at its own station's pace" {
  var desk = three_stations()
  desk.change_station(1, copy desk.stations[1], Station { ..desk.stations[1], pace: 30 })
  queue(edit desk, "word ".repeat(30), [0, 1])
  queue(edit desk, "word ".repeat(20), [0, 1], urgency: :priority)

  // Each script has 8 words besides its text, and 10 seconds are allowed for the answer.
  expect queue_at(desk, 0) == [(2, 38, true), (1, 48, true)]
  expect queue_at(desk, 1) == [(2, 66, true), (1, 86, false)]
  expect queue_at(desk, 2).is_empty()
}

test "a station that has stood down gets its lane back for a correction" {
  var desk = three_stations()
  queue(edit desk, "Ten tents", [1])
  desk.send(1, 1, :wording(0), noon)
  desk.change_station(1, copy desk.stations[1], Station {
    ..desk.stations[1],
    has_stood_down: true,
  })

  expect lanes_of(desk).map(lane => lane.id) == [0, 1, 2]
  desk.answer(1, 1, :wording(0), :acknowledged, noon)
  expect lanes_of(desk).map(lane => lane.id) == [0, 2]
  correct(edit desk, 1, "Two tents")
  expect lanes_of(desk).map(lane => lane.id) == [0, 1, 2]
}

test "a station that has stood down has no lane while its last card is given up" {
  var desk = three_stations()
  queue(edit desk, "Ten tents", [1])
  set_deadline(edit desk, 1, noon)
  seen = copy desk.stations[1]
  desk.change_station(1, seen, Station { ..seen, has_stood_down: true })

  desk.give_up(1, 1, copy desk.messages[0], noon)
  expect lanes_of(desk).map(lane => lane.id) == [0, 2] and queue_at(desk, 1).is_empty()
  desk.queue_again(1, 1, copy desk.messages[0], noon)
  expect lanes_of(desk).map(lane => lane.id) == [0, 1, 2]
}

test "an emergency that comes during a contact takes the time that is left" {
  var desk = three_stations()
  for _ in 0..2 { queue(edit desk, "word ".repeat(32), [0]) }
  desk.open_contact(0, noon)
  desk.send(1, 0, :wording(0), noon)
  expect queue_at(desk, 0) == [(2, 50, true)]
  queue(edit desk, "word ".repeat(3), [0], urgency: :emergency)
  expect queue_at(desk, 0) == [(3, 21, true), (2, 50, false)]
}

test "a cancellation that's queued anew while it's on the air is timed only once" {
  var desk = three_stations()
  queue(edit desk, "Ten tents", [0, 1])
  desk.send(1, 0, :wording(0), noon)
  desk.revise(1, copy desk.messages[0], form("Ten tents", [1]), noon)
  desk.open_contact(0, noon)
  desk.send(1, 0, :cancellation, noon)
  expect plan_for(desk, lane_for(desk, 0), noon).remainder == 22

  // The station is put back, read the message from paper, and dropped again.
  desk.revise(1, copy desk.messages[0], form("Ten tents", [0, 1]), noon)
  desk.send(1, 0, :wording(0), noon)
  desk.revise(1, copy desk.messages[0], form("Ten tents", [1]), noon)
  reading = desk.contact?.reading else panic("the reading has ended")
  expect desk.is_on_air(1, 0) and lane_for(desk, 0).card_on_air(reading)?.stage == :queued
  expect plan_for(desk, lane_for(desk, 0), noon).remainder == 0
  expect queue_at(desk, 0) == [(1, 22, true)]
}

// The model below works on three messages, which come after these, so their numbers are 9 to 11.
const earlier_drafts = 8

type Slot = Size where it < 3
type Reply = acknowledges | is_silent | asks_again | is_cut_off | hears_nothing

type Step =
  | correct(message: Slot)
  | reroute(message: Slot, station: Slot)
  | reschedule(message: Slot, hour: Slot)
  | cancel(message: Slot)
  | give_up(message: Slot, station: Slot)
  | queue_again(message: Slot, station: Slot)
  | contact(station: Slot, reply: Reply)

// What the sender wants the stations to know, and which of them it has given up on.
data Truth {
  text: Text,
  to: List<StationId>,
  is_canceled: Bool = false,
  given_up: List<StationId> = [],
}

// What a station has written down for one message, and whether it has said so.
data Note { text: Text, is_confirmed: Bool = false }

// The far end of the radio. It knows only the words that it hears, and nothing of cards.
data Pad { notes: Map<Int, Note> = Map() }

// Returns the number of the message that the station took this to be about.
fn Pad.hear(edit self, said: script.Script) -> Int {
  number = first_number(said.heading)
  if said.body.starts_with("Disregard") {
    expect first_number(said.body) == number
    _ = @notes.swap_remove(number)
    return number
  }

  // Words that differ from those on the pad have to come as a correction.
  if @notes.get(number) is some(note) and note.text != said.body {
    expect said.heading.starts_with("Correction")
  }

  @notes[number] = Note { text: said.body }
  number
}

fn first_number(text: Str) -> Int {
  words = text.replace(",", "").replace(".", "")
  words.words().list().filter_map(word => word.to_int()).first() else panic("it names no message")
}

// Reads out the first card of the plan, if there is one, in a contact of its own.
fn call(edit desk: Desk, edit pad: Pad, id: StationId, reply: Reply) {
  desk.open_contact(id, noon)
  if plan_for(desk, lane_for(desk, id), noon).planned().first() is some(item) {
    card = item.card
    desk.send(card.number, id, card.content, noon)
    said = script.script_for(card, desk.messages[card.number - 1])
    number = if reply == :hears_nothing { card.number } else { pad.hear(said) }
    match reply {
      :acknowledges => {
        desk.answer(number, id, card.content, :acknowledged, noon)
        if edit pad.notes.get(number) is some(note) { note.is_confirmed = true }
      }
      :asks_again => desk.answer(number, id, card.content, :needs_repeat, noon)
      :is_silent => desk.move_on()
      :is_cut_off => {}
      // The desk can't tell what the station has now, so an earlier answer no longer counts.
      :hears_nothing => if edit pad.notes.get(number) is some(note) { note.is_confirmed = false }
    }
  }

  desk.sign_off(noon)
}

fn tell_desk(edit desk: Desk, number: Int, truth: Truth) {
  seen = copy desk.messages[number - 1]
  desk.revise(number, seen, form(truth.text, truth.to), noon)
}

test "stations that only listen end up with the truth about every message" (steps: List<Step>) {
  var desk = three_stations()
  for _ in 0..earlier_drafts { _ = desk.draft(form("Not yet", [0]), noon) }
  var truths: List<Truth> = [
    Truth { text: "Tents", to: [0, 1] },
    Truth { text: "Cots", to: [1] },
    Truth { text: "Water", to: [0, 1, 2] },
  ]

  for truth in truths { queue(edit desk, truth.text, truth.to) }
  var pads = List.filled(3, Pad {})
  first = earlier_drafts + 1

  for i, step in steps {
    match step {
      :contact(id, reply) => call(edit desk, edit pads[id], id, reply)
      :correct(at) | :reroute(at, _) | :reschedule(at, _) | :cancel(at) | :give_up(at, _)
        if truths[at].is_canceled => {}
      :correct(at) => {
        truths[at].text = "Change {i}"
        truths[at].given_up = []
        tell_desk(edit desk, first + at, truths[at])
      }
      :reroute(at, id) => {
        edit to = truths[at].to
        if not to.has(id) { to.push(id) } else if to.size > 1 { to.retain(it => it != id) }
        if not to.has(id) { truths[at].given_up.retain(it => it != id) }
        tell_desk(edit desk, first + at, truths[at])
      }
      // No station hears of a deadline, even one that has passed.
      :reschedule(at, hour) => set_deadline(edit desk, first + at, noon + 1h * hour - 1h)
      :cancel(at) => {
        truths[at].is_canceled = true
        truths[at].given_up = []
        desk.cancel(first + at, noon)
      }
      :give_up(at, id) => {
        set_deadline(edit desk, first + at, noon)
        if desk.may_give_up(first + at, id, noon) {
          desk.give_up(first + at, id, copy desk.messages[first + at - 1], noon)
          truths[at].given_up.push(id)
        }
      }
      :queue_again(at, id) => if truths[at].given_up.has(id) {
        desk.queue_again(first + at, id, copy desk.messages[first + at - 1], noon)
        truths[at].given_up.retain(it => it != id)
      }
    }

    for at, truth in truths {
      confirmed = Note { text: truth.text, is_confirmed: true }
      all_have_it = truth.to.all(id => pads[id].notes.get(first + at) == confirmed)
      expect is_delivered(desk.messages[first + at - 1]) == (all_have_it and not truth.is_canceled)
      expect truth.given_up.all(
        id => lane_for(desk, id).line.all(it => it.card.number != first + at)
      )
    }
  }

  // The page is reloaded, and then each station has as many contacts as there are messages.
  desk = json.decode<Desk>(json.encode(desk))
  for id in 0..3 {
    for _ in truths { call(edit desk, edit pads[id], id, :acknowledges) }
    expect lane_for(desk, id).line.is_empty()
    for at, truth in truths {
      // A station that's been given up may have nothing, but it never has the wrong words.
      if truth.given_up.has(id) and not pads[id].notes.has(first + at) { continue }
      is_meant = truth.to.has(id) and not truth.is_canceled
      expect pads[id].notes.get(first + at)?.text == if is_meant { some(truth.text) } else { none }
    }
  }

  for at, truth in truths {
    expect is_delivered(desk.messages[first + at - 1])
      == (not truth.is_canceled and truth.given_up.is_empty())
  }
}
