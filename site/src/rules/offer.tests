import ./forecast { outlooks_of }
import ./helpers { form, noon, queue, set_deadline, station }
import ./lanes { lanes_of }

// Alder listens from 12:05 to 12:15, and both Birch and Cedar from 12:05 to 12:07.
fn overlapping() -> Desk {
  var desk = Desk()
  var alder = station("Alder", minute: 5)
  alder.schedule.minutes = 10
  desk.add_station(alder)
  for call_sign in ["Birch", "Cedar"] { desk.add_station(station(call_sign, minute: 5)) }
  desk
}

fn offered(desk: Desk, now: Moment) -> Text {
  lane_to_call(desk, lanes_of(desk), now)?.station.call_sign else "nobody"
}

expect offered(Desk(), noon) == "nobody"

test "stations that start together go by their cards, then by who ends first, then by the board" {
  now = noon + each(0m, 5m, 7m - 1ms)
  var desk = overlapping()
  expect offered(desk, now) == "Birch"

  // Neither a draft nor an acknowledged card counts, but a sent one does.
  _ = desk.draft(form("The dam has failed", [0], urgency: :emergency), noon)
  queue(edit desk, "Ten tents", [2])
  desk.send(2, 2, :wording(0), noon)
  expect offered(desk, now) == "Cedar"
  desk.answer(2, 2, :wording(0), :acknowledged, noon)
  expect offered(desk, now) == "Birch"

  queue(edit desk, "Ten cots", [0])
  expect offered(desk, now) == "Alder"
}

test "a follow-up counts at its own urgency" {
  var desk = overlapping()
  queue(edit desk, "Ten tents", [1], urgency: :priority)
  queue(edit desk, "The dam has failed", [0], urgency: :emergency)
  desk.send(2, 0, :wording(0), noon)
  desk.revise(2, copy desk.messages[1], form("The dam is holding", [0]), noon)
  expect offered(desk, noon + 6m) == "Alder"
}

test "a station that's listening comes before an emergency whose contact is over" {
  var desk = overlapping()
  queue(edit desk, "The dam has failed", [2], urgency: :emergency)
  expect [7m, 15m - 1ms, 15m].map(since => offered(desk, noon + since))
    == ["Alder", "Alder", "Cedar"]
}

fn named(desk: Desk, now: Moment) -> List<StationId> {
  also_listening(desk, outlooks_of(desk, lanes_of(desk), now), now)
}

test "on the air, another station is named while it listens for an emergency or a marked card" {
  var desk = overlapping()
  now = noon + 5m
  queue(edit desk, "The dam has failed", [0, 1], urgency: :emergency)
  queue(edit desk, "Ten tents", [2], urgency: :priority)
  _ = desk.draft(form("The bridge is down", [2], urgency: :emergency), noon)
  expect named(desk, now).is_empty()
  desk.open_contact(0, noon)
  expect [-1ms, 0s, 2m - 1ms, 2m].map(since => named(desk, now + since).size) == [0, 1, 1, 0]

  // Cedar's card is expected by 12:06.
  set_deadline(edit desk, 2, noon + 6m)
  expect named(desk, now) == [1]
  expect named(desk, now + 50s) == [1, 2] and named(desk, now + 1m) == [1, 2]
  desk.send(1, 1, :wording(0), now)
  expect named(desk, now) == [1]
  desk.answer(1, 1, :wording(0), :acknowledged, now)
  expect named(desk, now).is_empty()
}

test "a station that has been signed off from isn't listening any more" {
  var desk = overlapping()
  queue(edit desk, "The dam has failed", [1], urgency: :emergency)
  desk.open_contact(1, noon + 5m)
  desk.sign_off(noon + 5m)
  desk.open_contact(0, noon + 5m)
  expect named(desk, noon + 6m).is_empty()
}
