import ./helpers { form, noon, queue, station }
import ./lanes { lanes_of }

// Alder listens from 12:05 to 12:15, and both Birch and Cedar from 12:05 to 12:07.
fn overlapping() -> Desk {
  var desk = Desk()
  var alder = station("Alder", minute: 5)
  alder.schedule.minutes = 10
  desk.add_station(alder)
  for call_sign in ["Birch", "Cedar"] { desk.add_station(station(call_sign, minute: 5)) }
  desk
}

fn offered(desk: Desk, now: Moment) -> Text {
  lane_to_call(desk, lanes_of(desk), now)?.station.call_sign else "nobody"
}

expect offered(Desk(), noon) == "nobody"

test "stations that start together go by their cards, then by who ends first, then by the board" {
  now = noon + each(0m, 5m, 7m - 1ms)
  var desk = overlapping()
  expect offered(desk, now) == "Birch"

  // Neither a draft nor an acknowledged card counts, but a sent one does.
  _ = desk.draft(form("The dam has failed", [0], urgency: :emergency), noon)
  queue(edit desk, "Ten tents", [2])
  desk.send(2, 2, :wording(0), noon)
  expect offered(desk, now) == "Cedar"
  desk.answer(2, 2, :wording(0), :acknowledged, noon)
  expect offered(desk, now) == "Birch"

  queue(edit desk, "Ten cots", [0])
  expect offered(desk, now) == "Alder"
}

test "a follow-up counts at its own urgency" {
  var desk = overlapping()
  queue(edit desk, "Ten tents", [1], urgency: :priority)
  queue(edit desk, "The dam has failed", [0], urgency: :emergency)
  desk.send(2, 0, :wording(0), noon)
  desk.revise(2, copy desk.messages[1], form("The dam is holding", [0]), noon)
  expect offered(desk, noon + 6m) == "Alder"
}

test "a station that's listening comes before an emergency whose contact is over" {
  var desk = overlapping()
  queue(edit desk, "The dam has failed", [2], urgency: :emergency)
  expect [7m, 15m - 1ms, 15m].map(since => offered(desk, noon + since))
    == ["Alder", "Alder", "Cedar"]
}
