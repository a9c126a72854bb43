import ./helpers { correct, noon, queue, three_stations }

fn queue_at(desk: Desk, id: StationId) -> List<(Int, Int, Bool)> {
  lane_for(desk, id).queue.map(turn => (turn.item.card.number, turn.item.seconds, turn.is_planned))
}

test "a lane's queue is timed at its own station's pace" {
  var desk = three_stations()
  desk.change_station(1, Station { ..desk.stations[1], pace: 30 })
  queue(edit desk, "word ".repeat(30), [0, 1])
  queue(edit desk, "word ".repeat(20), [0, 1], urgency: :priority)

  // Each script has 8 words besides its text, and 10 seconds are allowed for the answer.
  expect queue_at(desk, 0) == [(2, 38, true), (1, 48, true)]
  expect queue_at(desk, 1) == [(2, 66, true), (1, 86, false)]
  expect queue_at(desk, 2).is_empty()
}

test "a station that has stood down gets its lane back for a correction" {
  var desk = three_stations()
  queue(edit desk, "Ten tents", [1])
  desk.send(1, 1, :wording(0), noon)
  desk.change_station(1, Station { ..desk.stations[1], has_stood_down: true })
  expect lanes_of(desk).map(lane => lane.id) == [0, 1, 2]
  desk.answer(1, 1, :wording(0), :acknowledged, noon)
  expect lanes_of(desk).map(lane => lane.id) == [0, 2]
  correct(edit desk, 1, "Two tents")
  expect lanes_of(desk).map(lane => lane.id) == [0, 1, 2]
}

test "an emergency that comes during a contact takes the time that is left" {
  var desk = three_stations()
  for _ in 0..2 { queue(edit desk, "word ".repeat(32), [0]) }
  desk.open_contact(0, noon)
  desk.send(1, 0, :wording(0), noon)
  expect queue_at(desk, 0) == [(2, 50, true)]
  queue(edit desk, "word ".repeat(3), [0], urgency: :emergency)
  expect queue_at(desk, 0) == [(3, 21, true), (2, 50, false)]
}
