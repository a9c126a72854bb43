import time
import ./helpers { noon, queue, set_deadline, three_stations }
import ./lanes { lane_for, lanes_of }
import ./urgency { Urgency }

// The minutes after noon by which each of station 0's cards is expected, by its number.
fn minutes(desk: Desk, now: Moment) -> List<(Int, Int?)> {
  outlooks_for(desk, lane_for(desk, 0), now)
    .map(it => (it.card.number, it.expected.map(at => (at.seconds() - noon.seconds()) / 60)))
}

// A script has 8 words besides its text, and 10 seconds are allowed for the answer.
fn queue_taking(edit desk: Desk, seconds: Int, urgency: Urgency = :routine) {
  queue(edit desk, "word ".repeat(seconds - 18), [0], urgency: urgency)
}

fn desk_with(
  interval: station.Interval,
  minutes: station.Minutes,
  minute: time.MinuteOrSecond = 0,
) -> Desk {
  var alder = helpers.station("Alder", minute: minute)
  alder.schedule = Schedule { at: alder.schedule.at, interval, minutes }
  var desk = Desk()
  desk.add_station(alder)
  desk
}

expect minutes(three_stations(), noon).is_empty()

test "a reading that ends on the minute is expected by it, and a short card fills a gap" {
  var desk = three_stations()
  for seconds in [60, 61, 100, 59, 20] { queue_taking(edit desk, seconds) }
  expect minutes(desk, noon) == [(1, 11), (2, 42), (3, 72), (4, 12), (5, 42)]
}

test "after an extra call comes the first contact that starts once it has ended" {
  var desk = three_stations()
  for _ in 0..2 { queue_taking(edit desk, 100) }
  (late, second) = each((0s, 12), (1s, 42))
  desk.open_contact(0, noon + 8m + late)
  expect minutes(desk, noon + 8m + late) == [(1, 10), (2, second)]
}

test "a contact that goes on past the start of the next takes its place" {
  var desk = three_stations()
  queue_taking(edit desk, 30)
  desk.open_contact(0, noon + 10m)
  desk.send(1, 0, :wording(0), noon + 10m)
  expect minutes(desk, noon + 15m) == [(1, 15)]
  desk.move_on()
  expect minutes(desk, noon + 40m) == [(1, 41)] and minutes(desk, noon + 40m + 1s) == [(1, 71)]
}

test "so does one that a long card will overrun" {
  var desk = desk_with(:quarter_hourly, 15)
  for seconds in [900, 901, 30] { queue_taking(edit desk, seconds) }
  expect minutes(desk, noon) == [(1, 15), (2, 31), (3, 46)]
}

test "a card is expected up to 24 hours ahead, and no further" {
  var desk = desk_with(:twice_daily, 1)
  for _ in 0..4 { queue_taking(edit desk, 60) }
  expect minutes(desk, noon + 1m - 1ms) == [(1, 2), (2, 721), (3, none), (4, none)]
  expect minutes(desk, noon + 1m) == [(1, 721), (2, 1441), (3, none), (4, none)]
}

test "a card is at risk unless it's expected by its deadline, and overdue from then on" {
  (now, minute, mark) = each<(Duration, Int, Mark?)>(
    (0s, 11, none),
    (0s, 10, :at_risk),
    (10m - 1ms, 10, :at_risk),
    (10m, 10, :overdue),
    (10m + 1s, 11, :at_risk),
    (72h, 11, :overdue),
  )

  var desk = three_stations()
  queue_taking(edit desk, 60)
  if each(true, false) { desk.send(1, 0, :wording(0), noon) }
  set_deadline(edit desk, 1, noon + 1m * minute)
  expect outlooks_of(desk, lanes_of(desk), noon + now).map(it => it.mark) == [mark]
}

// Reads what the console offers to station 0, until nothing is left, and returns when each ended.
// No expected time may move while it does.
fn work_through(edit desk: Desk, from: Moment) -> Map<Int, Moment> {
  var ended = Map<Int, Moment>(), now = from
  at_first = minutes(desk, from).filter(it => it.1 is not none)
  while not lane_for(desk, 0).line.is_empty() {
    if desk.contact is none {
      now = max(now, desk.next_start(0, now))
      desk.open_contact(0, now)
    }

    plan = plan_for(desk, lane_for(desk, 0), now)
    still = minutes(desk, now)
    expect at_first.all(it => ended.has(it.0) or still.has(it))
    if plan.being_read is some(card) {
      now += 1s * plan.remainder
      desk.answer(card.number, 0, card.content, :acknowledged, now)
      ended[card.number] = now
    } else if plan.planned().first() is some(item) {
      desk.send(item.card.number, 0, item.card.content, now)
    } else {
      // The contact ends with its time, and the next is one that can still open on time.
      now = max(now, now + 1s * (plan.seconds - plan.gone))
      desk.sign_off(now)
      now = Moment.from_seconds(desk.stations[0].schedule.start_from(now.seconds()))
    }
  }

  ended
}

type Seconds = Int where 19 <= it <= 150
type Length = Int where 1 <= it <= 15
data Traffic { seconds: Seconds, urgency: Urgency, is_sent: Bool, is_long: Bool }
type Backlog = List<Traffic> where it.size <= 16
type Opening = uncalled | called(ago: u8) | reading(ago: u8) | unanswered(ago: u8)

test "if contacts go as assumed, each card is read in the minute before its expected time" (
  traffic: Backlog,
  interval: station.Interval,
  length: Length,
  opening: Opening,
  offset: u16,
) {
  set_time_limit(120s)
  var desk = desk_with(interval, length, minute: 2)
  for i, it in traffic {
    queue_taking(
      edit desk,
      it.seconds * (if it.is_long and i % 4 == 0 { 7 } else { 1 }),
      urgency: it.urgency,
    )
    if it.is_sent { desk.send(i + 1, 0, :wording(0), noon) }
  }

  now = noon + 1s * (Int(offset) % 1200)
  if opening is :called(ago) | :reading(ago) | :unanswered(ago) {
    desk.open_contact(0, now - 1s * Int(ago))
    if opening is not :called(_) and not traffic.is_empty() {
      desk.send(traffic.size, 0, :wording(0), now - 1s * (Int(ago) / 3))
      if opening is :unanswered(_) { desk.move_on() }
    }
  }

  outlooks = outlooks_for(desk, lane_for(desk, 0), now)
  ended = work_through(edit desk, now)
  expect outlooks.size == traffic.size
  for outlook in outlooks {
    minute = ended[outlook.card.number].round_up(1m)
    expect outlook.expected == if minute - now > 24h { none } else { some(minute) }
  }
}
