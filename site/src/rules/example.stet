// The practice desk that a first visit opens on: a flooded valley, an hour into the net.
import time
import ./cards { card_for }
import ./desk { Desk }
import ./message { Answer, Form, StationId }
import ./station { Interval, Minutes, Pace, Schedule, Station }
import ./urgency { Urgency }

const kestrel: StationId = 0
const heron: StationId = 1
const otter: StationId = 2
const marten: StationId = 3

pub fn practice_desk(now: Moment) -> Desk {
  var desk = Desk()
  minute = now.round_down(1m)
  desk.add_station(station("Kestrel", "Upper Ford clinic", minute + 4m, :half_hourly, 2, 50))
  desk.add_station(station("Heron", "Millbrook school shelter", minute + 11m, :half_hourly, 3, 40))
  desk.add_station(station("Otter", "South ferry landing", minute + 18m, :hourly, 2, 45))
  desk.add_station(station("Marten", "Ridge Road depot", minute + 37m, :hourly, 3, 60))
  add_traffic(edit desk, now) catch _ { panic("the practice desk breaks its own rules") }

  desk
}

fn add_traffic(edit desk: Desk, now: Moment) {
  counts = queue(
    edit desk,
    now - 70m,
    :routine,
    "Logistics",
    [kestrel, heron, marten],
    "Send your head count and fuel on hand at each evening contact.",
  )
  read_to(edit desk, counts, kestrel, now - 56m, :acknowledged)
  read_to(edit desk, counts, heron, now - 49m, :acknowledged)

  road = queue(
    edit desk,
    now - 45m,
    :priority,
    "Roads",
    [heron, marten],
    "Quarry Lane is open to trucks. Use it for all runs to Millbrook.",
  )
  water = queue(
    edit desk,
    now - 34m,
    :priority,
    "Water team",
    [kestrel, heron, otter],
    "Water truck reaches Mill Bridge at 1400. Bring clean containers, 20 liters a household.",
  )
  read_to(edit desk, water, kestrel, now - 26m, :acknowledged)
  read_to(edit desk, road, marten, now - 23m, :acknowledged)
  read_to(edit desk, counts, marten, now - 22m, :acknowledged)
  read_to(edit desk, water, heron, now - 19m, :awaited)

  _ = queue(
    edit desk,
    now - 17m,
    :routine,
    "Pharmacy",
    [kestrel],
    "Count your insulin, antibiotics, rehydration salts and dressings. Report what you have, what you use in a day, and how long the cold box will last without ice.",
  )
  _ = queue(
    edit desk,
    now - 14m,
    :welfare,
    "Family tracing",
    [kestrel, heron],
    "Tell Amara Osei that her son Kofi is safe at Ridge Road.",
  )

  seen = copy desk.messages[road - 1]
  text = "Quarry Lane is closed to trucks. Use Ridge Road for all runs to Millbrook."
  desk.revise(road, seen, Form { ..seen.form(), text }, now - 8m)

  _ = queue(
    edit desk,
    now - 3m,
    :emergency,
    "Air desk",
    [kestrel],
    "Helicopter lands on the football field in 40 minutes for two stretcher patients. Clear the field.",
  )
  _ = desk.draft(
    Form {
      from: "Logistics",
      text: "Sixty tarpaulins and two generators cross on the morning ferry.",
      urgency: :routine,
      to: [otter, marten],
    },
    now - 1m,
  )
}

fn station(
  call_sign: Str,
  place: Str,
  next: Moment,
  interval: Interval,
  minutes: Minutes,
  pace: Pace,
) -> Station {
  schedule = Schedule { at: time.time_of_day(next), interval, minutes }
  Station { call_sign, place, schedule, pace }
}

fn queue(
  edit desk: Desk,
  at: Moment,
  urgency: Urgency,
  from: Str,
  to: List<StationId>,
  text: Str,
) -> Int {
  number = desk.draft(Form { from, text, urgency, to }, at)
  desk.release(number, at)
  number
}

fn read_to(edit desk: Desk, number: Int, station: StationId, at: Moment, answer: Answer) {
  card = card_for(desk.messages[number - 1], number, station) else panic("it has no such card")
  desk.send(number, station, card.content, at)
  if answer != :awaited { desk.answer(number, station, card.content, answer, at) }
}
