// What is to be read in a station's next contact, or in the one that's on the air, by the clock.
import ./airtime { Item, Turn }
import ./cards { Card }
import ./desk { Contact, Desk, OnAir }
import ./lanes { Lane }

// The contact is `seconds` long, of which some are `gone` if it's on the air. What's left of it
// begins at `from`, with the `remainder` of the card that is `being_read`.
pub data Plan {
  queue: List<Turn>,
  from: Moment,
  seconds: Int,
  gone: Int = 0,
  being_read: Card? = none,
  remainder: Int = 0,
}

spec fn is_being_read(card: Card, reading: OnAir?) -> Bool {
  card.stage == :sent and card.number == reading?.number and card.content == reading?.content
}

pub fn plan_for(desk: Desk, lane: Lane, now: Moment) -> Plan {
  require lane.id < desk.stations.size

  spec on_air = if desk.contact?.station == lane.id { desk.contact } else { none }
  spec has_begun = on_air is some(contact) and contact.spent > 0
  spec left = result.seconds - result.gone

  claim never panics except [airtime.fill]

  // A card in Sent holds its place, though not in the contact that's on the air.
  claim result.queue.map(turn => turn.item)
    == lane.line.filter(item => on_air is none or item.card.stage == :queued)

  claim airtime.takes_all_that_fit(result.queue, left, result.remainder, has_begun)
  claim airtime.is_not_overfilled(result.queue, left, result.remainder, has_begun)

  // Time on the air goes by the clock. Any other contact has what is left of its scheduled time.
  claim if on_air is some(contact) {
    result.from == now
      and result.seconds == contact.seconds
      and result.gone == max(0, now.seconds() - contact.opened_at.seconds())
  } else {
    start = desk.next_start(lane.id, now).seconds()
    result.from.seconds() == max(start, now.seconds())
      and result.from.seconds() + result.seconds == start + lane.station.schedule.minutes * 60
      and result.gone == 0
  }

  // A reading under way takes whatever remains of its estimate.
  claim if result.being_read is some(card) {
    on_air?.reading is some(reading) and is_being_read(card, reading) and any item in lane.line {
      item.card == card
        and result.remainder
          == max(0, item.seconds - max(0, now.seconds() - reading.since.seconds()))
    }
  } else {
    result.remainder == 0
      and every item in lane.line { not is_being_read(item.card, on_air?.reading) }
  }

  if desk.contact is some(contact) and contact.station == lane.id {
    return plan_on_air(lane, contact, now)
  }

  start = desk.next_start(lane.id, now)
  seconds = lane.station.schedule.seconds() - seconds_since(start, now)
  Plan { queue: airtime.fill(lane.line, seconds), from: max(start, now), seconds }
}

fn plan_on_air(lane: Lane, contact: Contact, now: Moment) -> Plan {
  gone = seconds_since(contact.opened_at, now)
  (being_read, remainder) = under_way(lane, contact, now) else (none, 0)
  queued = lane.line.filter(item => item.card.stage == :queued)
  queue = airtime.fill(
    queued,
    Int(contact.seconds) - gone,
    taken: remainder,
    has_begun: contact.spent > 0,
  )

  Plan { queue, from: now, seconds: contact.seconds, gone, being_read, remainder }
}

// A reading whose message has been corrected or canceled is stopped, so it takes no more time.
fn under_way(lane: Lane, contact: Contact, now: Moment) -> (Card?, Int)? {
  reading = try contact.reading
  item = try lane.line.first_where(it => reading.takes_time_for(it.card))
  (item.card, max(0, item.seconds - seconds_since(reading.since, now)))
}

// The moment may be ahead of the page's clock, which ticks only once a second and can be set back.
fn seconds_since(moment: Moment, now: Moment) -> Int { max(0, now.seconds() - moment.seconds()) }

pub fn Plan.planned(self) -> List<Item> {
  claim result == @queue.flat_map(turn => if turn.is_planned { [turn.item] } else { [] })

  @queue.filter(turn => turn.is_planned).map(turn => turn.item)
}

pub fn Plan.waiting(self) -> List<Item> {
  claim result == @queue.flat_map(turn => if turn.is_planned { [] } else { [turn.item] })

  @queue.filter(turn => not turn.is_planned).map(turn => turn.item)
}

// How much of the contact will have been used once the planned cards have been read.
pub fn Plan.filled(self) -> Int {
  claim result == @gone + @remainder + airtime.planned_seconds(@queue)

  @gone + @remainder + @queue.sum(turn => if turn.is_planned { turn.item.seconds } else { 0 })
}
