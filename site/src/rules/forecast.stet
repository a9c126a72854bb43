// When each card should have been read, if every contact opens on time and every card takes its
// estimate and is acknowledged. Each station is worked out alone. Times here are whole seconds.
import ./airtime { Item }
import ./cards { Card }
import ./desk { Desk }
import ./lanes { Lane }
import ./plan { Plan, plan_for }
import ./station { Schedule, is_on_the_calendar }

const seconds_ahead = 24 * 60 * 60

pub table Mark | label: Str {
  at_risk      | "At risk"
  overdue      | "Overdue"
}

// A card in Queued or Sent. It has no `expected` time if that would be over 24 hours away.
pub data Outlook { card: Card, expected: Moment?, mark: Mark? }

// A reading that should end at `end`, in the contact that opens at `start`.
data Booking { start: Int, end: Int }

spec fn is_after(booking: Booking?, start: Int) -> Bool {
  if booking is some(it) { it.start > start }
}

// Books the cards, in their order, into the contacts that open from `free_at` to `until`. Giving
// each card the first contact with room comes to the same as filling one contact after another,
// and is quick enough to do every second.
fn book(items: [Item], schedule: Schedule, free_at: Int, until: Int) -> List<Booking?> {
  claim result.size == items.size

  // Each card is in a scheduled contact, which it overruns only if it's the first there.
  claim every i, booking in result {
    if booking is some(it) {
      schedule.begins_at(it.start)
        and free_at <= it.start <= it.end - items[i].seconds
        and (it.end <= it.start + schedule.minutes * 60 or it.end == it.start + items[i].seconds)
    }
  }

  // No two cards are counted on for the same seconds.
  claim every later in 0..result.size {
    every earlier in 0..later {
      if result[earlier] is some(a) and result[later] is some(b) {
        a.end <= b.end - items[later].seconds or b.end <= a.start
      }
    }
  }

  // No card waits for a later contact while an earlier one has room for it after those ahead.
  claim every later in 0..result.size {
    every earlier in 0..later {
      if result[earlier] is some(a) and is_after(result[later], a.start) {
        any ahead in 0..later {
          result[ahead] is some(b)
            and b.start == a.start
            and b.end + items[later].seconds > b.start + schedule.minutes * 60
        }
      }
    }
  }

  length = schedule.seconds()
  var bookings = List<Booking?>(), next = schedule.start_from(free_at)
  var contacts = List<Booking>()  // This has the last reading in each contact so far.
  for done, item in items {
    invariant bookings.size == done and schedule.begins_at(next) and next >= free_at
    invariant every last in contacts {
      schedule.begins_at(last.start)
        and free_at <= last.start <= last.end <= next
        and last.start + length <= next
    }

    invariant every later in 0..contacts.size {
      every earlier in 0..later {
        max(contacts[earlier].end, contacts[earlier].start + length) <= contacts[later].start
      }
    }

    invariant every i, booking in bookings {
      if booking is some(it) {
        it.start <= it.end - items[i].seconds
          and (it.end <= it.start + length or it.end == it.start + items[i].seconds)
          and any last in contacts { last.start == it.start and it.end <= last.end }
      }
    }

    invariant every last in contacts { bookings.has(last) }

    if contacts.find_where(last => last.end + item.seconds <= last.start + length) is some(at) {
      contacts[at].end += item.seconds
      bookings.push(contacts[at])
    } else if next <= until {
      first = Booking { start: next, end: next + item.seconds }
      contacts.push(first)
      bookings.push(first)
      next = schedule.start_from(max(next + length, first.end))
    } else {
      bookings.push(none)
    }
  }

  bookings
}

// Returns when each card's reading should end, by its number. Those in the plan come first.
fn reading_ends(lane: Lane, plan: Plan, until: Int) -> Map<Int, Int> {
  var ends = Map<Int, Int>(), at = plan.from.seconds() + plan.remainder
  if plan.being_read is some(card) { ends[card.number] = at }
  for item in plan.planned() {
    at += item.seconds
    ends[item.card.number] = at
  }

  later = lane.line.filter(item => not ends.has(item.card.number))
  free_at = max(at, plan.from.seconds() + plan.seconds - plan.gone)
  for i, booking in book(later, lane.station.schedule, free_at, until) {
    if booking is some(booked) { ends[later[i].card.number] = booked.end }
  }

  ends
}

fn expected_by(end: Int, now: Moment) -> Moment? {
  // It's the first whole minute by which the reading has ended, unless that is over 24 hours away.
  claim if result is some(at) {
    at.ms() % 60_000 == 0
      and 0 <= at.seconds() - end < 60
      and at.seconds() <= now.seconds() + 86_400
  }

  claim if is_on_the_calendar(now) and end >= now.seconds() {
    (result is none) == (end > (now.seconds() + 86_400).floor_div(60) * 60)
  }

  minute = end.ceil_div(60) * 60
  if minute > now.seconds() + seconds_ahead { none } else { Moment.checked_from_seconds(minute) }
}

spec fn is_marked_rightly(outlook: Outlook, now: Moment) -> Bool {
  deadline = outlook.card.needed_by else return outlook.mark is none
  is_in_time = outlook.expected is some(at) and at <= deadline

  (outlook.mark == :overdue) == (deadline <= now)
    and (outlook.mark == :at_risk) == (now < deadline and not is_in_time)
}

fn mark_for(card: Card, expected: Moment?, now: Moment) -> Mark? {
  deadline = try card.needed_by
  if now >= deadline { return :overdue }
  if expected is some(at) and at <= deadline { none } else { :at_risk }
}

fn outlooks_for(desk: Desk, lane: Lane, now: Moment) -> List<Outlook> {
  claim result.size == lane.line.size
  claim every i, outlook in result { outlook.card == lane.line[i].card }
  claim every outlook in result { is_marked_rightly(outlook, now) }

  ends = reading_ends(lane, plan_for(desk, lane, now), now.seconds() + seconds_ahead)
  lane.line.map(item => {
    expected = if ends.get(item.card.number) is some(end) { expected_by(end, now) } else { none }
    Outlook { card: item.card, expected, mark: mark_for(item.card, expected, now) }
  })
}

pub fn outlooks_of(desk: Desk, lanes: [Lane], now: Moment) -> List<Outlook> {
  // Each card in Queued or Sent is here once, so none can be late without being counted.
  claim result.map(outlook => outlook.card)
    == lanes.flat_map(lane => lane.line.map(item => item.card))
  claim every outlook in result { is_marked_rightly(outlook, now) }

  lanes.flat_map(lane => outlooks_for(desk, lane, now))
}
