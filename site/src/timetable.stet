// The time now, when each station listens next, and when it should have each card.
import time
import ./rules/cards { Card }
import ./rules/forecast { Outlook, outlooks_of }
import ./rules/lanes { Lane }
import ./rules/offer { lane_to_call }
import ./rules/plan { Plan, plan_for }
import ./state

pub var now = Clock.now()
pub live today = time.date(@now)

task keep_time {
  // A sign-off from a call that opened later than `now` would be ignored until the next tick.
  restart on state.desk.contact

  loop {
    @now = Clock.now()
    await sleep(@now.round_down(1s) + 1s - @now)
  }
}

pub fn next_start(lane: Lane) -> Moment { state.desk.next_start(lane.id, @now) }

pub fn plan_of(lane: Lane) -> Plan { plan_for(state.desk, lane, @now) }

pub fn seconds_until(moment: Moment) -> Int { moment.seconds() - @now.seconds() }

pub live next_lane: Lane? = lane_to_call(state.desk, state.lanes, @now)

pub live outlooks = outlooks_of(state.desk, state.lanes, @now)

live outlooks_by_card = Map.of(@outlooks, it => ((it.card.number, it.card.station), it))

// It's none unless the card is in Queued or Sent.
pub fn outlook_for(card: Card) -> Outlook? { @outlooks_by_card.get((card.number, card.station)) }

// This is worked out once for all the cards, so that each needn't follow the clock by itself.
live cards_to_give_up = Set.of(
  @outlooks
    .map(it => (it.card.number, it.card.station))
    .filter(((number, station)) => state.desk.may_give_up(number, station, @now))
)

pub fn may_give_up(card: Card) -> Bool { @cards_to_give_up.has((card.number, card.station)) }
