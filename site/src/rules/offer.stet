// Which station the console offers to call, and which it names while another is on the air.
import ./desk { Desk }
import ./forecast { Outlook }
import ./lanes { Lane }
import ./message { StationId }
import ./urgency { Urgency }

// A station that's listening has no wait, however long ago its contact began.
spec fn wait_for(desk: Desk, lane: Lane, now: Moment) -> Int {
  max(0, desk.next_start(lane.id, now).seconds() - now.seconds())
}

spec fn end_of(desk: Desk, lane: Lane, now: Moment) -> Int {
  desk.next_start(lane.id, now).seconds() + lane.station.schedule.minutes * 60
}

// Whether the lane has a card in Queued or Sent that is at least this urgent.
spec fn has_traffic_at(lane: Lane, urgency: Urgency) -> Bool {
  any card in lane.cards {
    card.stage is :queued | :sent and card.urgency.rank <= urgency.rank
  }
}

spec fn is_as_urgent(lane: Lane, other: Lane) -> Bool {
  every urgency: Urgency {
    not has_traffic_at(other, urgency) or has_traffic_at(lane, urgency)
  }
}

// `lanes` are those of the board, whose order is that of their ids.
pub fn lane_to_call(desk: Desk, lanes: [Lane], now: Moment) -> read Lane? {
  claim (result is none) == lanes.is_empty()
  claim if result is some(offered) { lanes.has(offered) }

  // No other station can be reached sooner.
  claim if result is some(offered) {
    every other in lanes { wait_for(desk, offered, now) <= wait_for(desk, other, now) }
  }

  // No station that can be reached as soon has a more urgent card.
  claim if result is some(offered) {
    every other in lanes {
      if wait_for(desk, other, now) == wait_for(desk, offered, now) { is_as_urgent(offered, other) }
    }
  }

  // Ties go to the contact that ends first, and then to the order of the board.
  claim if result is some(offered) {
    every other in lanes {
      if wait_for(desk, other, now) == wait_for(desk, offered, now)
          and is_as_urgent(other, offered) {
        (end, other_end) = (end_of(desk, offered, now), end_of(desk, other, now))
        end < other_end or (end == other_end and offered.id <= other.id)
      }
    }
  }

  lanes.min_by(lane => {
    start = desk.next_start(lane.id, now).seconds()
    end = start + lane.station.schedule.seconds()
    (max(start, now.seconds()), top_rank(lane), end, lane.id)
  })
}

// A lane with no card in Queued or Sent ranks after every urgency.
fn top_rank(lane: Lane) -> Int {
  claim every urgency: Urgency { has_traffic_at(lane, urgency) == (result <= urgency.rank) }
  claim 0 <= result <= Urgency.routine.rank + 1

  owed = lane.cards.filter(card => card.is_owed())
  owed.min_by(card => card.urgency.rank)?.urgency.rank else (Urgency.routine.rank + 1)
}

// The other stations that are listening during a contact, and have a card that shouldn't wait.
pub fn also_listening(desk: Desk, outlooks: [Outlook], now: Moment) -> List<StationId> {
  claim every id: StationId {
    result.has(id)
      == (desk.contact is some(contact)
        and id != contact.station
        and id < desk.stations.size
        and desk.next_start(id, now) <= now
        and any outlook in outlooks {
          outlook.card.station == id
            and (outlook.card.urgency == :emergency or outlook.mark is some(:at_risk | :overdue))
        })
  }

  contact = desk.contact else return []
  pressing = outlooks.filter(it => it.card.urgency == :emergency or it.mark is not none)
  List
    .filled_by(desk.stations.size, id => StationId(id))
    .filter(
      id => id != contact.station
        and desk.next_start(id, now) <= now
        and pressing.any(it => it.card.station == id)
    )
}
