// The board: a lane of cards for each station, with its next contact filled.
import ./airtime { Item, Turn }
import ./cards { Card, Stage, card_for }
import ./desk { Desk, OnAir }
import ./message { StationId }
import ./script
import ./station { Station }

// `queue` has the queued cards again, in the order in which they are to be read. It fills a
// contact of `seconds`, of which some are `spent` if the station is on the air.
pub data Lane {
  key id: StationId,
  station: Station,
  cards: List<Card>,
  queue: List<Turn>,
  seconds: Int,
  spent: Int,
}

pub fn cards_at(desk: Desk, station: StationId) -> List<Card> {
  // A lane has each card that a message has for its station, and no other.
  claim every i, message in desk.messages {
    if card_for(message, i + 1, station) is some(card) { result.has(card) }
  }

  claim every card in result {
    1 <= card.number <= desk.messages.size
      and card_for(desk.messages[card.number - 1], card.number, station) == card
  }

  var found = List<Card>()
  for i, message in desk.messages {
    if card_for(message, i + 1, station) is some(card) { found.push(card) }
  }

  found
}

fn timed(desk: Desk, card: Card) -> Item {
  message = desk.messages[card.number - 1]
  Item { card, seconds: script.seconds_for(card, message, desk.stations[card.station].pace) }
}

pub fn lane_for(desk: Desk, id: StationId) -> Lane {
  claim result.id == id and result.station == desk.stations[id]
  claim result.cards == cards_at(desk, id)

  // The queue has the lane's queued cards, and nothing else.
  claim result.queue.size == result.cards.count(card => card.stage == :queued)
  claim every turn in result.queue {
    turn.item.card.stage == :queued and result.cards.has(turn.item.card)
  }

  claim every card in result.cards {
    if card.stage == :queued { result.queue.any(turn => turn.item.card == card) }
  }

  // It is in order of urgency, and then of age.
  claim every later in 0..result.queue.size {
    every earlier in 0..later {
      airtime.may_precede(result.queue[earlier].item.card, result.queue[later].item.card)
    }
  }

  // Each card is timed by its own script, at this station's pace.
  claim every turn in result.queue {
    card = turn.item.card
    desk.message(card.number) is some(message)
      and turn.item.seconds == script.seconds_for(card, message, desk.stations[id].pace)
  }

  // It fills the contact that's on the air, or else one as long as the station's schedule says.
  claim if desk.contact is some(contact) and contact.station == id {
    result.seconds == contact.seconds and result.spent == contact.spent
  } else {
    result.seconds == desk.stations[id].schedule.minutes * 60 and result.spent == 0
  }

  claim airtime.takes_all_that_fit(result.queue, result.seconds, result.spent)
  claim airtime.is_not_overfilled(result.queue, result.seconds, result.spent)

  station = desk.stations[id]
  cards = cards_at(desk, id)
  queued = cards.filter(card => card.stage == :queued)
  items = queued.map(card => timed(desk, card))
  (seconds, spent) = match desk.contact {
    some(contact) if contact.station == id => (Int(contact.seconds), Int(contact.spent))
    else => (station.schedule.seconds(), 0)
  }

  queue = airtime.fill(airtime.in_order(items), seconds, spent)

  Lane { id, station, cards, queue, seconds, spent }
}

pub fn Lane.at_stage(self, stage: Stage) -> List<Card> {
  claim every card: Card {
    result.has(card) == (@cards.has(card) and card.stage == stage)
  }

  @cards.filter(card => card.stage == stage)
}

pub fn Lane.planned(self) -> List<Item> {
  claim result == @queue.flat_map(turn => if turn.is_planned { [turn.item] } else { [] })

  @queue.filter(turn => turn.is_planned).map(turn => turn.item)
}

pub fn Lane.waiting(self) -> List<Item> {
  claim result == @queue.flat_map(turn => if turn.is_planned { [] } else { [turn.item] })

  @queue.filter(turn => not turn.is_planned).map(turn => turn.item)
}

// It's none if the message has been corrected or canceled since the reading began.
pub fn Lane.card_on_air(self, reading: OnAir) -> Card? {
  spec is_on_air = any card in @cards {
    card.number == reading.number and card.content == reading.content
  }

  claim (result is not none) == is_on_air
  claim if result is some(card) {
    @cards.has(card) and card.number == reading.number and card.content == reading.content
  }

  @cards.first_where(card => card.number == reading.number and card.content == reading.content)
}

// A station that has stood down keeps its lane for as long as it is owed anything.
pub fn Lane.is_shown(self) -> Bool {
  not @station.has_stood_down or @cards.any(card => card.stage != :acknowledged)
}

pub fn lanes_of(desk: Desk) -> List<Lane> {
  claim never panics except [script.reading_seconds, airtime.fill]

  // No card is out of sight until it has been acknowledged.
  claim every id in 0..desk.stations.size {
    lane = lane_for(desk, id)
    if lane.cards.any(card => card.stage != :acknowledged) { result.has(lane) }
  }

  // The board has no lane but a station's own, so all that's claimed of `lane_for` is true of it.
  claim every lane in result {
    lane.id < desk.stations.size and lane == lane_for(desk, lane.id)
  }

  List.filled_by(desk.stations.size, id => lane_for(desk, id)).filter(lane => lane.is_shown())
}
