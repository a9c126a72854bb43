// The board: a lane of cards for each station.
import ./airtime { Item }
import ./cards { Card, Stage, card_for }
import ./desk { Desk, OnAir }
import ./message { StationId }
import ./script
import ./station { Station }

// `line` has the cards in Queued and Sent again, timed, in the order in which they are to be read.
// Nothing here depends on the clock, so a lane is worked out only when the desk changes.
pub data Lane { key id: StationId, station: Station, cards: List<Card>, line: List<Item> }

pub fn cards_at(desk: Desk, station: StationId) -> List<Card> {
  // A lane has each card that a message has for its station, and no other.
  claim every i, message in desk.messages {
    if card_for(message, i + 1, station) is some(card) { result.has(card) }
  }

  claim every card in result {
    1 <= card.number <= desk.messages.size
      and card_for(desk.messages[card.number - 1], card.number, station) == card
  }

  var found = List<Card>()
  for i, message in desk.messages {
    if card_for(message, i + 1, station) is some(card) { found.push(card) }
  }

  found
}

fn timed(desk: Desk, card: Card) -> Item {
  message = desk.messages[card.number - 1]
  Item { card, seconds: script.seconds_for(card, message, desk.stations[card.station].pace) }
}

pub fn lane_for(desk: Desk, id: StationId) -> Lane {
  claim result.id == id and result.station == desk.stations[id]
  claim result.cards == cards_at(desk, id)

  // The line has the lane's cards in Queued and Sent, and nothing else.
  claim result.line.size == result.cards.count(card => card.stage is :queued | :sent)
  claim every item in result.line {
    item.card.stage is :queued | :sent and result.cards.has(item.card)
  }

  claim every card in result.cards {
    if card.stage is :queued | :sent { result.line.any(item => item.card == card) }
  }

  // It is in order of urgency, and then of age.
  claim every later in 0..result.line.size {
    every earlier in 0..later {
      airtime.may_precede(result.line[earlier].card, result.line[later].card)
    }
  }

  // Each card is timed by its own script, at this station's pace.
  claim every item in result.line {
    desk.message(item.card.number) is some(message)
      and item.seconds == script.seconds_for(item.card, message, desk.stations[id].pace)
  }

  cards = cards_at(desk, id)
  items = cards.filter(card => card.is_owed()).map(card => timed(desk, card))

  Lane { id, station: desk.stations[id], cards, line: airtime.in_order(items) }
}

pub fn Lane.at_stage(self, stage: Stage) -> List<Card> {
  claim every card: Card {
    result.has(card) == (@cards.has(card) and card.stage == stage)
  }

  @cards.filter(card => card.stage == stage)
}

// It's none if the message has been corrected or canceled since the reading began.
pub fn Lane.card_on_air(self, reading: OnAir) -> Card? {
  spec has_its_words = any card in @cards {
    card.number == reading.number and card.content == reading.content
  }

  claim (result is not none) == has_its_words
  claim if result is some(card) {
    @cards.has(card) and card.number == reading.number and card.content == reading.content
  }

  @cards.first_where(card => reading.has_words_of(card))
}

// A station that has stood down keeps its lane for as long as it is owed anything.
pub fn Lane.is_shown(self) -> Bool {
  not @station.has_stood_down or @cards.any(card => card.stage is :drafted | :queued | :sent)
}

pub fn lanes_of(desk: Desk) -> List<Lane> {
  claim never panics except [script.reading_seconds]

  // No card is out of sight until it has been acknowledged or given up.
  claim every id in 0..desk.stations.size {
    lane = lane_for(desk, id)
    if lane.cards.any(card => card.stage is not :acknowledged | :given_up) { result.has(lane) }
  }

  // The board has no lane but a station's own, so all that's claimed of `lane_for` is true of it.
  claim every lane in result {
    lane.id < desk.stations.size and lane == lane_for(desk, lane.id)
  }

  List.filled_by(desk.stations.size, id => lane_for(desk, id)).filter(lane => lane.is_shown())
}
