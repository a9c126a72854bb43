// What a correction or a cancellation does at each station. The page shows this before it's made.
import ./cards { Card, Purpose, card_for }
import ./message { Message, StationId }

// `withdraws` says that an unsent copy is taken out of the queue, and `queues` what is put in.
pub data Effect { station: StationId, withdraws: Bool, queues: Purpose? }

pub fn effects_of(
  before: Message,
  after: Message,
  number: Int,
  station_count: Size,
) -> List<Effect> {
  var effects = List<Effect>()
  for station in 0..station_count {
    was = queued_card(before, number, station)
    now = queued_card(after, number, station)
    if was?.content == now?.content { continue }
    effects.push(Effect { station, withdraws: was is not none, queues: now?.purpose })
  }

  effects
}

fn queued_card(message: Message, number: Int, station: StationId) -> Card? {
  card = try card_for(message, number, station)
  if card.stage == :queued { card } else { none }
}

pub fn Effect.text(self) -> Str { describe(@withdraws, @queues) }

table describe(withdraws: Bool, queues: Purpose?) -> Str {
  true  | none                => "Unsent copy withdrawn"
  true  | some(:original)     => "Unsent copy withdrawn, new wording queued"
  true  | some(:correction)   => "Unsent copy withdrawn, correction queued"
  true  | some(:cancellation) => "Unsent copy withdrawn, cancellation queued"
  false | none                => "No change"
  false | some(:original)     => "Message queued"
  false | some(:correction)   => "Correction queued"
  false | some(:cancellation) => "Cancellation queued"
}
