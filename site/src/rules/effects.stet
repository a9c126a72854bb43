// What a correction or a cancellation does at each station. The page shows this before it's made.
import ./cards { Card, Purpose, card_for }
import ./message { Message, StationId }

// `withdraws` says that an unsent copy is taken out of the queue, and `queues` what is put in.
pub data Effect { station: StationId, withdraws: Bool, queues: Purpose? }

pub fn effects_of(
  before: Message,
  after: Message,
  number: Int,
  station_count: Size,
) -> List<Effect> {
  // It lists just the stations whose queue changes, and says how.
  claim every station in 0..station_count {
    result.any(effect => effect.station == station)
      == (before.queued_for(station) != after.queued_for(station))
  }

  claim every effect in result {
    is_queued = after.queued_for(effect.station) is not none
    effect.station < station_count
      and effect.withdraws == (before.queued_for(effect.station) is not none)
      and effect.queues
        == if is_queued { card_for(after, number, effect.station)?.purpose } else { none }
  }

  var effects = List<Effect>()
  for station in 0..station_count {
    invariant every effect in effects {
      before.queued_for(effect.station) != after.queued_for(effect.station)
    }

    was = queued_card(before, number, station)
    now = queued_card(after, number, station)
    if was?.content == now?.content { continue }
    effects.push(Effect { station, withdraws: was is not none, queues: now?.purpose })
  }

  effects
}

fn queued_card(message: Message, number: Int, station: StationId) -> Card? {
  claim result?.content == message.queued_for(station)

  card = try card_for(message, number, station)
  if card.stage == :queued { card } else { none }
}

pub fn Effect.text(self) -> Str { describe(@withdraws, @queues) }

table describe(withdraws: Bool, queues: Purpose?) -> Str {
  true  | none                => "Unsent copy withdrawn"
  true  | some(:original)     => "Unsent copy withdrawn, new wording queued"
  true  | some(:correction)   => "Unsent copy withdrawn, correction queued"
  true  | some(:cancellation) => "Unsent copy withdrawn, cancellation queued"
  false | none                => "No change"
  false | some(:original)     => "Message queued"
  false | some(:correction)   => "Correction queued"
  false | some(:cancellation) => "Cancellation queued"
}
