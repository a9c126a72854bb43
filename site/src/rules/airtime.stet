// Fills a contact from a station's queue, by urgency and then by age.
import ./cards { Card }

// A queued card, and the seconds that it takes to read.
pub data Item { card: Card, seconds: Int } where seconds > 0

// A place in the queue. `is_planned` says whether it's to be read in this contact.
pub data Turn { item: Item, is_planned: Bool }

pub spec fn may_precede(first: Card, second: Card) -> Bool {
  first.urgency.rank < second.urgency.rank
    or (first.urgency.rank == second.urgency.rank and first.filed_at <= second.filed_at)
}

pub fn in_order(items: [Item]) -> List<Item> {
  claim is_permutation(result, items)
  claim every later in 0..result.size {
    every earlier in 0..later { may_precede(result[earlier].card, result[later].card) }
  }

  items.sorted_by(item => (item.card.urgency.rank, item.card.filed_at, item.card.number))
}

spec fn planned_seconds(turns: [Turn]) -> Int {
  turns.sum(turn => if turn.is_planned { turn.item.seconds } else { 0 })
}

// Only the cards ahead of a card can keep it out, so it never gives way to a less urgent one.
pub spec fn takes_all_that_fit(turns: [Turn], length: Int, spent: Int) -> Bool {
  every i, turn in turns {
    before = spent + planned_seconds(turns[..i])
    turn.is_planned == (before == 0 or before + turn.item.seconds <= length)
  }
}

// No contact is overfilled, except by a single card that is longer than all of it.
pub spec fn is_not_overfilled(turns: [Turn], length: Int, spent: Int) -> Bool {
  planned_seconds(turns) == 0
    or spent + planned_seconds(turns) <= length
    or (spent == 0 and turns.first()?.item.seconds == planned_seconds(turns))
}

// Plans a contact of `length` seconds, of which `spent` have gone. A card that doesn't fit is
// passed over for shorter ones behind it. But a contact always takes its first card, or one that's
// longer than any contact would wait for ever.
pub fn fill(queue: [Item], length: Int, spent: Int) -> List<Turn> {
  require spent >= 0

  claim result.size == queue.size and every i, turn in result { turn.item == queue[i] }
  claim takes_all_that_fit(result, length, spent)
  claim is_not_overfilled(result, length, spent)

  var turns = List<Turn>(), used = spent
  for at, item in queue {
    invariant turns.size == at and used == spent + planned_seconds(turns) and used >= spent
    invariant used == spent or used <= length or (spent == 0 and used == queue[0].seconds)
    invariant used > 0 or at == 0

    is_planned = used == 0 or used + item.seconds <= length
    if is_planned { used += item.seconds }
    turns.push(Turn { item, is_planned })
  }

  turns
}
