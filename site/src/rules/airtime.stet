// Fills a contact from a station's queue, by urgency and then by age.
import ./cards { Card }

// A card in Queued or Sent, and the seconds that it takes to read.
pub data Item { card: Card, seconds: Int } where seconds > 0

// A place in the queue. `is_planned` says whether it's to be read in this contact.
pub data Turn { item: Item, is_planned: Bool }

pub spec fn may_precede(first: Card, second: Card) -> Bool {
  first.urgency.rank < second.urgency.rank
    or (first.urgency.rank == second.urgency.rank and first.filed_at <= second.filed_at)
}

pub fn in_order(items: [Item]) -> List<Item> {
  claim is_permutation(result, items)
  claim every later in 0..result.size {
    every earlier in 0..later { may_precede(result[earlier].card, result[later].card) }
  }

  items.sorted_by(item => (item.card.urgency.rank, item.card.filed_at, item.card.number))
}

pub spec fn planned_seconds(turns: [Turn]) -> Int {
  turns.sum(turn => if turn.is_planned { turn.item.seconds } else { 0 })
}

// Only the cards ahead of a card can keep it out, so it never gives way to a less urgent one.
pub spec fn takes_all_that_fit(turns: [Turn], left: Int, taken: Int, has_begun: Bool) -> Bool {
  every i, turn in turns {
    before = taken + planned_seconds(turns[..i])
    turn.is_planned == ((i == 0 and not has_begun) or before + turn.item.seconds <= left)
  }
}

// No contact is overfilled, except by its first card alone, before any reading has begun.
pub spec fn is_not_overfilled(turns: [Turn], left: Int, taken: Int, has_begun: Bool) -> Bool {
  planned_seconds(turns) == 0
    or taken + planned_seconds(turns) <= left
    or (not has_begun and turns.first()?.item.seconds == planned_seconds(turns))
}

// Plans the seconds that are `left` of a contact, of which some are `taken` by a reading under way.
// A card that doesn't fit is passed over for shorter ones behind it. But until a reading has begun,
// a contact takes its first card, or one that's longer than any contact would wait for ever.
pub fn fill(queue: [Item], left: Int, taken: Int = 0, has_begun: Bool = false) -> List<Turn> {
  claim result.size == queue.size and every i, turn in result { turn.item == queue[i] }
  claim takes_all_that_fit(result, left, taken, has_begun)
  claim is_not_overfilled(result, left, taken, has_begun)

  var turns = List<Turn>(), used = taken
  for at, item in queue {
    invariant turns.size == at and used == taken + planned_seconds(turns)

    is_planned = (at == 0 and not has_begun) or used + item.seconds <= left
    if is_planned { used += item.seconds }
    turns.push(Turn { item, is_planned })
  }

  turns
}

// While the card that's up next is read in its estimate, and once it has been, planning again keeps
// every other card as it was. This is by induction on the first `count` of them.
pub proof fn a_plan_holds(
  before: [Turn],
  after: [Turn],
  left: Int,
  has_begun: Bool,
  next: Int,
  elapsed: Int,
  count: Int,
) {
  require takes_all_that_fit(before, left, 0, has_begun)
  require 0 <= next < before.size and before[next].is_planned
  require every i in 0..next { not before[i].is_planned }
  require 0 <= count <= after.size and after.size == before.size - 1
  require every i, turn in after {
    turn.item == before[if i < next { i } else { i + 1 }].item
  }

  require takes_all_that_fit(after, left - elapsed, before[next].item.seconds - elapsed, true)

  claim every i in 0..count {
    after[i] == before[if i < next { i } else { i + 1 }]
  }

  claim if count < next {
    planned_seconds(after[..count]) == 0 and planned_seconds(before[..count]) == 0
  } else {
    planned_seconds(after[..count]) + before[next].item.seconds
      == planned_seconds(before[..count + 1])
  }

  if count > 0 {
    a_plan_holds(before, after, left, has_begun, next, elapsed, count - 1)
  }
}
