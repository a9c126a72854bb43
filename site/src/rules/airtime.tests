import ./helpers { noon }
import ./urgency { Urgency }

fn item(number: Int, seconds: Int, urgency: Urgency = :routine, age: Duration = 0s) -> Item {
  card = Card {
    number,
    station: 0,
    content: :wording(0),
    purpose: :original,
    stage: :queued,
    urgency,
    filed_at: noon - age,
  }

  Item { card, seconds }
}

fn planned(queue: [Item], left: Int, has_begun: Bool = false) -> List<Int> {
  fill(in_order(queue), left, has_begun: has_begun)
    .filter(it => it.is_planned)
    .map(it => it.item.card.number)
}

expect planned([], 60).is_empty()

test "urgency comes before age, and the number settles a tie" {
  queue = [
    item(5, 10),
    item(4, 10),
    item(3, 10, age: 9h),
    item(2, 10, urgency: :welfare),
    item(1, 10, urgency: :emergency),
  ]

  expect planned(queue, 60) == [1, 2, 3, 4, 5]
}

test "a short card fills the gap that a long one leaves, to the last second" {
  queue = [item(1, 40), item(2, 30), item(3, 20), item(4, 1)]
  expect planned(queue, 60) == [1, 3]
  expect planned(queue, 59) == [1, 4]
}

test "a card that is longer than the contact goes alone, once it is first in line" {
  queue = [item(1, 90, urgency: :emergency), item(2, 10)]
  expect planned(queue, 60) == [1]
  expect planned(queue, 40, has_begun: true) == [2]
  expect planned(queue, -5) == [1] and planned(queue, -5, has_begun: true).is_empty()
}
