import ./helpers { form, noon, released }

fn told(before: Message, after: Message) -> List<Text> {
  effects_of(before, after, 1, 4).map(effect => "{effect.station}: {effect.text()}")
}

test "a second correction withdraws the first, and a station can be added or dropped with it" {
  var before = released("Ten tents", [0, 1, 2])
  before.send(0, :wording(0), noon)
  before.send(1, :wording(0), noon)
  before.revise(form("Two tents", [0, 1, 2]))
  var after = copy before
  after.revise(form("Six tents", [0, 3]))

  expect told(before, after) == [
    "0: Unsent copy withdrawn, correction queued",
    "1: Unsent copy withdrawn, cancellation queued",
    "2: Unsent copy withdrawn",
    "3: Message queued",
  ]
}

test "a new urgency alone withdraws nothing" {
  before = released("Ten tents", [0])
  var after = copy before
  after.revise(form("Ten tents", [0], urgency: :emergency))
  expect told(before, after).is_empty()
}
