import ./helpers { form, noon, released }

test "a draft is edited in place, and can't be sent" {
  var message = Message.draft(form("Ten tents", [0]), noon)
  message.revise(form("Two tents", [0]))
  expect message.wordings.map(it => it.text) == ["Two tents"]
  expect message.send(0, :wording(0), noon) fails :not_queued
}

test "a discarded draft can be released only once it is brought back" {
  var message = Message.draft(form("Ten tents", [0]), noon)
  message.set_discarded(true)
  expect message.release(noon) fails :not_a_draft
  message.set_discarded(false)
  message.release(noon + 5m)
  expect message.filed_at == noon + 5m
  expect message.set_discarded(true) fails :not_a_draft
}

test "a copy can't be sent twice unless a repeat is asked for" {
  var message = released("Ten tents", [0])
  message.send(0, :wording(0), noon)
  expect message.send(0, :wording(0), noon) fails :not_queued
  message.answer(0, :wording(0), :needs_repeat)
  message.send(0, :wording(0), noon)
  expect message.readings.size == 2
}

test "a replaced wording can't be sent, even if the station asks for it again" {
  var message = released("Ten tents", [0])
  message.send(0, :wording(0), noon)
  message.revise(form("Two tents", [0]))
  message.answer(0, :wording(0), :needs_repeat)
  expect message.send(0, :wording(0), noon) fails :not_queued
  expect message.queued_for(0) == :wording(1)
}

test "a late answer to the old wording isn't counted for the correction" {
  var message = released("Ten tents", [0])
  message.send(0, :wording(0), noon)
  message.revise(form("Two tents", [0]))
  message.send(0, :wording(1), noon)
  expect message.answer(0, :wording(0), :acknowledged) fails :not_last_read
}

test "a new urgency or another station makes no new wording, but a new sender does" {
  var message = released("Ten tents", [0])
  message.revise(form("Ten tents", [0, 1], urgency: :priority))
  expect message.wordings.size == 1
  message.revise(Form { ..form("Ten tents", [0, 1]), from: "Depot" })
  expect message.wordings.size == 2
}

test "a canceled message can't be corrected or canceled again" {
  var message = released("Ten tents", [0])
  message.cancel()
  expect message.revise(form("Two tents", [0])) fails :not_released
  expect message.cancel() fails :not_released
}

test "a reading of replaced words is recorded only for a queued wording, and takes no answer" {
  var message = released("Ten tents", [0, 1])
  expect message.record_replaced(0, 0, noon) fails :not_replaced
  message.revise(form("Two tents", [0, 1], urgency: :priority))
  message.send(1, :wording(1), noon)
  for station in [1, 2] {
    expect message.record_replaced(station, 0, noon) fails :not_queued
  }

  message.record_replaced(0, 0, noon)
  expect message.last_read_to(0)?.urgency == :priority and message.queued_for(0) == :wording(1)
  expect message.answer(0, :wording(0), :acknowledged) fails :too_late
  expect message.answer(0, :wording(0), :needs_repeat) fails :too_late
  expect message.answer(0, :wording(1), :acknowledged) fails :not_last_read

  message.cancel()
  expect message.queued_for(0) == :cancellation
  expect message.record_replaced(0, 0, noon) fails :not_queued
}
