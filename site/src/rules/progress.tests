import ./helpers { form, noon, released }
import ./message { Form }

test "a dropped station isn't waited for, but its follow-up stays open" {
  var message = released("Ten tents", [0, 1, 2])
  message.send(0, :wording(0), noon)
  message.answer(0, :wording(0), :acknowledged)
  message.send(1, :wording(0), noon)
  expect progress_of(message, 1, 4).summary() == "1 of 3 acknowledged"

  message.revise(form("Ten tents", [0]))
  expect progress_of(message, 1, 4).summary() == "Delivered, 1 follow-up open"

  message.cancel()
  expect progress_of(message, 1, 4).summary() == "Canceled, 2 follow-ups open"
}

test "the cards that are given up are counted, and keep the message from being delivered" {
  var message = released("Ten tents", [0, 1, 2, 3])
  for station in [0, 3] { message.send(station, :wording(0), noon) }
  message.answer(0, :wording(0), :acknowledged)
  message.revise(Form { ..form("Ten tents", [0, 1, 2]), needed_by: noon })
  for station in [1, 2] { message.give_up(station, noon) }
  expect progress_of(message, 1, 4).summary() == "1 of 3 acknowledged, 2 given up, 1 follow-up open"
}
