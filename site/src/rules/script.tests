import ./cards { card_for }
import ./helpers { form, noon, released }

fn spoken(message: Message) -> Text {
  script = script_for(card_for(message, 7, 0) else panic("there's no card"), message)
  "{script.heading} {script.body} {script.ending} ({script.words()})"
}

expect word_count(" ten\u{a0}tents,\n two  cots ") == 4
expect tidy(" ten\ttents,\n two  cots ") == "ten tents, two cots"
expect tidy("ten  tents ".repeat(2000)) == "ten tents ".repeat(2000).trim()
expect reading_seconds(20, 60) == 30
expect reading_seconds(21, 40) == 42

test "a message, its correction and its cancellation are each announced as what they are" {
  var message = released("Ten tents", [0], urgency: :priority)
  expect spoken(message) == "Message 7, priority, from Clinic, 2 words. Ten tents Over. (10)"

  message.send(0, :wording(0), noon)
  message.revise(form("Cots", [0], urgency: :priority))
  expect spoken(message)
    == "Correction to message 7, priority, from Clinic, 1 word. Cots Discard the earlier wording. Over. (15)"

  message.cancel()
  expect spoken(message) == "Cancel message 7. Disregard message 7. Do not act on it. Over. (12)"
}
