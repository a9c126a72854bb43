import ./helpers { form, noon, released }

// Station 0 has acknowledged, station 1 was read it and said nothing, and station 2 is waiting.
fn half_delivered() -> Message {
  var message = released("Ten tents", [0, 1, 2])
  message.send(0, :wording(0), noon)
  message.answer(0, :wording(0), :acknowledged)
  message.send(1, :wording(0), noon)
  message
}

fn lanes(message: Message) -> List<Text> {
  [0, 1, 2, 3].map(station => match card_for(message, 1, station) {
    some(card) => "{card.purpose.name} {card.stage.name}"
    none => "-"
  })
}

test "each station's card moves by itself" {
  expect lanes(half_delivered())
    == ["original acknowledged", "original sent", "original queued", "-"]
}

test "a correction goes to those who were read the old wording, acknowledged or not" {
  var message = half_delivered()
  message.revise(form("Two tents", [0, 1, 2]))
  expect lanes(message) == ["correction queued", "correction queued", "original queued", "-"]
}

test "a cancellation goes to those who were read it, and the unsent copy goes away" {
  var message = half_delivered()
  message.cancel()
  expect lanes(message) == ["cancellation queued", "cancellation queued", "-", "-"]
}

test "a copy that was queued again after a broken reading is still chased" {
  var message = half_delivered()
  message.answer(1, :wording(0), :needs_repeat)
  expect lanes(message)[1] == "original queued"
  message.cancel()
  expect lanes(message)[1] == "cancellation queued"
}

test "a station that is dropped is told once, however often the message changes later" {
  var message = half_delivered()
  message.revise(form("Ten tents", [0, 3]))
  expect lanes(message) == ["original acknowledged", "cancellation queued", "-", "original queued"]
  message.send(1, :cancellation, noon)
  message.answer(1, :cancellation, :acknowledged)
  message.revise(form("Two tents", [0, 3]))
  expect lanes(message)[1] == "cancellation acknowledged"
}

test "a station that was told to disregard a message has to acknowledge it anew" {
  var message = released("Ten tents", [0])
  message.send(0, :wording(0), noon)
  message.answer(0, :wording(0), :acknowledged)
  message.revise(form("Ten tents", [1]))
  message.send(0, :cancellation, noon)
  message.revise(form("Ten tents", [0]))
  expect lanes(message)[0] == "correction queued"
  expect not is_delivered(message)
}

test "a false alarm is chased as an emergency, but only where the alarm was heard" {
  var message = released("The dam has failed", [0, 1], urgency: :emergency)
  message.send(0, :wording(0), noon)
  message.revise(form("The dam is holding", [0, 1], urgency: :routine))
  expect card_for(message, 1, 0)?.urgency == :emergency
  expect card_for(message, 1, 1)?.urgency == :routine
}

test "delivery waits for the last station, and a correction undoes it" {
  var message = half_delivered()
  message.answer(1, :wording(0), :acknowledged)
  message.send(2, :wording(0), noon)
  expect not is_delivered(message)
  message.answer(2, :wording(0), :acknowledged)
  expect is_delivered(message)
  message.revise(form("Two tents", [0, 1, 2]))
  expect not is_delivered(message)
}

type Station = Size where it < 3

type Step =
  | correct
  | add(Station)
  | drop(Station)
  | cancel
  | send(Station)
  | read_from_paper(Station, Size)
  | reply(Station, Answer)

// This model is the far end of the radio. Each station has a pad with the last words that it was
// read, and "" if it was told to disregard them. It knows nothing of wordings' places or of cards.
test "once the queue is empty, every station's pad has the truth" (steps: List<Step>) {
  var message = released("Wording 0", [0, 1])
  var truth = "Wording 0", meant: List<StationId> = [0, 1], is_canceled = false
  var pads: List<Text> = ["", "", ""]

  for i, step in steps + [Step.send(0), Step.send(1), Step.send(2)] {
    match step {
      :correct if not is_canceled => truth = "Wording {i + 1}"
      :add(station) if not is_canceled and not meant.has(station) => meant.push(station)
      :drop(station) if not is_canceled and meant.size > 1 => meant.retain(it => it != station)
      :cancel if not is_canceled => {
        is_canceled = true
        message.cancel()
      }
      :send(station) => if card_for(message, 1, station) is some(card) and card.stage == :queued {
        message.send(station, card.content, noon)
        pads[station] = if card.content is :wording(at) { message.wordings[at].text } else { "" }
      }
      :read_from_paper(station, pick) => if message.current() > 0
          and message.queued_for(station) is some(:wording(_)) {
        at = pick % message.current()
        message.record_replaced(station, at, noon)
        pads[station] = message.wordings[at].text
      }
      :reply(station, answer) => if message.last_read_to(station) is some(last) {
        if last.has_lapsed and answer != :awaited {
          expect message.answer(station, last.content, answer) fails :too_late
        } else {
          message.answer(station, last.content, answer)
        }
      }
      else => {}
    }

    if not is_canceled { message.revise(form(truth, meant)) }
    if is_delivered(message) { expect meant.all(station => pads[station] == truth) }
  }

  for station in 0..3 {
    expect pads[station] == if meant.has(station) and not is_canceled { truth } else { "" }
  }
}

// Gives the message these words, needed so many hours after noon.
fn reword(edit message: Message, text: Str, hours: Int?) {
  message.revise(Form { ..message.form(), text, needed_by: hours.map(it => noon + 1h * it) })
}

fn hours_for(message: Message, station: StationId) -> Int? {
  deadline = try card_for(message, 1, station)?.needed_by
  (deadline - noon).ms() / 3_600_000
}

test "a follow-up has the earliest deadline back to its station's last acknowledgment" {
  var message = released("At one", [0, 1, 2, 3])
  for i, text in ["At one", "At two", "At three"] {
    reword(edit message, text, i + 1)
    for station in 0..3 { message.send(station, :wording(i), noon) }
    message.answer(i, :wording(i), :acknowledged)
  }

  reword(edit message, "At nine", 9)
  expect [0, 1, 2, 3].map(id => hours_for(message, id)) == [1, 2, 3, 9]
  reword(edit message, "At nine", none)
  expect [0, 1, 2, 3].map(id => hours_for(message, id)) == [1, 2, 3, none]
  reword(edit message, "At nine", 0)
  message.cancel()
  expect [0, 1, 2].map(id => hours_for(message, id)) == [0, 0, 0]
}

test "a card that chases nothing follows its message's deadline, even once it has been read" {
  var message = released("At one", [0])
  reword(edit message, "At one", 1)
  message.send(0, :wording(0), noon)
  reword(edit message, "At one", 5)
  expect hours_for(message, 0) == 5 and message.wordings.size == 1
}

test "replaced words that were read from paper are chased by the deadline that they had" {
  var message = released("At one", [0, 1])
  for i, text in ["At one", "At two", "At three"] { reword(edit message, text, i + 1) }
  for station in 0..2 { message.record_replaced(station, station, noon) }
  expect [0, 1].map(id => hours_for(message, id)) == [1, 2]
}
