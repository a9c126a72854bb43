import ./helpers { form, noon, released }

// Station 0 has acknowledged, station 1 was read it and said nothing, and station 2 is waiting.
fn half_delivered() -> Message {
  var message = released("Ten tents", [0, 1, 2])
  message.send(0, :wording(0), noon)
  message.answer(0, :wording(0), :acknowledged)
  message.send(1, :wording(0), noon)
  message
}

fn lanes(message: Message) -> List<Text> {
  [0, 1, 2, 3].map(station => match card_for(message, 1, station) {
    some(card) => "{card.purpose.name} {card.stage.name}"
    none => "-"
  })
}

test "each station's card moves by itself" {
  expect lanes(half_delivered())
    == ["original acknowledged", "original sent", "original queued", "-"]
}

test "a correction goes to those who were read the old wording, acknowledged or not" {
  var message = half_delivered()
  message.revise(form("Two tents", [0, 1, 2]))
  expect lanes(message) == ["correction queued", "correction queued", "original queued", "-"]
}

test "a cancellation goes to those who were read it, and the unsent copy goes away" {
  var message = half_delivered()
  message.cancel()
  expect lanes(message) == ["cancellation queued", "cancellation queued", "-", "-"]
}

test "a copy that was queued again after a broken reading is still chased" {
  var message = half_delivered()
  message.answer(1, :wording(0), :needs_repeat)
  expect lanes(message)[1] == "original queued"
  message.cancel()
  expect lanes(message)[1] == "cancellation queued"
}

test "a station that is dropped is told once, however often the message changes later" {
  var message = half_delivered()
  message.revise(form("Ten tents", [0, 3]))
  expect lanes(message) == ["original acknowledged", "cancellation queued", "-", "original queued"]
  message.send(1, :cancellation, noon)
  message.answer(1, :cancellation, :acknowledged)
  message.revise(form("Two tents", [0, 3]))
  expect lanes(message)[1] == "cancellation acknowledged"
}

test "a station that was told to disregard a message has to acknowledge it anew" {
  var message = released("Ten tents", [0])
  message.send(0, :wording(0), noon)
  message.answer(0, :wording(0), :acknowledged)
  message.revise(form("Ten tents", [1]))
  message.send(0, :cancellation, noon)
  message.revise(form("Ten tents", [0]))
  expect lanes(message)[0] == "correction queued"
  expect not is_delivered(message)
}

test "a false alarm is chased as an emergency, but only where the alarm was heard" {
  var message = released("The dam has failed", [0, 1], urgency: :emergency)
  message.send(0, :wording(0), noon)
  message.revise(form("The dam is holding", [0, 1], urgency: :routine))
  expect card_for(message, 1, 0)?.urgency == :emergency
  expect card_for(message, 1, 1)?.urgency == :routine
}

test "delivery waits for the last station, and a correction undoes it" {
  var message = half_delivered()
  message.answer(1, :wording(0), :acknowledged)
  message.send(2, :wording(0), noon)
  expect not is_delivered(message)
  message.answer(2, :wording(0), :acknowledged)
  expect is_delivered(message)
  message.revise(form("Two tents", [0, 1, 2]))
  expect not is_delivered(message)
}

type Station = Size where it < 3

type Step =
  | correct
  | add(Station)
  | drop(Station)
  | cancel
  | send(Station)
  | read_from_paper(Station, Size)
  | reply(Station, Answer)
  | give_up(Station)
  | queue_again(Station)

// This model is the far end of the radio. Each station has a pad with the last words that it was
// read, and "" if it was told to disregard them. It knows nothing of wordings' places or of cards.
// Only a station that has been given up may end without the truth, and never with wrong words.
test "once the queue is empty, every station's pad has the truth" (steps: List<Step>) {
  var message = released("Wording 0", [0, 1])
  var abandoned = List<StationId>()
  var truth = "Wording 0", meant: List<StationId> = [0, 1], is_canceled = false
  var pads: List<Text> = ["", "", ""]

  for i, step in steps + [Step.send(0), Step.send(1), Step.send(2)] {
    match step {
      :correct if not is_canceled => (truth, abandoned) = ("Wording {i + 1}", [])
      :add(station) if not is_canceled and not meant.has(station) => meant.push(station)
      :drop(station) if not is_canceled and meant.size > 1 => meant.retain(it => it != station)
      :cancel if not is_canceled => {
        is_canceled = true
        message.cancel()
      }
      :send(station) => if card_for(message, 1, station) is some(card) and card.stage == :queued {
        message.send(station, card.content, noon)
        pads[station] = if card.content is :wording(at) { message.wordings[at].text } else { "" }
      }
      :read_from_paper(station, pick) => if message.current() > 0
          and message.queued_for(station) is some(:wording(_)) {
        at = pick % message.current()
        message.record_replaced(station, at, noon)
        pads[station] = message.wordings[at].text
      }
      :reply(station, answer) => if message.last_read_to(station) is some(last) {
        has_truth = pads[station] == if meant.has(station) and not is_canceled { truth } else { "" }
        if abandoned.has(station) {
          expect message.answer(station, last.content, answer) fails :given_up
        } else if last.has_lapsed and not has_truth and answer != :awaited {
          expect message.answer(station, last.content, answer) fails :too_late
        } else {
          message.answer(station, last.content, answer)
        }
      }
      :give_up(station) => if message.may_give_up(station, noon) {
        message.give_up(station, noon)
        abandoned.push(station)
      }
      :queue_again(station) if abandoned.has(station) => {
        message.queue_again(station)
        abandoned.retain(it => it != station)
      }
      else => {}
    }

    if not is_canceled {
      message.revise(Form { ..form(truth, meant), needed_by: noon })
    }

    abandoned.retain(station => meant.has(station) and not is_canceled)
    expect [0, 1, 2].all(id => (card_for(message, 1, id)?.stage == :given_up) == abandoned.has(id))
    if is_delivered(message) { expect meant.all(station => pads[station] == truth) }
  }

  for station in 0..3 {
    if abandoned.has(station) and pads[station] == "" { continue }
    expect pads[station] == if meant.has(station) and not is_canceled { truth } else { "" }
  }
}

// Gives the message these words, needed so many hours after noon.
fn reword(edit message: Message, text: Str, hours: Int?) {
  message.revise(Form { ..message.form(), text, needed_by: hours.map(it => noon + 1h * it) })
}

fn hours_for(message: Message, station: StationId) -> Int? {
  deadline = try card_for(message, 1, station)?.needed_by
  (deadline - noon).ms() / 3_600_000
}

test "a follow-up has the earliest deadline back to its station's last acknowledgment" {
  var message = released("At one", [0, 1, 2, 3])
  for i, text in ["At one", "At two", "At three"] {
    reword(edit message, text, i + 1)
    for station in 0..3 { message.send(station, :wording(i), noon) }
    message.answer(i, :wording(i), :acknowledged)
  }

  reword(edit message, "At nine", 9)
  expect [0, 1, 2, 3].map(id => hours_for(message, id)) == [1, 2, 3, 9]
  reword(edit message, "At nine", none)
  expect [0, 1, 2, 3].map(id => hours_for(message, id)) == [1, 2, 3, none]
  reword(edit message, "At nine", 0)
  message.cancel()
  expect [0, 1, 2].map(id => hours_for(message, id)) == [0, 0, 0]
}

test "a card that chases nothing follows its message's deadline, even once it has been read" {
  var message = released("At one", [0])
  reword(edit message, "At one", 1)
  message.send(0, :wording(0), noon)
  reword(edit message, "At one", 5)
  expect hours_for(message, 0) == 5 and message.wordings.size == 1
}

test "replaced words that were read from paper are chased by the deadline that they had" {
  var message = released("At one", [0, 1])
  for i, text in ["At one", "At two", "At three"] { reword(edit message, text, i + 1) }
  for station in 0..2 { message.record_replaced(station, station, noon) }
  expect [0, 1].map(id => hours_for(message, id)) == [1, 2]
}

data Change { is_reworded: Bool, urgency: Urgency }

fn make(edit message: Message, changes: [Change]) {
  for change in changes {
    text = "{message.wording().text}{if change.is_reworded { "!" } else { "" }}"
    message.revise(Form { ..message.form(), text, urgency: change.urgency })
  }
}

test "however much later old words are marked sent, their correction is as urgent" (
  before: List<Change>,
  corrected_as: Urgency,
  after: List<Change>,
) {
  var early = released("Ten tents", [0], urgency: :emergency)
  make(edit early, before)
  var late = copy early
  index = early.current()
  since = [Change { is_reworded: true, urgency: corrected_as }] + after

  early.send(0, :wording(index), noon)
  make(edit early, since)
  make(edit late, since)
  late.record_replaced(0, index, noon)
  expect card_for(late, 1, 0)?.urgency == card_for(early, 1, 0)?.urgency
}

// It's needed by noon, and both of the stations that haven't acknowledged it are then given up.
fn given_up() -> Message {
  var message = half_delivered()
  reword(edit message, "Ten tents", 0)
  for station in [1, 2] { message.give_up(station, noon) }
  message
}

test "only an overdue card can be given up, and no other card moves" {
  var message = half_delivered()
  expect message.give_up(2, noon + 24h) fails :must_be_kept
  reword(edit message, "Ten tents", 0)
  expect message.give_up(2, noon - 1ms) fails :must_be_kept
  message.give_up(2, noon)
  expect lanes(message) == ["original acknowledged", "original sent", "original given_up", "-"]
  for station in [0, 2, 3] { expect message.give_up(station, noon) fails :must_be_kept }

  var draft = Message.draft(message.form(), noon)
  expect draft.give_up(0, noon) fails :must_be_kept
}

test "a card that's given up can't be read or answered, and stays so until it's queued again" {
  var message = given_up()
  expect message.send(2, :wording(0), noon) fails :not_queued
  expect message.answer(1, :wording(0), :acknowledged) fails :given_up
  expect message.requeue(1) is none
  message.revise(form("Ten tents", [0, 1, 2, 3], urgency: :emergency))
  expect lanes(message)[1..] == ["original given_up", "original given_up", "original queued"]
  expect not is_delivered(message)

  message.queue_again(1)
  expect lanes(message)[..3] == ["original acknowledged", "original queued", "original given_up"]
  expect card_for(message, 1, 1)?.got_no_answer == true
  expect message.queue_again(1) fails :not_given_up
}

test "a station that was given up is still chased if it may have heard the message" {
  var corrected = given_up(), canceled = given_up()
  reword(edit corrected, "Two tents", 0)
  expect lanes(corrected) == ["correction queued", "correction queued", "original queued", "-"]
  canceled.cancel()
  expect lanes(canceled) == ["cancellation queued", "cancellation queued", "-", "-"]
}

test "a follow-up can't be given up, in Queued or in Sent" {
  var message = given_up()
  if each(true, false) { message.cancel() } else { reword(edit message, "Two tents", 0) }
  card = card_for(message, 1, 1) else panic("it has a follow-up")
  if each(true, false) { message.send(1, card.content, noon) }
  expect card.needed_by == noon
  expect message.give_up(1, noon + 1h) fails :must_be_kept
}

test "a station that's dropped and put back is no longer given up" {
  var message = given_up()
  message.revise(form("Ten tents", [0]))
  expect lanes(message) == ["original acknowledged", "cancellation queued", "-", "-"]
  message.revise(form("Ten tents", [0, 1, 2]))
  expect lanes(message) == ["original acknowledged", "original queued", "original queued", "-"]
}
