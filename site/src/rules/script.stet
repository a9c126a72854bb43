// The words that the operator says for a card, and how long they take.
import unicode
import ./cards { Card }
import ./message { Message }
import ./station { Pace }

// This allows for the station to answer before the next message begins.
pub const seconds_to_answer = 10

pub data Script { heading: Text, body: Text, ending: Text }

pub fn word_count(text: Str) -> Size { unicode.words(text).size }

// Spaces and line breaks can't be heard, so a change to them alone mustn't count as a correction.
pub fn tidy(text: Str) -> Text { unicode.words(text).join(" ") }

// A correction gives the whole new text, since the station may have missed the old one. A
// cancellation never repeats the words that it cancels.
pub fn script_for(card: Card, message: Message) -> Script {
  claim if card.content is :wording(at) { result.body == message.wordings[at].text }

  :wording(index) = card.content else return Script {
    heading: "Cancel message {card.number}.",
    body: "Disregard message {card.number}. Do not act on it.",
    ending: "Over.",
  }

  wording = message.wordings[index]
  kind = if card.purpose == :correction { "Correction to message" } else { "Message" }
  sender = if wording.from.is_empty() { "" } else { " from {wording.from}," }
  length = word_count(wording.text).with_noun("word", "words")

  Script {
    heading: "{kind} {card.number}, {card.urgency.name},{sender} {length}.",
    body: wording.text,
    ending: if card.purpose == :correction {
      "Discard the earlier wording. Over."
    } else {
      "Over."
    },
  }
}

pub fn Script.words(self) -> Int {
  word_count(@heading) + word_count(@body) + word_count(@ending)
}

pub fn reading_seconds(words: Int, pace: Pace) -> Int {
  require words >= 0

  // It's the fewest whole seconds that are enough.
  claim (result - seconds_to_answer) * pace >= words * 60
  claim (result - seconds_to_answer - 1) * pace < words * 60

  (words * 60).ceil_div(pace) + seconds_to_answer
}

pub fn seconds_for(card: Card, message: Message, pace: Pace) -> Int {
  reading_seconds(script_for(card, message).words(), pace)
}
