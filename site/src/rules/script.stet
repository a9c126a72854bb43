// The words that the operator says for a card, and how long they take.
import unicode
import ./cards { Card, card_for }
import ./message { Message, StationId }
import ./station { Pace }

// This allows for the station to answer before the next message begins.
pub const seconds_to_answer = 10

pub data Script { heading: Text, body: Text, ending: Text }

pub fn word_count(text: Str) -> Size { unicode.words(text).size }

// Spaces and line breaks can't be heard, so a change to them alone mustn't count as a correction.
pub fn tidy(text: Str) -> Text {
  // No word is lost or changed. It's only tested, since `unicode.words` claims too little for a
  // proof.
  tested claim unicode.words(result) == unicode.words(text)

  unicode.words(text).join(" ")
}

// A correction gives the whole new text, since the station may have missed the old one. A
// cancellation never repeats the words that it cancels.
pub fn script_for(card: Card, message: Message) -> Script {
  require card.content is not :wording(at) or at < message.wordings.size

  claim if card.content is :wording(at) { result.body == message.wordings[at].text }

  // A cancellation names its own message, and says nothing else.
  claim if card.content == :cancellation {
    result.heading == "Cancel message {card.number}."
      and result.body == "Disregard message {card.number}. Do not act on it."
      and result.ending == "Over."
  }

  // Any other card names its own message too, and only a correction says that it is one.
  claim if card.content is :wording(at) {
    is_correction = card.purpose == :correction
    called = if is_correction { "Correction to message" } else { "Message" }
    from = message.wordings[at].from
    sender = if from.is_empty() { "" } else { " from {from}," }
    length = unicode.words(result.body).size.with_noun("word", "words")
    result.heading == "{called} {card.number}, {card.urgency.name},{sender} {length}."
      and result.ending
        == if is_correction { "Discard the earlier wording. Over." } else { "Over." }
  }

  heading = heading_for(card, message, name => name)
  :wording(index) = card.content else return Script {
    heading,
    body: "Disregard message {card.number}. Do not act on it.",
    ending: "Over.",
  }

  ending = if card.purpose == :correction { "Discard the earlier wording. Over." } else { "Over." }
  Script { heading, body: message.wordings[index].text, ending }
}

// `written` gives the sender's name as it's to appear, since a screen has to set it apart.
pub fn heading_for(card: Card, message: Message, written: fn(Str) -> Text) -> Text {
  :wording(index) = card.content else return "Cancel message {card.number}."
  wording = message.wordings[index]
  kind = if card.purpose == :correction { "Correction to message" } else { "Message" }
  sender = if wording.from.is_empty() { "" } else { " from {written(wording.from)}," }
  length = word_count(wording.text).with_noun("word", "words")
  "{kind} {card.number}, {card.urgency.name},{sender} {length}."
}

pub fn Script.words(self) -> Int {
  word_count(@heading) + word_count(@body) + word_count(@ending)
}

pub fn reading_seconds(words: Int, pace: Pace) -> Int {
  require words >= 0

  // It's the fewest whole seconds that are enough.
  claim (result - seconds_to_answer) * pace >= words * 60
  claim (result - seconds_to_answer - 1) * pace < words * 60

  (words * 60).ceil_div(pace) + seconds_to_answer
}

pub fn seconds_for(card: Card, message: Message, pace: Pace) -> Int {
  spec said = script_for(card, message)
  spec words = unicode.words(said.heading).size
    + unicode.words(said.body).size
    + unicode.words(said.ending).size

  // It's just enough for the whole script at the station's pace, and ten seconds for the answer.
  claim (result - 11) * pace < words * 60 <= (result - 10) * pace

  reading_seconds(script_for(card, message).words(), pace)
}

// A station is never read words that have been replaced, or that are no longer meant for it.
pub proof fn only_current_words_are_read(message: Message, number: Int, station: StationId) {
  claim if card_for(message, number, station) is some(card)
      and card.stage == :queued
      and script_for(card, message) returns said {
    if message.phase == :released and message.to.has(station) {
      message.wordings.last()?.text == said.body
    } else {
      said.body == "Disregard message {number}. Do not act on it."
    }
  }
}

// A station can't take the cancellation of one message for that of another.
pub proof fn cancellations_differ(a: Card, b: Card, message_a: Message, message_b: Message) {
  require a.content == :cancellation and b.content == :cancellation and a.number != b.number

  claim if script_for(a, message_a) returns first and script_for(b, message_b) returns second {
    first.heading != second.heading and first.body != second.body
  }
}
