// The desk, as it's saved in this browser. Other files change it only through the functions here.
import json { Json }
import storage
import widgets/toasts
import ./direction { isolated }
import ./rules/backup
import ./rules/cards { Card }
import ./rules/desk { Desk, keeps_the_others, takes_nothing_back }
import ./rules/example
import ./rules/lanes { lanes_of }
import ./rules/message { Answer, Form, Message, Reading, StationId }
import ./rules/script { reading_seconds }
import ./rules/station { Station }

data Saved { desk: Desk, is_practice: Bool = false }
Saved is Json

var first_visit = Saved { desk: example.practice_desk(Clock.now()), is_practice: true }

// The area `:unsent` outlasts a killed browser, which matters where the power may fail.
live store = storage.slot("desk", @first_visit, area: :unsent, shows_notice: false)

live shown = if @is_unreadable { @first_visit } else { @store.value }

pub live desk = @shown.desk
pub live lanes = lanes_of(@desk)
pub live can_write = @desk.stations.any(station => not station.has_stood_down)
pub live is_practice = @shown.is_practice

// A desk that replaces unreadable text is the one in use, even if it couldn't be saved.
pub live is_unreadable = @store.is_unreadable and not @has_save_failed
pub live has_save_failed = @store.has_failed

pub fn call_sign(id: StationId) -> Text { @desk.stations.get(id)?.call_sign else "" }

// The messages of which a backup may lose something. The practice desk has none worth a warning.
pub fn forgotten_by(other: Desk) -> List<Int> {
  @store.read_again()  // A tab that has been asleep may have missed a save.
  if @is_practice { [] } else { backup.forgotten_by(@desk, other) }
}

// This and `replace_desk` are all that may write to the store. No claim can see inside it, so keep
// each of them this short.
fn save_change<E>(make_change: pure fn(edit Desk) fails E) {
  @store.read_again()  // A tab that has been asleep may have missed a save.

  // The practice desk stands in for one that can't be read, and must not be saved over it.
  if @is_unreadable {
    @first_visit.change_desk(make_change)
  } else {
    @store.change(saved => saved.change_desk(make_change))
  }
}

pub fn replace_desk(desk: Desk, is_practice: Bool) { @store.set(Saved { desk, is_practice }) }

fn Saved.change_desk<E>(edit self, make_change: pure fn(edit Desk) fails E) {
  // This is proved of each change that the page makes, including any that's added later.
  claim takes_nothing_back(old @desk, @desk)
  claim never panics except [reading_seconds]

  make_change(edit @desk)
}

const not_done = "That wasn't done, because the desk has changed meanwhile."
const not_undone = "That can't be undone, because the card has moved on since."

// Returns whether the change was made. The page offers only what the desk allows, so a refusal
// means that the desk was changed in another tab, or that a button was pressed twice.
fn change<E>(make_change: pure fn(edit Desk) fails E, refusal: Str = not_done) -> ignorable Bool {
  save_change(make_change) catch _ {
    toasts.show(refusal, kind: :warning)
    return false
  }

  true
}

// Each of the functions below claims that it asks the desk for what it was asked for, and each
// change to a message claims that it leaves the others alone.

pub fn write(form: Form, releases: Bool) -> Bool {
  claim Desk.draft(form: form) called
  claim if result {
    any Desk.draft(_, drafted, _) returned number {
      drafted == form and (not releases or Desk.release(number: number) returned _)
    }
  }

  now = Clock.now()
  change(it => {
    claim (old it.messages).is_prefix_of(it.messages)
    claim releases or Desk.release never called

    number = it.draft(form, now)
    if releases { it.release(number, now) }
  })
}

pub fn revise(number: Int, seen: Message, form: Form, releases: Bool) -> Bool {
  claim Desk.revise(number: number) called
  claim if result {
    Desk.revise(number: number, seen: seen, form: form) returned _
  }

  claim if result and releases { Desk.release(number: number) returned _ }

  now = Clock.now()
  change(it => {
    claim keeps_the_others(old it, it, number)
    claim releases or Desk.release never called

    it.revise(number, seen, form, now)
    if releases { it.release(number, now) }
  })
}

pub fn set_discarded(number: Int, is_discarded: Bool) -> ignorable Bool {
  claim Desk.set_discarded(number: number) called
  claim if result {
    Desk.set_discarded(number: number, is_discarded: is_discarded) returned _
  }

  change(it => {
    claim keeps_the_others(old it, it, number)

    it.set_discarded(number, is_discarded)
  })
}

pub fn release(number: Int) {
  claim Desk.release(number: number) called

  now = Clock.now()
  change(it => {
    claim keeps_the_others(old it, it, number)

    it.release(number, now)
  })
}

pub fn send(card: Card) {
  claim Desk.send(number: card.number, station: card.station, content: card.content) called

  now = Clock.now()
  change(it => {
    claim keeps_the_others(old it, it, card.number) and Desk.send.calls.size == 1

    it.send(card.number, card.station, card.content, now)
  })
}

pub fn record_replaced(card: Card, index: Size) {
  claim Desk.record_replaced(number: card.number, station: card.station, index: index) called

  now = Clock.now()
  change(it => {
    claim keeps_the_others(old it, it, card.number) and Desk.record_replaced.calls.size == 1

    it.record_replaced(card.number, card.station, index, now)
  })
}

fn answer(card: Card, seen: Reading, answer: Answer, refusal: Str = not_done) -> ignorable Bool {
  claim Desk.answer(number: card.number) called
  claim if result {
    Desk.answer(
      number: card.number,
      station: card.station,
      content: card.content,
      answer: answer,
      seen: some(seen),
    ) returned _
  }

  now = Clock.now()
  change(it => {
    claim keeps_the_others(old it, it, card.number) and Desk.answer.calls.size == 1

    it.answer(card.number, card.station, card.content, answer, now, seen: seen)
  }, refusal: refusal)
}

// The station asks for the card that is being read to be read again. This has no Undo.
pub fn repeat_on_air(card: Card) {
  claim last_reading returned none or answer(card: card, answer: :needs_repeat) called

  if last_reading(card) is some(seen) { answer(card, seen, :needs_repeat) }
}

// A wrong click on either of these changes whether a message is delivered, so each has an Undo.
pub fn acknowledge(card: Card) {
  claim answer_with_undo(card: card, given: :acknowledged) called

  answer_with_undo(
    card,
    :acknowledged,
    "{isolated(call_sign(card.station))} acknowledged #{card.number}.",
  )
}

pub fn repeat_from_board(card: Card) {
  claim answer_with_undo(card: card, given: :needs_repeat) called

  answer_with_undo(
    card,
    :needs_repeat,
    "#{card.number} is queued again for {isolated(call_sign(card.station))}.",
  )
}

action answer_with_undo(card: Card, given: Answer, notice: Text) {
  overlap if running

  claim last_reading returned none or answer(card: card, answer: given) called

  before = last_reading(card) else return
  if not answer(card, before, given) { return }
  kind: toasts.Kind = if given == :acknowledged { :success } else { :info }
  if not await toasts.show_with_button(notice, "Undo", kind: kind) { return }
  answer(card, Reading { ..before, answer: given }, before.answer, refusal: not_undone)
}

fn last_reading(card: Card) -> Reading? { @desk.message(card.number)?.last_read_to(card.station) }

pub fn give_up(card: Card, seen: Message) {
  claim Desk.give_up(number: card.number, station: card.station) called

  now = Clock.now()
  change(it => {
    claim keeps_the_others(old it, it, card.number) and Desk.give_up.calls.size == 1

    it.give_up(card.number, card.station, seen, now)
  })
}

pub fn queue_again(card: Card, seen: Message) {
  claim Desk.queue_again(number: card.number, station: card.station) called

  now = Clock.now()
  change(it => {
    claim keeps_the_others(old it, it, card.number) and Desk.queue_again.calls.size == 1

    it.queue_again(card.number, card.station, seen, now)
  })
}

pub fn cancel(number: Int) -> Bool {
  claim Desk.cancel(number: number) called
  claim if result { Desk.cancel(number: number) returned _ }

  now = Clock.now()
  change(it => {
    claim keeps_the_others(old it, it, number)

    it.cancel(number, now)
  })
}

pub fn open_contact(station: StationId) {
  claim Desk.open_contact(station: station) called

  now = Clock.now()
  change(it => it.open_contact(station, now))
}

pub fn move_on() {
  claim Desk.move_on called

  change(it => it.move_on())
}

pub fn sign_off() {
  claim Desk.sign_off called

  now = Clock.now()
  change(it => it.sign_off(now))
}

pub fn add_station(station: Station) -> Bool {
  claim Desk.add_station(station: station) called

  change(it => it.add_station(station))
}

pub fn change_station(id: StationId, seen: Station, station: Station) -> Bool {
  claim Desk.change_station(id: id, seen: seen, station: station) called

  change(
    it => it.change_station(id, seen, station),
    refusal: "This station has been changed in another tab. Close the form and open it again.",
  )
}
