import ./helpers { correct, form, noon, overdue_desk, queue, set_deadline, three_stations }

test "a message can't name a station that isn't on the desk" {
  var desk = three_stations()
  expect desk.draft(form("Ten tents", [3]), noon) fails Stale.unknown
  expect desk.cancel(1, noon) fails Stale.unknown
}

test "a correction that was begun before another one is refused" {
  var desk = three_stations()
  queue(edit desk, "Ten tents", [0])
  seen = copy desk.messages[0]
  correct(edit desk, 1, "Two tents")
  expect desk.revise(1, seen, form("Ten cots", [0]), noon) fails Stale.changed_elsewhere
  expect desk.messages[0].wording().text == "Two tents"
}

test "a desk is read back as it was saved, but not if a station has gone missing" {
  var desk = three_stations()
  queue(edit desk, "Ten tents", [2])
  desk.send(1, 2, :wording(0), noon)
  saved = json.encode(desk)
  expect json.try_decode<Desk>(saved) == desk
  expect json.try_decode<Desk>(saved.replace(`"station":2`, `"station":3`)) is none
  expect json.try_decode<Desk>(saved.replace(`"wording":0`, `"wording":1`)) is none
}

test "a contact that's opened late is shorter, and signing off moves on to the next" {
  var desk = three_stations()
  desk.open_contact(0, noon + 10m + 45s)
  expect desk.contact?.seconds == 75
  expect desk.open_contact(1, noon + 11m) fails Stale.changed_elsewhere
  desk.sign_off(noon + 11m)
  expect desk.next_start(0, noon + 11m) == noon + 40m
  desk.open_contact(0, noon + 11m)
  expect desk.contact?.seconds == 120
}

test "signing off gives up only a contact that had begun when the operator went on air" {
  (opened, ended, next) = each(
    (10m - 1ms, 11m, 10m),
    (10m, 11m, 40m),
    (10m, 41m, 40m),
    (41m, 11m, 40m),  // The clock was set back during this call.
  )

  var desk = three_stations()
  desk.open_contact(0, noon + opened)
  desk.sign_off(noon + ended)
  expect desk.next_start(0, noon + ended) == noon + next
  expect desk.next_start(0, noon + 41m) == noon + 40m
}

test "a sign-off that an earlier version saved still ends its contact" {
  signed_off = `"signed_off_at":[[0,"2027-01-15T12:00:30.000Z"]]`
  desk = json.decode<Desk>(earlier_desk.replace(`"signed_off_at":[]`, signed_off))
  expect desk.next_start(0, noon + 1m) == noon + 30m
}

test "only what is read to the station on the air uses up its contact" {
  var desk = three_stations()
  queue(edit desk, "Ten tents", [0, 1])
  desk.open_contact(0, noon)
  desk.send(1, 0, :wording(0), noon)
  desk.send(1, 1, :wording(0), noon)
  desk.answer(1, 1, :wording(0), :acknowledged, noon)
  expect desk.contact?.spent == 20 and desk.contact?.reading?.number == 1
  desk.answer(1, 0, :wording(0), :acknowledged, noon)
  expect desk.contact?.reading is none
}

// Returns the events that have been logged since the log had `size` entries.
fn events_since(desk: Desk, size: Int) -> List<Text> {
  desk.log[size..].map(entry => "{entry.event.name}")
}

test "the log tells each answer from the others, and says delivered only as that comes true" {
  var desk = three_stations()
  queue(edit desk, "Ten tents", [0])
  desk.send(1, 0, :wording(0), noon)
  for answer in [Answer.needs_repeat, :acknowledged, :acknowledged, :awaited] {
    desk.answer(1, 0, :wording(0), answer, noon)
  }

  expect events_since(desk, 2)
    == ["repeat_queued", "acknowledged", "delivered", "acknowledged", "unanswered"]
}

test "the log has a dropped station, a new urgency and a cancellation" {
  var desk = three_stations()
  queue(edit desk, "Ten tents", [0, 1])
  desk.send(1, 0, :wording(0), noon)
  desk.answer(1, 0, :wording(0), :acknowledged, noon)

  desk.revise(1, copy desk.messages[0], form("Ten tents", [0]), noon)
  expect events_since(desk, 3) == ["rerouted", "withdrawn", "delivered"]
  desk.revise(1, copy desk.messages[0], form("Ten tents", [0], urgency: :priority), noon)
  expect events_since(desk, 6) == ["rerouted"]
  desk.cancel(1, noon)
  expect events_since(desk, 7) == ["canceled", "follow_up_queued"]
}

test "a new deadline is logged and saved, and can't be undone by a form that didn't see it" {
  var desk = three_stations()
  queue(edit desk, "Ten tents", [0])
  seen = copy desk.messages[0]
  set_deadline(edit desk, 1, noon + 1h)
  expect events_since(desk, 1) == ["rescheduled"]
  expect desk.revise(1, seen, form("Ten cots", [0]), noon) fails Stale.changed_elsewhere
  desk.send(1, 0, :wording(0), noon)
  correct(edit desk, 1, "Two tents")
  expect json.try_decode<Desk>(json.encode(desk)) == desk
}

test "a card can be read in a contact that a damaged backup says is used up many times over" {
  var desk = three_stations()
  queue(edit desk, "Ten tents", [0])
  desk.open_contact(0, noon)
  desk = json.decode<Desk>(json.encode(desk).replace(`"spent":0`, `"spent":72057594037927936`))
  desk.send(1, 0, :wording(0), noon)
  expect desk.messages[0].readings.size == 1
}

test "each card that a contact queues again is logged, once" {
  var desk = three_stations()
  for _ in 0..3 { queue(edit desk, "Ten tents", [0, 1]) }
  for number in 1..=3 { desk.send(number, 0, :wording(0), noon) }
  desk.send(2, 1, :wording(0), noon)
  desk.answer(1, 0, :wording(0), :acknowledged, noon)
  correct(edit desk, 3, "Two tents")

  size = desk.log.size
  desk.open_contact(0, noon)
  desk.sign_off(noon)
  expect events_since(desk, size) == ["on_air", "repeat_queued", "off_air"]
  expect desk.log[size + 1]
    == Entry { at: noon, event: :repeat_queued, number: 2, station: 0, content: :wording(0) }
}

// This was written before a reading could lapse. Alder is on the air, and hasn't answered #1.
const earlier_desk =
  `{"stations":[{"call_sign":"Alder","place":"Upriver","schedule":{"at":"00:00:00",`
    + `"interval":"half_hourly","minutes":2},"pace":60,"has_stood_down":false}],"messages":[{`
    + `"phase":"released","urgency":"routine","to":[0],"wordings":[{"from":"Clinic",`
    + `"text":"Ten tents"}],"readings":[{"station":0,"content":{"wording":0},"urgency":"routine",`
    + `"at":"2027-01-15T12:00:00.000Z","answer":"awaited"}],"filed_at":"2027-01-15T12:00:00.000Z"}],`
    + `"contact":{"station":0,"opened_at":"2027-01-15T12:00:00.000Z","seconds":120,"spent":20,`
    + `"reading":{"number":1,"content":{"wording":0},"since":"2027-01-15T12:00:00.000Z"}},"log":[`
    + `{"at":"2027-01-15T12:00:00.000Z","event":"queued","number":1,"content":{"wording":0}},`
    + `{"at":"2027-01-15T12:00:00.000Z","event":"on_air","station":0},`
    + `{"at":"2027-01-15T12:00:00.000Z","event":"sent","number":1,"station":0,`
    + `"content":{"wording":0}}],"signed_off_at":[]}`

test "a desk that an earlier version saved still opens, and its sent card is queued again" {
  var desk = json.decode<Desk>(earlier_desk)
  expect json.encode(desk) == earlier_desk and desk.messages[0].given_up.is_empty()
  expect card_for(desk.messages[0], 1, 0)?.stage == :sent
  expect card_for(desk.messages[0], 1, 0)?.needed_by is none
  desk.sign_off(noon)
  expect card_for(desk.messages[0], 1, 0)?.stage == :queued
  expect json.try_decode<Desk>(json.encode(desk)) == desk
}

test "words that an earlier version replaced are read from paper at their message's urgency" {
  corrected = earlier_desk
    .replace(`"text":"Ten tents"}`, `"text":"Ten tents"},{"from":"Clinic","text":"Two tents"}`)
    .replace(`"released","urgency":"routine"`, `"released","urgency":"welfare"`)

  var desk = json.decode<Desk>(corrected)
  desk.record_replaced(1, 0, 0, noon)
  expect desk.messages[0].last_read_to(0)?.urgency == :welfare
}

test "a reading of replaced words is logged, and leaves the contact as it was" {
  var desk = three_stations()
  queue(edit desk, "Ten tents", [0])
  correct(edit desk, 1, "Two tents")
  desk.open_contact(0, noon)
  (contact, size) = (copy desk.contact, desk.log.size)
  for _ in 0..2 { desk.record_replaced(1, 0, 0, noon) }
  expect desk.contact == contact
  expect events_since(desk, size) == ["sent", "follow_up_queued", "sent"]
  expect desk.log[size].content == :wording(0) and desk.log[size + 1].content == :wording(1)
}

test "a card can't be given up while it's on the air, and no contact queues it again" {
  var desk = overdue_desk()
  desk.open_contact(0, noon)
  desk.send(1, 0, :wording(0), noon)
  expect desk.give_up(1, 0, copy desk.messages[0], noon) fails Refusal.must_be_kept
  expect desk.may_give_up(1, 1, noon) and not desk.may_give_up(2, 1, noon)

  desk.move_on()
  size = desk.log.size
  desk.give_up(1, 0, copy desk.messages[0], noon)
  desk.sign_off(noon)
  desk.open_contact(0, noon)
  desk.queue_again(1, 0, copy desk.messages[0], noon)
  expect events_since(desk, size) == ["given_up", "off_air", "on_air", "queued_again"]
  expect desk.log[size]
    == Entry { at: noon, event: :given_up, number: 1, station: 0, content: :wording(0) }
}

test "a card that has moved on isn't given up, though another station's may have" {
  var desk = overdue_desk()
  seen = copy desk.messages[0]
  desk.send(1, 0, :wording(0), noon)
  expect desk.give_up(1, 0, seen, noon) fails Stale.changed_elsewhere
  desk.answer(1, 0, :wording(0), :needs_repeat, noon)
  expect desk.give_up(1, 0, seen, noon) fails Stale.changed_elsewhere

  desk.give_up(1, 1, seen, noon)
  expect desk.give_up(1, 1, seen, noon) fails Stale.changed_elsewhere
  correct(edit desk, 1, "Two tents")
  expect desk.give_up(1, 1, seen, noon) fails Stale.changed_elsewhere
}

test "a card that has been given up anew isn't queued again by a screen that didn't see it" {
  var desk = overdue_desk()
  desk.give_up(1, 0, copy desk.messages[0], noon)
  seen = copy desk.messages[0]
  desk.queue_again(1, 0, seen, noon)
  expect desk.queue_again(1, 0, seen, noon) fails Stale.changed_elsewhere
  desk.give_up(1, 0, copy desk.messages[0], noon + 1m)
  expect desk.queue_again(1, 0, seen, noon) fails Stale.changed_elsewhere
}

test "a card that's given up is saved, but a backup can't have given up a follow-up" {
  var desk = overdue_desk()
  desk.send(1, 0, :wording(0), noon)
  correct(edit desk, 1, "Two tents")
  desk.give_up(1, 1, copy desk.messages[0], noon)
  saved = json.encode(desk)
  expect json.try_decode<Desk>(saved) == desk
  for station in [0, 2, 3] {
    expect json.try_decode<Desk>(saved.replace(`"given_up":[[1,`, `"given_up":[[` + "{station},"))
      is none
  }
}
