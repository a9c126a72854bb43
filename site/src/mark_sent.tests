// Mark sent, for a card that was read from paper.
import test_tabs { BrowserTab, css, open_tab, wait }
import ./pages {
  begin_correction, choose_wording, download_as, expected, gauge, lane, needed, open_card,
  open_file, pile, set_deadline,
}

with test_tabs

fn water_at(time: Int) -> Text {
  "Water truck reaches Mill Bridge at {time}. Bring clean containers, 20 liters a household."
}

fn move_water_to(tab: BrowserTab, time: Int) {
  begin_correction(tab, 3, 2, water_at(time))
  tab.click("Issue correction")
}

test "a station that was read the earlier words from paper is chased" {
  tab = open_tab("/")
  move_water_to(tab, 1600)
  expect tab.is_visible("3 follow-ups open")
  tab.click("Mark sent: #3 to Otter")
  expect lane(tab, 2) == "#7 | #3 |  |  | "
  expect tab.texts(css(".wordings .words")) == [water_at(1400), water_at(1600)]
  choose_wording(tab, 1)

  expect lane(tab, 2) == "#7 | #3 |  |  | " and tab.is_visible("4 follow-ups open")
  expect tab.texts(css("#card-3-2 .follow-up")) == ["Correction"]
  expect tab.texts(css("#card-3-2 .length")) == ["0:49"]
  expect tab.texts(css("#card-3-2 .text")) == [water_at(1600)]
  expect tab.texts(css("#card-3-2 footer button")) == ["Mark sent"]
  open_card(tab, 3, 2)
  expect tab.texts(css("#trail-2 li *"))
    == ["Wording 1", "Read 09:00, no answer", "Wording 2", "Correction queued"]
}

// The operator knows only the words on the paper, and takes every offer that the page makes.
// Kestrel had acknowledged the first wording, Heron hadn't answered, and Otter hadn't been read it.
test "whatever was read from paper, a station is chased unless it has the current words" {
  set_time_limit(120s)
  (id, corrections) = (each(0..3), each(0..3))
  times = List.filled_by(corrections + 1, i => 1400 + 200 * i)
  read = each(0..times.size)
  call_sign = ["Kestrel", "Heron", "Otter"][id]

  tab = open_tab("/")
  for time in times[1..] { move_water_to(tab, time) }
  if tab.is_visible("Repeat #3 to {call_sign}") { tab.click("Repeat #3 to {call_sign}") }
  tab.click("Mark sent: #3 to {call_sign}")
  if tab.texts(css(".wordings .words")).find(water_at(times[read])) is some(at) {
    choose_wording(tab, at + 1)
  }

  acknowledge = "Acknowledged: #3 by {call_sign}"
  if tab.is_visible(acknowledge) { tab.click(acknowledge) }

  has_the_truth = read == corrections
  expect tab.attribute(css("#card-3-{id}"), "data-stage")
    == if has_the_truth { "acknowledged" } else { "queued" }
  if not has_the_truth {
    expect tab.texts(css("#card-3-{id} .follow-up")) == ["Correction"]
  }

  open_card(tab, 3, id)
  expect tab.texts(css("#trail-{id} [data-answer] b")).last() == "Wording {read + 1}"
}

test "closing the question records nothing, and nor does a double press or Enter" {
  tab = open_tab("/")
  move_water_to(tab, 1600)
  saved = tab.stored(:unsent, "desk")
  tab.double_click("Mark sent: #3 to Otter")
  expect tab.is_focused(css("dialog h2"))
  tab.press("enter")
  tab.click("Close")
  tab.click("Mark sent: #3 to Otter")
  tab.press("escape")
  expect tab.count(css(".wordings")) == 0 and tab.stored(:unsent, "desk") == saved
  expect tab.is_focused("Mark sent: #3 to Otter")
}

test "choosing the current wording sends the card, and a single wording asks nothing" {
  tab = open_tab("/")
  move_water_to(tab, 1600)
  tab.click("Mark sent: #3 to Otter")
  expect tab.texts(css(".wordings b")) == ["Wording 1, replaced", "Wording 2, current"]
  expect tab.texts(css(".wordings small")) == ["From Water team", "From Water team"]
  choose_wording(tab, 2)
  expect lane(tab, 2) == "#7 |  |  | #3 | " and tab.count(css("#card-3-2 .follow-up")) == 0
  expect tab.is_visible("3 follow-ups open") and tab.is_focused(css("#card-3-2"))
  tab.click("Mark sent: #6 to Kestrel")
  expect pile(tab, 0, "sent") == "#6" and tab.count(css(".wordings")) == 0
}

test "a cancellation asks nothing, and nor does the console" {
  tab = open_tab("/")
  open_card(tab, 2, 3)
  for target in ["Cancel message", "Cancel it", "Close message"] { tab.click(target) }
  tab.click("Mark sent: #2 to Marten")
  expect pile(tab, 3, "sent") == "#2"
  move_water_to(tab, 1600)
  tab.click("Call Otter now")
  tab.click("Start reading #3")
  expect pile(tab, 2, "sent") == "#3" and tab.count(css(".wordings")) == 0
}

test "an earlier wording uses none of a contact, and ends the offer of a late acknowledgment" {
  tab = open_tab("/")
  for target in ["Call Marten now", "Start reading #2", "Sign off", "Call Marten now"] {
    tab.click(target)
  }

  expect tab.is_visible("Acknowledged #2 now")
  tab.click("Mark sent: #2 to Marten")
  choose_wording(tab, 1)
  expect tab.is_visible("Start reading #2")
  expect tab.texts(css(".order .gauge p")) == ["0:38 of 3:00 filled"]
  expect tab.count(css(".no-answer")) == 0 and not tab.is_visible("Acknowledged #2 now")
}

test "words that another tab replaces while the question is open are chased" {
  (operator, writer) = (open_tab("/"), open_tab("/"))
  move_water_to(operator, 1600)
  operator.click("Mark sent: #3 to Otter")
  wait(1s)
  move_water_to(writer, 1800)
  wait(1s)
  choose_wording(operator, 2)
  open_card(operator, 3, 2)
  expect operator.texts(css("#trail-2 li *"))
    == ["Wording 2", "Read 09:00, no answer", "Wording 3", "Correction queued"]
}

test "if another tab withdraws the card meanwhile, the operator is told that nothing is recorded" {
  (operator, writer) = (open_tab("/"), open_tab("/"))
  move_water_to(operator, 1600)
  operator.click("Mark sent: #3 to Otter")
  wait(1s)
  open_card(writer, 3, 2)
  for target in ["Cancel message", "Cancel it"] { writer.click(target) }
  wait(1s)
  choose_wording(operator, each(1, 2))
  expect operator.is_visible("That wasn't done, because the desk has changed meanwhile.")
  expect lane(operator, 2) == "#7 |  |  |  | "
}

test "an emergency that was read from paper is chased as one, though its correction is routine" {
  tab = open_tab("/")
  begin_correction(tab, 6, 0, "Helicopter is not coming")
  for target in ["Routine", "Issue correction"] { tab.click(target) }
  expect tab.texts(css("#lane-0 .queued .serial")) == ["#5", "#4", "#6"]
  tab.reload()
  tab.click("Mark sent: #6 to Kestrel")

  if each(true, false) {
    choose_wording(tab, 1)
    expect tab.texts(css("#card-6-0 :is(.urgency, .follow-up, .length)"))
      == ["Emergency", "Correction", "0:33"]
    expect expected(tab, 0, [6, 5, 4]) == "09:05 09:06 09:35"
    expect gauge(tab, 0) == "1:09 of 2:00 filled"
  } else {
    choose_wording(tab, 2)
    expect pile(tab, 0, "sent") == "#6" and tab.texts(css("#card-6-0 .urgency")) == ["Routine"]
  }
}

test "each replaced wording keeps its own urgency and deadline, even through a backup" {
  tab = open_tab("/")
  set_deadline(tab, 6, 0, "09:20")
  begin_correction(tab, 6, 0, "Helicopter lands at noon")
  for target in ["Priority", "Clear the deadline", "Issue correction"] { tab.click(target) }
  begin_correction(tab, 6, 0, "Helicopter is not coming")
  tab.type("Needed by (UTC)", "11:00")
  for target in ["Routine", "Issue correction"] { tab.click(target) }
  download_as(tab, "desk.json")
  open_file(tab, "desk.json")
  tab.click("Replace desk")

  for (wording, urgency, deadline) in [(2, "Priority", "11:00"), (1, "Emergency", "09:20")] {
    tab.click("Mark sent: #6 to Kestrel")
    choose_wording(tab, wording)
    expect tab.texts(css("#card-6-0 :is(.urgency, .follow-up)")) == [urgency, "Correction"]
    expect needed(tab, 6, 0) == deadline
  }
}
