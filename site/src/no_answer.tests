// A card that gets no answer, from one contact to the next.
import test_tabs { BrowserTab, css, open_tab }
import ./pages { begin_correction, expect_refusal, lane, open_card, pile, sleep_through }

with test_tabs

fn read_to_silent_marten(tab: BrowserTab) {
  for target in ["Call Marten now", "Start reading #2", "No answer"] { tab.click(target) }
}

test "a correction that gets no answer is read again at the next contact, and not in this one" {
  tab = open_tab("/")
  read_to_silent_marten(tab)
  expect pile(tab, 3, "sent") == "#2" and tab.is_visible("Nothing is left to read.")
  tab.click("Sign off")

  for _ in 0..2 {
    expect lane(tab, 3) == "#7 | #2 |  |  | #1"
    expect tab.texts(css("#card-2-3 .urgency")) == ["Priority"]
    expect tab.texts(css("#card-2-3 .follow-up")) == ["Correction"]
    expect tab.texts(css("#card-2-3 .no-answer")) == ["no answer"]
    expect tab.texts(css("#card-2-3 time")) == ["45 minutes ago"]
    expect tab.texts(css("#lane-3 .gauge p")) == ["0:38 of 3:00 filled"]
    tab.reload()
  }

  open_card(tab, 2, 3)
  expect tab.texts(css("#trail-3 small"))
    == ["Read 08:37, acknowledged", "Read 09:00, no answer", "Correction queued"]
  tab.click("Close message")
  tab.click("Call Marten now")
  expect tab.texts(css(".up-next .serial")) == ["#2"]
  expect tab.texts(css(".up-next .no-answer")) == ["no answer"]

  // Its second reading waits for an answer of its own.
  for target in ["Start reading #2", "No answer"] { tab.click(target) }
  expect pile(tab, 3, "sent") == "#2" and tab.count(css(".no-answer")) == 0
}

test "going on air queues that station's sent cards again, by urgency and age" {
  tab = open_tab("/")
  tab.click("Mark sent: #6 to Kestrel")
  others = [0, 2, 3].map(id => lane(tab, id))
  tab.click("Call Heron now")
  expect lane(tab, 1) == " | #2 #3 #5 |  |  | #1"
  expect tab.texts(css(".order .gauge p")) == ["2:10 of 3:00 filled"]
  expect [0, 2, 3].map(id => lane(tab, id)) == others
}

test "a late acknowledgment on the console takes the card out of the plan" {
  tab = open_tab("/")
  others = [0, 2, 3].map(id => lane(tab, id))
  tab.click("Call Heron now")
  expect tab.texts(css(".order li:has(.no-answer) .serial")) == ["#3"]
  expect not tab.is_visible("Acknowledged #2 now")
  tab.click("Acknowledged #3 now")
  expect lane(tab, 1) == " | #2 #5 |  |  | #3 #1"
  expect tab.texts(css(".order .gauge p")) == ["1:25 of 3:00 filled"]
  expect [0, 2, 3].map(id => lane(tab, id)) == others
}

test "a late acknowledgment on the board needs no second reading, and can be undone" {
  tab = open_tab("/")
  read_to_silent_marten(tab)
  tab.click("Sign off")
  tab.click("Acknowledged: #2 by Marten")
  expect lane(tab, 3) == "#7 |  |  |  | #2 #1" and tab.is_visible("0 follow-ups open")
  open_card(tab, 2, 3)
  expect tab.texts(css("#trail-3 small"))
    == ["Read 08:37, acknowledged", "Read 09:00, acknowledged"]
  tab.click("Close message")
  tab.click("Undo")
  expect lane(tab, 3) == "#7 | #2 |  |  | #1" and tab.count(css("#card-2-3 .no-answer")) == 1
}

test "a correction ends the offer of a late acknowledgment" {
  tab = open_tab("/")
  read_to_silent_marten(tab)
  tab.click("Sign off")
  begin_correction(tab, 2, 3, "Quarry Lane is closed to all traffic.")
  tab.click("Issue correction")
  expect lane(tab, 3) == "#7 | #2 |  |  | #1"
  expect tab.texts(css("#card-2-3 .text")) == ["Quarry Lane is closed to all traffic."]
  expect tab.texts(css("#card-2-3 .follow-up")) == ["Correction"]
  expect tab.texts(css("#card-2-3 footer button")) == ["Mark sent"]
  tab.click("Call Marten now")
  expect tab.count(css(".no-answer")) == 0 and not tab.is_visible("Acknowledged #2 now")
}

test "it ends even in a tab that hasn't heard of the correction" {
  tab = open_tab("/")
  tab.click("Call Heron now")
  sleep_through(tab, other => {
    begin_correction(other, 3, 1, "No water.")
    other.click("Issue correction")
  })

  expect_refusal(tab, "Acknowledged #3 now")
  open_card(tab, 3, 1)
  expect tab.texts(css("#trail-1 small")) == ["Read 08:41, no answer", "Correction queued"]
}

test "a cancellation that gets no answer comes back too, but a repeat isn't marked" {
  tab = open_tab("/")
  open_card(tab, 3, 1)
  for target in ["Cancel message", "Cancel it", "Close message", "Call Heron now"] {
    tab.click(target)
  }

  for target in ["Read #5 now", "Needs a repeat", "Mark sent: #3 to Heron", "Sign off"] {
    tab.click(target)
  }

  expect lane(tab, 1) == " | #2 #3 #5 |  |  | #1"
  expect tab.texts(css(".slip:has(.no-answer) .text")) == ["Disregard message 3. Do not act on it."]
  expect tab.texts(css("#card-5-1 footer button")) == ["Mark sent"]
}
