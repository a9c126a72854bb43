import test_tabs { BrowserTab, css, open_tab, wait }
import ./pages { begin_correction, choose_wording, expected, lane, open_card, pile, wait_until }

with test_tabs

test "a contact goes through its plan, and leaves the rest for later" {
  tab = open_tab("/")
  wait(4m)
  tab.click("Go on air")
  expect tab.texts(css(".countdown *")) == ["Time left", "2:00"]
  expect tab.texts(css(".order li small")) == ["0:40", "0:36", "no room, 0:54"]
  expect tab.is_visible("It counts as sent from the moment you start.")

  tab.click("Start reading #6")
  expect pile(tab, 0, "sent") == "#6"
  expect tab.texts(css(".prompter p")) == [
    "Message 6, emergency, from Air desk, 16 words.",
    "Helicopter lands on the football field in 40 minutes for two stretcher patients. Clear the field.",
    "Over.",
  ]

  wait(40s)
  tab.click("They acknowledged")
  tab.click("Start reading #5")
  wait(36s)
  tab.click("No answer")
  expect tab.is_visible("That's all that fits in this contact.")
  expect tab.texts(css(".unanswered .serial")) == ["#5"]
  tab.click("Sign off")
  expect lane(tab, 0) == " | #5 #4 |  |  | #6 #3"
  expect tab.texts(css(".next h2 .call-sign")) == ["Heron"]
}

test "the prompter keeps the station's pace, even over a reload" {
  tab = open_tab("/")
  tab.click("Go on air")
  tab.click("Start reading #6")
  expect tab.texts(css(".now")) == ["Message"]

  // At 50 words a minute, ten words take 12 seconds.
  wait(12500ms)
  tab.reload()
  expect tab.texts(css(".now")) == ["on"]
  wait(17s)
  expect tab.texts(css(".now")) == ["Over."]
}

test "a correction stops the reading, and chases it in the same contact" {
  tab = open_tab("/")
  tab.click("Go on air")
  tab.click("Start reading #6")
  begin_correction(tab, 6, 0, "The helicopter is not coming.")
  tab.click("Issue correction")
  expect tab.is_visible("Stop reading") and not tab.has_text(css("main"), "football")
  tab.click("Go on")
  tab.click("Start reading #6")
  expect tab.texts(css(".prompter p")) == [
    "Correction to message 6, emergency, from Air desk, 5 words.",
    "The helicopter is not coming.",
    "Discard the earlier wording. Over.",
  ]
}

test "a repeat takes time from the cards behind it" {
  tab = open_tab("/")
  tab.click("Go on air")
  for _ in 0..2 {
    tab.click("Start reading #6")
    wait(40s)
    tab.click("Needs a repeat")
  }

  expect pile(tab, 0, "planned") == "#6" and pile(tab, 0, "waiting") == "#5 #4"
  expect tab.texts(css(".order .gauge p")) == ["2:00 of 2:00 filled, 2 left for later"]
}

test "signing off in the middle of a reading keeps the reading, and queues the card again" {
  tab = open_tab("/")
  tab.click("Call Heron now")
  expect tab.is_disabled("Call Otter now")
  tab.click("Read #5 now")
  tab.click("Sign off")
  expect lane(tab, 1) == " | #2 #3 #5 |  |  | #1"
  open_card(tab, 5, 1)
  expect tab.texts(css("#trail-1 small")) == ["Read 09:00, no answer", "Queued"]
}

test "a late start has less time, and the console says when it has run out" {
  tab = open_tab("/")
  wait(5m)
  tab.click("Go on air")
  expect pile(tab, 0, "planned") == "#6"
  wait(65s)
  expect tab.texts(css(".countdown *")) == ["Over time by", "0:05"]
  expect tab.is_visible("It takes 0:40, which is more than is left.")
}

test "a cancellation in another tab stops the reading, and is the next thing to be read" {
  (operator, writer) = (open_tab("/"), open_tab("/"))
  open_card(writer, 6, 0)
  writer.click("Cancel message")
  operator.click("Go on air")
  operator.click("Start reading #6")
  wait(1s)
  expect writer.texts(css(".effect")) == ["Cancellation queued"]
  writer.click("Cancel it")
  wait(1s)
  expect operator.is_visible("Stop reading") and not operator.is_visible("They acknowledged")
  operator.click("Go on")
  expect operator.texts(css(".up-next .preview")) == ["Disregard message 6. Do not act on it."]
}

test "a late acknowledgment is recorded during a contact, for its own card alone" {
  tab = open_tab("/")
  tab.click("Call Heron now")
  tab.click("Read #5 now")
  tab.click("Acknowledged #3 now")
  expect lane(tab, 1) == " | #2 |  | #5 | #3 #1"
  expect tab.is_visible("They acknowledged")
}

test "marking another card sent doesn't change the card that is being read" {
  tab = open_tab("/")
  tab.click("Go on air")
  tab.click("Start reading #6")
  tab.click("Mark sent: #5 to Kestrel")
  expect tab.texts(css(".prompter p"))[0] == "Message 6, emergency, from Air desk, 16 words."
  wait(76s)
  tab.press("a")
  expect lane(tab, 0) == " |  | #4 | #5 | #6 #3"
}

fn running_order(tab: BrowserTab) -> Text { tab.texts(css(".order .serial")).join(" ") }

test "a stopped reading stays on the air until its message is answered, and takes no time" {
  tab = open_tab("/")
  for target in ["Go on air", "Start reading #6"] { tab.click(target) }
  wait_until("09:00:10")
  begin_correction(tab, 6, 0, "Helicopter is not coming")
  tab.click("Issue correction")
  expect tab.is_visible("Stop reading") and running_order(tab) == "#6 #5 #4"
  expect tab.texts(css(".order .gauge p")) == ["1:19 of 2:00 filled, 1 left for later"]

  tab.click("Mark sent: #6 to Kestrel")
  choose_wording(tab, 2)
  expect pile(tab, 0, "sent") == "#6"
  expect tab.is_visible("Stop reading") and running_order(tab) == "#5 #4"
  expect tab.texts(css(".order .gauge p")) == ["1:40 of 2:00 filled"]

  tab.click("Acknowledged: #6 by Kestrel")
  expect not tab.is_visible("Stop reading") and tab.texts(css(".up-next .serial")) == ["#5"]
}

test "a card that's marked sent during its station's contact goes on the air" {
  set_time_limit(120s)
  tab = open_tab("/")
  wait_until("09:04:00")
  for target in ["Go on air", "Mark sent: #4 to Kestrel"] { tab.click(target) }
  expect tab.texts(css(".prompter p"))[0] == "Message 4, routine, from Pharmacy, 28 words."
  expect expected(tab, 0, [4, 6, 5]) == "09:05 09:06 09:35"
  tab.click("They acknowledged")
  expect tab.texts(css(".up-next .serial")) == ["#6"] and expected(tab, 0, [5]) == "09:06"
}
