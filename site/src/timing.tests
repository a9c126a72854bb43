// Deadlines, and the marks of the cards that may miss them. Each test begins at 09:00:00.
import test_tabs { css, open_tab, wait }
import ./pages {
  begin_correction, choose_wording, counted, expected, lane, mark, needed, open_card, pile,
  set_deadline, wait_until,
}

with test_tabs

test "a deadline marks a card that won't meet it, and only urgency moves the card up" {
  tab = open_tab("/")
  set_deadline(tab, 4, 0, "09:35")
  expect mark(tab, 4, 0) == "" and counted(tab).is_empty()
  set_deadline(tab, 4, 0, "09:34")
  expect mark(tab, 4, 0) == "At risk" and lane(tab, 0) == " | #6 #5 | #4 |  | #3 #1"
  expect tab.texts(css(".tally span")) == ["1 follow-up open", "1 card at risk", "1 of 6 delivered"]
  expect tab.texts(css("#card-4-0 .length")) == ["0:54"]

  shown: List<Text> = ["At risk", "Needed by 09:34", "Expected by 09:35"]
  expect tab.texts(css(".next .timing > *")) == shown
  open_card(tab, 4, 0)
  expect tab.texts(css("#trail-0 .timing > *")) == shown
  expect tab.texts(css("#trail-0 li b")) == ["Wording 1"]
  for target in ["Correct", "Priority", "Issue correction"] { tab.click(target) }
  expect expected(tab, 0, [4, 5]) == "09:06 09:35"
  expect mark(tab, 4, 0) == "" and counted(tab).is_empty()
}

test "a card whose contact goes by is at risk, and then overdue until it's acknowledged" {
  set_time_limit(120s)
  tab = open_tab("/")
  set_deadline(tab, 6, 0, "09:10")
  wait_until("09:03:00")
  tab.click("Call Heron now")
  wait_until("09:03:59")
  expect tab.count(css(".also-listening")) == 0
  for clock in ["09:04:00", "09:05:59"] {
    wait_until(clock)
    expect tab.texts(css("#on-air .also-listening b")) == ["Kestrel"] and mark(tab, 6, 0) == ""
  }

  wait_until("09:06:00")
  expect mark(tab, 6, 0) == "At risk" and tab.count(css(".also-listening")) == 0
  wait_until("09:09:59")
  expect counted(tab) == ["1 card at risk"]
  wait_until("09:10:00")
  expect mark(tab, 6, 0) == "Overdue" and counted(tab) == ["1 card overdue"]
  tab.reload()
  expect mark(tab, 6, 0) == "Overdue" and pile(tab, 0, "planned") == "#6 #5"

  open_card(tab, 6, 0)
  tab.click("Correct")
  tab.type("From", "Air base")
  tab.click("Issue correction")
  expect mark(tab, 6, 0) == "Overdue"
  tab.click("Mark sent: #6 to Kestrel")
  choose_wording(tab, 2)
  expect mark(tab, 6, 0) == "Overdue" and counted(tab) == ["1 card overdue"]
  tab.click("Acknowledged: #6 by Kestrel")
  expect mark(tab, 6, 0) == "" and counted(tab).is_empty()
  open_card(tab, 6, 0)
  expect tab.texts(css(".progress")) == ["Delivered"]
}

test "a correction is needed by the deadline that its station was told of" {
  set_time_limit(120s)
  tab = open_tab("/")
  set_deadline(tab, 3, 2, "09:30")
  expect tab.is_visible("1 follow-up open")
  for target in ["Mark sent: #3 to Otter", "Acknowledged: #3 by Otter"] { tab.click(target) }
  begin_correction(tab, 3, 2, "Water truck reaches Mill Bridge at 1600.")
  tab.type("Needed by (UTC)", "11:30")
  tab.click("Issue correction")
  expect [0, 1, 2].map(id => needed(tab, 3, id)) == ["11:30", "11:30", "09:30"]
  wait_until("09:20:00")
  expect expected(tab, 2, [3]) == "10:19" and mark(tab, 3, 2) == "At risk"

  tab.click("Mark sent: #3 to Otter")
  choose_wording(tab, 2)
  tab.click("Acknowledged: #3 by Otter")
  begin_correction(tab, 3, 2, "Water truck reaches Mill Bridge at 1700.")
  tab.click("Issue correction")
  expect needed(tab, 3, 2) == "11:30" and mark(tab, 3, 2) == ""
}

test "a cancellation has its message's deadline, which an early call can meet" {
  tab = open_tab("/")
  set_deadline(tab, 2, 3, "09:30")
  expect mark(tab, 2, 1) == ""
  expect expected(tab, 3, [2]) == "09:38" and mark(tab, 2, 3) == "At risk"
  open_card(tab, 2, 3)
  for target in ["Cancel message", "Cancel it", "Close message"] { tab.click(target) }
  expect needed(tab, 2, 3) == "09:30" and mark(tab, 2, 3) == "At risk"

  wait_until("09:03:00")
  tab.click("Call Marten now")
  expect expected(tab, 3, [2]) == "09:04" and mark(tab, 2, 3) == ""
  wait_until("09:04:00")
  tab.click("Sign off")
  expect mark(tab, 2, 3) == "At risk"
}

test "a card that isn't expected within 24 hours is at risk, but a draft has no mark" {
  tab = open_tab("/")
  tab.click("Edit Otter")
  tab.type("It repeats", "Once a day")
  tab.type("Minutes in a contact", "1")
  tab.click("Save station")
  open_card(tab, 7, 2)
  tab.click("Edit draft")
  tab.type("Needed by (UTC)", "08:30")
  tab.click("Save draft")
  expect tab.texts(css("#card-7-2 .timing > *")) == ["Needed by 08:30 tomorrow"]
  expect counted(tab).is_empty()

  tab.click(css("#card-7-2 button", text: "Queue"))
  expect tab.texts(css("#card-7-2 .timing > *"))
    == ["At risk", "Needed by 08:30 tomorrow", "Not within 24 hours"]
  expect expected(tab, 3, [7]) == "09:39" and mark(tab, 7, 3) == ""
  open_card(tab, 7, 2)
  for target in ["Correct", "Clear the deadline", "Issue correction"] { tab.click(target) }
  expect tab.count(css(".mark, .needed")) == 0 and counted(tab).is_empty()
}

test "the console marks an overdue card, which is read as any other, and each card is counted" {
  tab = open_tab("/")
  set_deadline(tab, 6, 0, "09:01")
  set_deadline(tab, 5, 0, "09:02")
  wait(1m)
  expect counted(tab) == ["2 cards at risk", "1 card overdue"]
  tab.click("Go on air")
  shown: List<Text> = ["Overdue", "Needed by 09:01", "Expected by 09:02"]
  expect tab.texts(css(".up-next .timing > *")) == shown
  expect tab.texts(css(".order .mark")) == ["Overdue", "At risk"]
  tab.click("Start reading #6")
  expect tab.texts(css(".stage .timing > *")) == shown
  expect tab.texts(css(".prompter p"))[0] == "Message 6, emergency, from Air desk, 16 words."
}
