// How plans and expected times follow the clock. Each test begins at 09:00:00, and Kestrel listens
// from 09:04.
import test_tabs { css, open_tab }
import ./pages { begin_correction, expected, gauge, lane, open_card, pile, wait_until }

with test_tabs

test "a station that's listening has what's left of its contact, and a sent card holds its place" {
  tab = open_tab("/")
  expect gauge(tab, 1) == "2:10 of 3:00 filled" and lane(tab, 1) == " | #2 #5 |  | #3 | #1"
  expect expected(tab, 0, [6, 5, 4]) == "09:05 09:06 09:35"
  expect expected(tab, 1, [2, 3, 5]) == "09:12 09:13 09:14"
  expect tab.count(css(".drafted .timing, .acknowledged .timing")) == 0

  wait_until("09:05:00")
  expect expected(tab, 0, [6, 5, 4]) == "09:06 09:35 09:36"
  expect gauge(tab, 0) == "0:40 of 1:00 filled"
  expect tab.texts(css(".next .gauge p")) == ["0:40 of 1:00 filled, 2 left for later"]
  wait_until("09:06:00")
  expect expected(tab, 0, [6, 5, 4]) == "09:35 09:36 10:05"
  expect gauge(tab, 0) == "1:16 of 2:00 filled"
}

test "cards that are read quickly leave room for another, for as long as it fits" {
  tab = open_tab("/")
  wait_until("09:04:00")
  for target in ["Go on air", "Start reading #6"] { tab.click(target) }
  wait_until("09:04:20")
  expect gauge(tab, 0) == "1:16 of 2:00 filled"
  expect tab.texts(css(".stage .expected")) == ["Expected by 09:05"]
  expect expected(tab, 0, [6, 5, 4]) == "09:05 09:06 09:35"
  wait_until("09:04:25")
  for target in ["They acknowledged", "Start reading #5"] { tab.click(target) }
  wait_until("09:04:47")
  tab.click("They acknowledged")
  expect tab.texts(css(".up-next .serial")) == ["#4"]
  expect tab.texts(css(".up-next .expected")) == ["Expected by 09:06"]
  expect tab.texts(css(".order .gauge p")) == ["1:41 of 2:00 filled"]
  wait_until("09:05:06")
  expect tab.texts(css(".up-next .serial")) == ["#4"]

  wait_until("09:05:07")
  expect tab.is_visible("That's all that fits in this contact.")
  expect tab.texts(css(".order .expected")) == ["Expected by 09:35"]
  tab.press("r")
  expect pile(tab, 0, "waiting") == "#4"
  tab.click("Read #4 now")
  expect pile(tab, 0, "sent") == "#4"
}

test "the first card is planned however late it is, until a reading has begun" {
  tab = open_tab("/")
  wait_until("09:04:00")
  tab.click("Go on air")
  wait_until("09:05:40")
  expect pile(tab, 0, "planned") == "#6" and gauge(tab, 0) == "2:20 of 2:00 filled"
  expect expected(tab, 0, [6]) == "09:07"
  tab.click("Start reading #6")
  wait_until("09:05:45")
  tab.click("No answer")
  expect lane(tab, 0) == " |  | #5 #4 | #6 | #3 #1" and gauge(tab, 0) == "1:45 of 2:00 filled"
  expect expected(tab, 0, [6, 5, 4]) == "09:35 09:36 10:05"
  expect tab.texts(css(".unanswered .expected")) == ["Expected by 09:35"]
}

test "a reading that outlasts its estimate, or that has to stop, has no remainder" {
  tab = open_tab("/")
  for target in ["Go on air", "Start reading #6"] { tab.click(target) }
  wait_until("09:00:50")
  expect gauge(tab, 0) == "1:26 of 2:00 filled"
  for target in ["They acknowledged", "Start reading #5"] { tab.click(target) }

  // The correction's script has 16 words, which take 30 seconds.
  begin_correction(tab, 5, 0, "Kofi")
  tab.click("Issue correction")
  expect tab.is_visible("Stop reading") and gauge(tab, 0) == "1:20 of 2:00 filled"
}

test "the sheet says when each station that's still owed the message should have it" {
  tab = open_tab("/")
  tab.click("Edit Otter")
  tab.type("One contact is at (UTC)", "08:18")
  tab.type("It repeats", "Once a day")
  tab.click("Save station")
  open_card(tab, 3, 0)
  expect [0, 1, 2].map(id => tab.texts(css("#trail-{id} .expected")).join(""))
    == ["", "Expected by 09:13", "Expected by 08:19 tomorrow"]
}
