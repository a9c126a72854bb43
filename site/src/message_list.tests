import test_tabs { css, open_tab, wait }
import ./pages { choose_wording, open_card }

with test_tabs

test "the table has every message, newest first, with how far it has got" {
  tab = open_tab("/")
  tab.click("Messages")
  expect tab.texts(css("td .serial")) == ["#7", "#6", "#5", "#4", "#3", "#2", "#1"]
  expect tab.texts(css("td .progress")) == [
    "Draft",
    "0 of 1 acknowledged",
    "0 of 2 acknowledged",
    "0 of 1 acknowledged",
    "1 of 3 acknowledged",
    "0 of 2 acknowledged, 1 follow-up open",
    "Delivered",
  ]

  expect tab.is_visible("Kestrel, Heron, Otter")
  tab.type(css("input[type=search]"), "quarry")
  wait(1s)
  expect tab.texts(css("td.wording"))
    == ["Quarry Lane is closed to trucks. Use Ridge Road for all runs to Millbrook."]
  tab.click("Open #2")
  expect tab.is_visible("Correct")
}

test "the tally leaves out drafts and canceled messages, and counts a follow-up until it's answered" {
  tab = open_tab("/")
  expect tab.texts(css(".tally span")) == ["1 follow-up open", "1 of 6 delivered"]
  tab.click("Mark sent: #2 to Marten")
  choose_wording(tab, 2)
  open_card(tab, 1, 0)
  tab.click("Cancel message")
  tab.click("Cancel it")
  tab.click("Close message")
  expect tab.texts(css(".tally span")) == ["4 follow-ups open", "0 of 5 delivered"]
  tab.click("Acknowledged: #2 by Marten")
  expect tab.texts(css(".tally span")) == ["3 follow-ups open", "0 of 5 delivered"]
}
