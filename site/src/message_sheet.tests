import test_tabs { css, open_tab }
import ./pages { lane, open_card, pile }

with test_tabs

test "the sheet shows what each station has been read" {
  tab = open_tab("/")
  open_card(tab, 2, 3)
  expect tab.texts(css("blockquote"))
    == ["Quarry Lane is closed to trucks. Use Ridge Road for all runs to Millbrook."]
  expect tab.texts(css("figcaption")) == ["From Roads · 14 words · 2027-03-01 08:15 UTC"]
  expect tab.texts(css(".progress")) == ["0 of 2 acknowledged, 1 follow-up open"]
  expect tab.texts(css(".trails .call-sign")) == ["Heron", "Marten"]
  expect tab.texts(css("#trail-1 li *")) == ["Wording 2", "Queued"]
  expect tab.texts(css("#trail-3 li *"))
    == ["Wording 1", "Read 08:37, acknowledged", "Wording 2", "Correction queued"]
  expect tab.texts(css(".outdated b")) == ["Wording 1"]
}

test "the sheet tells an acknowledgment from silence" {
  tab = open_tab("/")
  open_card(tab, 3, 0)
  expect tab.texts(css(".trails small"))
    == ["Read 08:34, acknowledged", "Read 08:41, no answer", "Queued"]
}

test "a message is delivered only when the last station acknowledges" {
  tab = open_tab("/")
  tab.click("Acknowledged: #3 by Heron")
  tab.click("Mark sent: #3 to Otter")
  open_card(tab, 3, 2)
  expect tab.texts(css(".progress")) == ["2 of 3 acknowledged"]
  tab.click("Close message")
  tab.click("Acknowledged: #3 by Otter")
  open_card(tab, 3, 2)
  expect tab.texts(css(".progress")) == ["Delivered"]
}

test "a draft can be edited, and queued from the form" {
  tab = open_tab("/")
  open_card(tab, 7, 2)
  tab.click("Edit draft")
  expect tab.value("From") == "Logistics" and tab.is_checked("To Marten")
  tab.type("Words to read", "No ferry today.")
  tab.click("To Marten")
  tab.click("Queue message")
  expect lane(tab, 2) == " | #3 #7 |  |  | " and lane(tab, 3) == " | #2 |  |  | #1"
  expect tab.texts(css("#card-7-2 .text")) == ["No ferry today."]
}

test "a discarded draft can be brought back" {
  tab = open_tab("/")
  open_card(tab, 7, 2)
  tab.click("Discard draft")
  expect pile(tab, 2, "drafted") == ""
  tab.click("Undo")
  expect pile(tab, 2, "drafted") == "#7"
}

test "after a reload, it can still be brought back from Messages" {
  tab = open_tab("/")
  open_card(tab, 7, 2)
  tab.click("Discard draft")
  tab.reload()
  tab.click("Messages")
  expect tab.texts(css("td .progress"))[0] == "Discarded"
  for target in ["Open #7", "Bring back"] { tab.click(target) }
  expect tab.texts(css(".message .progress")) == ["Draft"]
  for target in ["Close message", "Board"] { tab.click(target) }
  expect pile(tab, 2, "drafted") == "#7" and pile(tab, 3, "drafted") == "#7"
}
