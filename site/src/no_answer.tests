// A card that gets no answer, from one contact to the next.
import test_tabs { BrowserTab, css, open_tab }
import ./pages { lane, open_card, pile }

with test_tabs

fn read_to_silent_marten(tab: BrowserTab) {
  for target in ["Call Marten now", "Start reading #2", "No answer"] { tab.click(target) }
}

test "a correction that gets no answer is read again at the next contact, and not in this one" {
  tab = open_tab("/")
  read_to_silent_marten(tab)
  expect pile(tab, 3, "sent") == "#2" and tab.is_visible("Nothing is left to read.")
  tab.click("Sign off")

  for _ in 0..2 {
    expect lane(tab, 3) == "#7 | #2 |  |  | #1"
    expect tab.texts(css("#card-2-3 .urgency")) == ["Priority"]
    expect tab.texts(css("#card-2-3 .follow-up")) == ["Correction"]
    expect tab.texts(css("#lane-3 .gauge p")) == ["0:38 of 3:00 filled"]
    tab.reload()
  }

  open_card(tab, 2, 3)
  expect tab.texts(css("#trail-3 small"))
    == ["Read 08:37, acknowledged", "Read 09:00, no answer", "Correction queued"]
  tab.click("Close message")
  tab.click("Call Marten now")
  expect tab.texts(css(".up-next .serial")) == ["#2"]
}

test "going on air queues that station's sent cards again, by urgency and age" {
  tab = open_tab("/")
  tab.click("Mark sent: #6 to Kestrel")
  others = [0, 2, 3].map(id => lane(tab, id))
  tab.click("Call Heron now")
  expect lane(tab, 1) == " | #2 #3 #5 |  |  | #1"
  expect tab.texts(css(".order .gauge p")) == ["2:10 of 3:00 filled"]
  expect [0, 2, 3].map(id => lane(tab, id)) == others
}
