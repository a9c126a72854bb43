import test_tabs { css, open_tab, wait }
import ./pages { expect_refusal, lane, pile, sleep_through }

with test_tabs

test "each lane has its own cards, with the queue by urgency and cut to fit" {
  tab = open_tab("/")
  expect lane(tab, 0) == " | #6 #5 | #4 |  | #3 #1"
  expect lane(tab, 1) == " | #2 #5 |  | #3 | #1"
  expect lane(tab, 2) == "#7 | #3 |  |  | "
  expect lane(tab, 3) == "#7 | #2 |  |  | #1"
  expect tab.texts(css(".stages b")) == ["2", "7", "1", "4"]

  // Kestrel copies 50 words a minute, and these scripts have 25, 21 and 36 words.
  expect tab.texts(css("#lane-0 .length")) == ["0:40", "0:36", "0:54"]

  // Marten was read the first wording of #2, and Heron wasn't.
  expect tab.texts(css("#card-2-3 .follow-up")) == ["Correction"]
  expect tab.count(css("#card-2-1 .follow-up")) == 0
}

test "a card gives its age until it's read, and then when that was" {
  tab = open_tab("/")
  expect tab.texts(css("#lane-1 time")) == ["45 minutes ago", "14 minutes ago"]
  expect tab.texts(css("#lane-1 .read-at")) == ["read 08:41", "read 08:11"]
}

test "a card moves through every stage, and is still there after a reload" {
  tab = open_tab("/")
  tab.click(css("#card-7-2 button", text: "Queue"))
  expect lane(tab, 2) == " | #3 #7 |  |  | " and lane(tab, 3) == " | #2 #7 |  |  | #1"
  tab.click("Mark sent: #7 to Otter")
  expect lane(tab, 2) == " | #3 |  | #7 | "
  expect tab.is_focused(css("#card-7-2"))
  tab.click("Acknowledged: #7 by Otter")
  tab.reload()
  expect lane(tab, 2) == " | #3 |  |  | #7" and lane(tab, 3) == " | #2 #7 |  |  | #1"
}

test "an acknowledgment can be undone, and a copy can be queued for a repeat" {
  tab = open_tab("/")
  tab.click("Acknowledged: #3 by Heron")
  tab.click("Undo")
  expect pile(tab, 1, "sent") == "#3"
  tab.click("Repeat #3 to Heron")
  expect lane(tab, 1) == " | #2 #3 #5 |  |  | #1"
}

test "undoing an acknowledgment doesn't drop a repeat that was asked for later" {
  tab = open_tab("/")
  tab.click("Acknowledged: #3 by Heron")
  tab.click("Repeat #3 to Heron")
  tab.click(css(".toast[data-kind=success] button", text: "Undo"))
  expect pile(tab, 1, "planned") == "#2 #3 #5"
}

test "a repeat that was asked for by mistake can be undone" {
  tab = open_tab("/")
  tab.click("Repeat #1 to Heron")
  expect tab.is_visible("0 of 6 delivered")
  tab.click("Undo")
  expect tab.is_visible("1 of 6 delivered") and pile(tab, 1, "acknowledged") == "#1"
}

test "a double click sends one card, and not the one that slides into its place" {
  tab = open_tab("/")
  tab.double_click("Mark sent: #6 to Kestrel")
  expect pile(tab, 0, "sent") == "#6"
}

test "older acknowledged cards are folded away" {
  tab = open_tab("/")
  tab.click("Mark sent: #6 to Kestrel")
  tab.click("Acknowledged: #6 by Kestrel")
  expect pile(tab, 0, "acknowledged") == "#6 #3"
  tab.click("Show 1 more")
  expect pile(tab, 0, "acknowledged") == "#6 #3 #1"
}

test "undoing a repeat gives back the answer that there was, and doesn't make one up" {
  tab = open_tab("/")
  tab.click("Repeat #3 to Heron")
  tab.click("Undo")
  expect lane(tab, 1) == " | #2 #5 |  | #3 | #1"
}

test "an Undo doesn't count an old acknowledgment for a reading that another tab has begun" {
  (first, second) = (open_tab("/"), open_tab("/"))
  first.click("Repeat #1 to Heron")
  wait(1s)
  second.click("Mark sent: #1 to Heron")
  wait(1s)
  first.click("Undo")
  expect first.is_visible("That can't be undone, because the card has moved on since.")
  expect pile(first, 1, "sent") == "#1 #3" and first.is_visible("0 of 6 delivered")
}

test "nor does an Undo in a tab that hasn't heard of that reading" {
  tab = open_tab("/")
  tab.click("Repeat #1 to Heron")
  sleep_through(tab, other => other.click("Mark sent: #1 to Heron"))
  expect_refusal(tab, "Undo", notice: "That can't be undone, because the card has moved on since.")
  expect pile(tab, 1, "sent") == "#1 #3" and tab.is_visible("0 of 6 delivered")
}
