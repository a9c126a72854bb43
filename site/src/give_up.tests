// Giving up on an overdue card, and queuing it again. Each test begins at 09:00:00.
import test_tabs { BrowserTab, css, open_tab }
import ./pages {
  add_backup, backup_of, begin_correction, counted, expect_refusal, expected, gauge, lane, mark,
  open_card, open_file, set_deadline, sleep_through, wait_until,
}

with test_tabs

// The practice desk at 09:02:00, when this message has just become overdue.
fn tab_with_overdue(number: Int, lane_id: Int) -> BrowserTab {
  tab = open_tab("/")
  set_deadline(tab, number, lane_id, "09:02")
  wait_until("09:02:00")
  tab
}

fn offers(tab: BrowserTab) -> Int { tab.count(css("button", text: "Give up")) }

fn open_from_list(tab: BrowserTab, number: Int) {
  for target in ["Messages", "Open #{number}"] { tab.click(target) }
}

fn back_to_board(tab: BrowserTab) {
  for target in ["Close message", "Board"] { tab.click(target) }
}

// The event, message and station of the log's newest line.
fn last_logged(tab: BrowserTab) -> List<Text> {
  tab.click("Log")
  cells = tab.texts(css("tbody tr:first-child td"))
  tab.click("Board")
  cells[1..4]
}

test "a card can be given up once it's overdue, and then takes no time and isn't counted" {
  set_time_limit(120s)
  tab = open_tab("/")
  set_deadline(tab, 6, 0, "09:02")
  wait_until("09:01:59")
  expect mark(tab, 6, 0) == "At risk" and offers(tab) == 0
  wait_until("09:02:00")
  tab.click("Give up: #6 to Kestrel")
  expect tab.is_focused(css("#lane-0"))

  for _ in 0..2 {
    expect lane(tab, 0) == " | #5 #4 |  |  | #3 #1" and expected(tab, 0, [5, 4]) == "09:05 09:06"
    expect gauge(tab, 0) == "1:30 of 2:00 filled" and counted(tab).is_empty()
    expect tab.texts(css(".stages b")) == ["2", "6", "1", "4"] and tab.count(css(".next li")) == 0
    open_from_list(tab, 6)
    expect tab.texts(css("#trail-0 small")) == ["Given up 09:02"]
    expect tab.texts(css(".message .progress")) == ["0 of 1 acknowledged, 1 given up"]
    back_to_board(tab)
    expect last_logged(tab) == ["Given up", "6", "Kestrel"]
    tab.reload()
  }
}

test "it stays given up without its deadline, until it's queued again" {
  set_time_limit(120s)
  tab = tab_with_overdue(6, 0)
  tab.click("Give up: #6 to Kestrel")
  open_from_list(tab, 6)
  for target in ["Correct", "Clear the deadline", "Issue correction", "Open #6"] {
    tab.click(target)
  }

  expect tab.texts(css("#trail-0 small")) == ["Given up 09:02"]

  tab.click("Queue again: #6 to Kestrel")
  expect tab.texts(css("#trail-0 small")) == ["Queued"] and tab.count(css("#trail-0 button")) == 0
  expect tab.texts(css(".message .progress")) == ["0 of 1 acknowledged"]
  back_to_board(tab)
  expect lane(tab, 0) == " | #6 #5 | #4 |  | #3 #1"
  expect gauge(tab, 0) == "1:16 of 2:00 filled"
  expect mark(tab, 6, 0) == "" and offers(tab) == 0
  expect last_logged(tab) == ["Queued again", "6", "Kestrel"]
}

test "the message's other cards stay as they are, and a new wording is queued as usual" {
  set_time_limit(120s)
  tab = tab_with_overdue(5, 0)
  expect counted(tab) == ["2 cards overdue"]
  tab.click("Give up: #5 to Kestrel")
  expect lane(tab, 0) == " | #6 #4 |  |  | #3 #1" and gauge(tab, 0) == "1:34 of 2:00 filled"
  expect lane(tab, 1) == " | #2 #5 |  | #3 | #1" and counted(tab) == ["1 card overdue"]

  begin_correction(tab, 5, 1, "Tell Amara Osei that her son Kofi is safe at Upper Ford.")
  tab.click("Issue correction")
  for id in [0, 1] {
    expect tab.has_text(css(".queued #card-5-{id} .text"), "Upper Ford")
    expect mark(tab, 5, id) == "Overdue"
  }

  open_card(tab, 5, 0)
  expect tab.texts(css(".progress")) == ["0 of 2 acknowledged"]
}

test "a card that's given up from Sent stays so through a contact, and comes back to Queued" {
  set_time_limit(120s)
  tab = tab_with_overdue(3, 1)
  tab.click("Give up: #3 to Heron")
  expect gauge(tab, 1) == "1:25 of 3:00 filled" and expected(tab, 1, [5]) == "09:13"
  expect lane(tab, 0) == " | #6 #5 | #4 |  | #3 #1"
  expect lane(tab, 2) == "#7 | #3 |  |  | " and mark(tab, 3, 2) == "Overdue"

  if each(true, false) {
    tab.click("Call Heron now")
    expect tab.texts(css(".order .serial")) == ["#2", "#5"]
    tab.click("Sign off")
  }

  expect lane(tab, 1) == " | #2 #5 |  |  | #1"
  open_card(tab, 3, 2)
  expect tab.texts(css("#trail-1 small")) == ["Read 08:41, no answer", "Given up 09:02"]
  expect tab.texts(css(".progress")) == ["1 of 3 acknowledged, 1 given up"]
  for target in ["Queue again: #3 to Heron", "Close message"] { tab.click(target) }
  expect lane(tab, 1) == " | #2 #3 #5 |  |  | #1" and mark(tab, 3, 1) == "Overdue"
}

test "a card can be given up from the running order, but not while it's being read" {
  set_time_limit(120s)
  tab = tab_with_overdue(6, 0)
  wait_until("09:04:00")
  for target in ["Go on air", "Give up #6 now"] { tab.click(target) }
  expect tab.texts(css(".up-next .serial")) == ["#5"]
  expect tab.texts(css(".order .gauge p")) == ["1:30 of 2:00 filled"]

  open_from_list(tab, 6)
  tab.click("Queue again: #6 to Kestrel")
  back_to_board(tab)
  tab.click("Start reading #6")
  expect offers(tab) == 0
  tab.click("No answer")
  expect offers(tab) == 2 and tab.is_visible("Give up: #6 to Kestrel")
  tab.click("Give up #6 now")
  expect tab.texts(css(".order .serial")) == ["#5", "#4"]
}

test "the console stops naming a station whose pressing card is given up" {
  set_time_limit(120s)
  tab = tab_with_overdue(6, 0)
  wait_until("09:03:00")
  tab.click("Call Heron now")
  wait_until("09:04:00")
  expect tab.texts(css(".also-listening b")) == ["Kestrel"]
  tab.click("Give up: #6 to Kestrel")
  expect tab.count(css(".also-listening")) == 0
}

test "an overdue correction has no Give up, though the same message's first copy has" {
  tab = tab_with_overdue(2, 3)
  expect mark(tab, 2, 3) == "Overdue" and not tab.is_visible("Give up: #2 to Marten")
  expect tab.is_visible("Give up: #2 to Heron")
}

test "a backup keeps what was given up" {
  tab = tab_with_overdue(6, 0)
  tab.click("Give up: #6 to Kestrel")
  relief = open_tab("/", browser: "relief")
  add_backup(relief, "desk.json", backup_of(tab))
  open_file(relief, "desk.json")
  relief.click("Replace desk")
  open_from_list(relief, 6)
  expect relief.texts(css("#trail-0 small")) == ["Given up 09:02"]
}

test "an Undo can't move a card that has been given up since" {
  tab = tab_with_overdue(3, 1)
  for target in ["Repeat #3 to Heron", "Give up: #3 to Heron", "Undo"] { tab.click(target) }
  expect tab.is_visible("That can't be undone, because the card has moved on since.")
  open_card(tab, 3, 2)
  expect tab.texts(css("#trail-1 small")) == ["Read 08:41, repeat needed", "Given up 09:02"]
}

// What another tab does with #6, and what this one then presses.
const races: List<(List<Text>, Text)> = [
  (["Mark sent: #6 to Kestrel"], "Give up: #6 to Kestrel"),
  (["Go on air", "Start reading #6"], "Give up: #6 to Kestrel"),
  (["Open #6", "Correct", "Clear the deadline", "Issue correction"], "Give up: #6 to Kestrel"),
  (["Give up: #6 to Kestrel"], "Give up: #6 to Kestrel"),
  (["Give up: #6 to Kestrel"], "Mark sent: #6 to Kestrel"),
]

test "Give up is refused if another tab has moved the card on, and so is a move after it" {
  set_time_limit(120s)
  (clicks, press) = races[each(0..races.size)]
  tab = tab_with_overdue(6, 0)
  sleep_through(tab, other => {
    for target in clicks { other.click(target) }
  })

  expect_refusal(tab, press)
}

test "so is Queue again" {
  set_time_limit(120s)
  tab = tab_with_overdue(6, 0)
  tab.click("Give up: #6 to Kestrel")
  open_from_list(tab, 6)
  clicks = each<List<Text>>(["Queue again: #6 to Kestrel"], ["Cancel message", "Cancel it"])
  sleep_through(tab, other => {
    open_from_list(other, 6)
    for target in clicks { other.click(target) }
  })

  expect_refusal(tab, "Queue again: #6 to Kestrel")
}

// Measuring the page makes this run in Chromium, where a press can miss a button that's covered.
test "each button can be pressed on a phone's screen" {
  set_time_limit(120s)
  tab = open_tab("/")
  tab.resize(360, 740)
  set_deadline(tab, 3, 1, "09:01")
  wait_until("09:01:00")
  for target in [
    "Call Heron now",
    "Give up #3 now",
    "Give up: #3 to Otter",
    "Open #3",
    "Queue again: #3 to Otter",
  ] {
    expect not tab.overflows_horizontally(css("html"))
    tab.click(target)
  }

  expect tab.texts(css(".pending small")) == ["Given up 09:01", "Queued"]
}
