import json
import test_tabs { BrowserTab, css, open_tab, wait }
import ./pages { add_backup, expected, open_card, open_file, pile }
import ./rules/desk { Desk }
import ./rules/helpers { noon, queue, set_deadline, station }

with test_tabs

// Each of 500 messages is queued for three of ten stations, which all listen on the hour and the
// half hour. Two cards fit in a contact.
fn large_desk() -> Desk {
  var desk = Desk()
  for id in 0..10 { desk.add_station(station("Post {id}")) }
  for number in 1..=500 {
    queue(edit desk, "word ".repeat(25), [number % 8, number % 8 + 1, number % 8 + 2])
  }

  desk
}

// All but the last ten messages have been acknowledged.
fn mostly_delivered_desk() -> Desk {
  var desk = large_desk()
  for number in 1..=490 {
    for id in copy desk.messages[number - 1].to {
      desk.send(number, id, :wording(0), noon)
      desk.answer(number, id, :wording(0), :acknowledged, noon)
    }
  }

  desk
}

// Every message is needed by this long after 09:00.
fn large_desk_needed_in(time: Duration) -> Desk {
  var desk = large_desk()
  for number in 1..=500 {
    set_deadline(edit desk, number, Clock.now().round_down(1h) + time)
  }

  desk
}

fn store_desk(tab: BrowserTab, desk: Desk) {
  tab.store(:unsent, "desk", `{"desk":` + json.encode(desk) + "}")
}

test "nothing runs off a phone's screen, even a very long word" {
  tab = open_tab("/")
  tab.resize(360, 740)
  tab.click("New message")
  tab.paste("Words to read", "w".repeat(120))
  tab.click("Emergency")
  tab.click("To Heron")
  expect not tab.overflows_horizontally(css("dialog"))
  tab.click("Queue message")

  for step in ["Call Heron now", "Read #8 now", "Messages", "Log"] {
    expect not tab.overflows_horizontally(css("html"))
    tab.click(step)
  }

  expect not tab.overflows_horizontally(css("html"))
}

test "random clicks and keys do not break the page" {
  set_time_limit(120s)
  open_tab("/").run_random_steps(80)
}

test "a desk with 500 messages can still be worked and saved" {
  set_time_limit(120s)
  tab = open_tab("/")
  store_desk(tab, mostly_delivered_desk())
  tab.reload()
  expect tab.is_visible("490 of 500 delivered")
  tab.click("Mark sent: #496 to Post 0")
  tab.reload()
  expect pile(tab, 0, "sent") == "#496"

  open_card(tab, 496, 0)
  tab.click("Cancel message")
  tab.click("Cancel it")
  tab.click("Close message")
  tab.click("Call Post 0 now")
  tab.click("Start reading #496")
  expect tab.texts(css(".prompter p"))
    == ["Cancel message 496.", "Disregard message 496. Do not act on it.", "Over."]
  tab.click("No answer")
  tab.click("Sign off")
  tab.reload()
  expect tab.texts(css(".tally span")) == ["1 follow-up open", "490 of 499 delivered"]
}

test "a backup that's behind on hundreds of messages names ten, and counts the rest" {
  set_time_limit(120s)
  backup = mostly_delivered_desk()
  var desk = copy backup
  for number in 101..=500 { set_deadline(edit desk, number, noon) }

  tab = open_tab("/")
  store_desk(tab, desk)
  add_backup(tab, "old.json", json.encode(backup))
  open_file(tab, "old.json")
  expect tab.has_text(css("body"), "the record of #101, #102, #103,")
  expect tab.has_text(css("body"), "#109, #110 and 390 more.")
}

test "a desk with 500 queued messages follows the clock" {
  set_time_limit(240s)
  tab = open_tab("/")
  store_desk(tab, large_desk_needed_in(31m))
  tab.reload()
  expect tab.texts(css(".tally [data-mark]")) == ["1,470 cards at risk"]
  expect expected(tab, 2, [1, 2, 8, 249, 256, 257])
    == "09:01 09:02 09:31 08:02 tomorrow 08:32 tomorrow Not within 24 hours"
  tab.click("Call Post 2 now")
  tab.click("Start reading #1")
  wait(3s)
  expect tab.texts(css(".order .gauge p")) == ["1:26 of 2:00 filled, 186 left for later"]
  expect tab.count(css(".also-listening b")) == 9
}

test "one of 1,500 overdue cards can be given up" {
  set_time_limit(240s)
  tab = open_tab("/")
  store_desk(tab, large_desk_needed_in(0m))
  tab.reload()
  tab.click("Give up: #1 to Post 2")
  expect tab.texts(css(".tally [data-mark]")) == ["1,499 cards overdue"]
  expect expected(tab, 2, [1, 2, 8]) == "09:01 09:02"
}
