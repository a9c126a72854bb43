import test_tabs { css, open_tab, wait }
import ./pages { download_as, lane, open_file, pile }

with test_tabs

test "the practice desk offers a correction to try" {
  tab = open_tab("/")
  tab.click("Correct #3")
  tab.type("Words to read", "Water truck reaches Mill Bridge at 1600.")
  tab.click("Issue correction")
  expect tab.count(css(".slip .follow-up")) == 3 and not tab.is_visible("Correct #3")
}

test "an empty desk is set up from nothing, and its messages count from 1" {
  tab = open_tab("/")
  tab.click("Start my own desk")
  tab.click("Keep this one")
  expect tab.count(css(".lane")) == 4
  tab.click("Start my own desk")
  tab.click("Replace desk")
  tab.reload()
  expect tab.is_disabled("New message") and not tab.is_visible("Start my own desk")

  tab.click("Add a station")
  tab.type("Call sign", "Plover")
  tab.click("Save station")
  tab.click("Messages")
  expect tab.is_visible("No message has been written yet.")
  tab.click("Log")
  expect tab.is_visible("Nothing has happened yet.")
  tab.click("Board")
  tab.click("New message")
  tab.type("Words to read", "Radio check.")
  tab.click("To Plover")
  tab.click("Queue message")
  expect lane(tab, 0) == " | #1 |  |  | "
}

test "a saved desk that can't be read is left as it is, and the page goes on saying so" {
  tab = open_tab("/")
  tab.store(:unsent, "desk", "not a desk")
  tab.reload()
  expect tab.has_text(css(".alert"), "can't be read")

  tab.press("g")
  tab.reload()
  expect tab.stored(:unsent, "desk") == "not a desk"
  expect tab.has_text(css(".alert"), "can't be read")

  // Starting over replaces it, but even then what was there isn't thrown away.
  tab.click("Start my own desk")
  tab.click("Replace desk")
  expect tab.count(css(".alert")) == 0 and tab.is_visible("Add a station")
  expect tab.stored(:unsent, "desk.unread") == "not a desk"
}

test "when the browser can't save, the page says so, and still remembers what was read" {
  tab = open_tab("/")
  tab.set_storage_full(true)
  tab.click("Mark sent: #3 to Otter")
  tab.click("Mark sent: #6 to Kestrel")
  wait(1s)
  expect tab.is_visible("Download a backup now")
  expect pile(tab, 2, "sent") == "#3" and pile(tab, 0, "sent") == "#6"
}

test "each way to replace the desk can be declined, and then nothing is lost" {
  tab = open_tab("/")
  download_as(tab, "old.json")
  tab.click("Mark sent: #3 to Otter")

  open_file(tab, "old.json")
  tab.click("Keep this one")
  for button in ["Empty desk", "Practice desk"] {
    tab.click(button)
    tab.click("Keep this one")
  }

  tab.reload()
  expect pile(tab, 2, "sent") == "#3"
}

// Each of these begins a different change to the desk.
const changes: List<List<Text>> = [
  ["Go on air", "Start reading #6", "No answer", "Sign off"],
  ["Mark sent: #3 to Otter"],
  ["Acknowledged: #3 by Heron", "Undo"],
  ["Correct #3", "Emergency", "Issue correction"],
  ["Open #6", "Cancel message", "Cancel it"],
  ["Edit Otter", "Stood down", "Save station"],
]

test "no change is saved over what can't be read, even by a tab that slept through it" {
  (clicks, is_heard) = (changes[each(0..changes.size)], each(true, false))
  tab = open_tab("/")
  tab.click("Mark sent: #5 to Heron")
  damaged = (tab.stored(:unsent, "desk") else "").replace("half_hourly", "fortnightly")
  tab.store(:unsent, "desk", damaged, is_heard: is_heard)
  for target in clicks { tab.click(target) }
  expect tab.stored(:unsent, "desk") == damaged
  expect tab.has_text(css(".alert"), "can't be read")
}

test "the browser asks before a reload loses a reading that couldn't be saved" {
  tab = open_tab("/")
  tab.click("Mark sent: #5 to Heron")
  tab.reload()
  expect tab.browser_messages().is_empty()
  tab.set_storage_full(true)
  tab.click("Mark sent: #3 to Otter")
  tab.click("Download a backup now")
  expect tab.downloads().size == 1 and tab.browser_messages().is_empty()
  tab.reload()
  expect tab.browser_messages() == ["Leave site?"]
}

test "a desk can be started over one that can't be read, even if the browser can't save" {
  tab = open_tab("/")
  tab.store(:unsent, "desk", "not a desk")
  tab.set_storage_full(true)
  tab.click("Start my own desk")
  tab.click("Replace desk")
  tab.click("Add a station")
  tab.type("Call sign", "Plover")
  tab.click("Save station")
  expect tab.texts(css(".lane h3")) == ["Plover"] and tab.is_visible("Download a backup now")
}
