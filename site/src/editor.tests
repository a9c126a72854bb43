import test_tabs { css, open_tab, role }
import ./pages { lane, pile }

with test_tabs

test "a new message is timed for each station, and queued by its urgency" {
  tab = open_tab("/")
  tab.click("New message")
  tab.type("Words to read", "  Boil all   water first. ")
  tab.type("From", "Doctor")
  tab.click("Priority")
  tab.click("To Kestrel")
  tab.click("To Marten")

  // The script has 12 words. Kestrel copies 50 a minute, and Marten 60.
  expect tab.texts(css("#word-count")) == ["4 words"]
  expect tab.texts(css(".station small"))
    == ["0:25 to read", "Millbrook school shelter", "South ferry landing", "0:22 to read"]

  tab.click("Queue message")
  expect lane(tab, 0) == " | #6 #8 #5 | #4 |  | #3 #1"
  expect pile(tab, 3, "planned") == "#2 #8" and pile(tab, 1, "planned") == "#2 #5"
  expect tab.texts(css("#card-8-3 .text")) == ["Boil all water first."]
  expect tab.texts(css("#card-8-3 .length")) == ["0:22"]
}

test "a message needs words and a station, and Enter only saves a draft" {
  tab = open_tab("/")
  tab.click("New message")
  tab.type("Words to read", "   ")
  tab.click("Queue message")
  expect tab.is_visible("Write the words that are to be read.")
  tab.type("Words to read", "Boil all water.")
  expect tab.is_visible("Choose at least one station.")
  tab.click("To Heron")
  tab.press_in("From", "enter")
  expect lane(tab, 1) == "#8 | #2 #5 |  | #3 | #1"
}

test "a message that is too long for a contact gets a warning" {
  tab = open_tab("/")
  tab.click("New message")
  tab.paste("Words to read", "word ".repeat(94))
  tab.click("To Kestrel")
  expect tab.is_visible("2:10, longer than its contact")
}

test "a half-written message isn't lost to Escape" {
  tab = open_tab("/")
  tab.click("New message")
  tab.type("Words to read", "Boil all")
  tab.press("escape")
  tab.click("Keep writing")
  expect tab.value("Words to read") == "Boil all"
  tab.click("Close")
  tab.click("Discard")
  expect tab.count(role(:dialog)) == 0
  tab.click("New message")
  expect tab.value("Words to read") == ""
}

test "a double click queues one message" {
  tab = open_tab("/")
  tab.click("New message")
  tab.type("Words to read", "Boil all water.")
  tab.click("To Otter")
  tab.double_click("Queue message")
  expect pile(tab, 2, "planned") == "#3 #8"
}

test "the browser asks before a reload loses a half-written message, but not an empty form" {
  tab = open_tab("/")
  tab.click("New message")
  tab.reload()
  expect tab.browser_messages().is_empty()
  tab.click("New message")
  tab.type("Words to read", "Boil all")
  tab.reload()
  expect tab.browser_messages() == ["Leave site?"]
}
