import test_tabs { css, open_tab, role, wait }
import ./pages { begin_correction, lane, needed, open_card, pile, set_deadline, wait_until }

with test_tabs

test "a new message is timed for each station, and queued by its urgency" {
  tab = open_tab("/")
  tab.click("New message")
  tab.type("Words to read", "  Boil all   water first. ")
  tab.type("From", "Doctor")
  tab.click("Priority")
  tab.click("To Kestrel")
  tab.click("To Marten")

  // The script has 12 words. Kestrel copies 50 a minute, and Marten 60.
  expect tab.texts(css("#word-count")) == ["4 words"]
  expect tab.texts(css(".station small"))
    == ["0:25 to read", "Millbrook school shelter", "South ferry landing", "0:22 to read"]

  tab.click("Queue message")
  expect lane(tab, 0) == " | #6 #8 #5 | #4 |  | #3 #1"
  expect pile(tab, 3, "planned") == "#2 #8" and pile(tab, 1, "planned") == "#2 #5"
  expect tab.texts(css("#card-8-3 .text")) == ["Boil all water first."]
  expect tab.texts(css("#card-8-3 .length")) == ["0:22"]
}

test "a message needs words and a station, and Enter only saves a draft" {
  tab = open_tab("/")
  tab.click("New message")
  tab.type("Words to read", "   ")
  tab.click("Queue message")
  expect tab.is_visible("Write the words that are to be read.")
  tab.type("Words to read", "Boil all water.")
  expect tab.is_visible("Choose at least one station.")
  tab.click("To Heron")
  tab.press_in("From", "enter")
  expect lane(tab, 1) == "#8 | #2 #5 |  | #3 | #1"
}

test "a message that is too long for a contact gets a warning" {
  tab = open_tab("/")
  tab.click("New message")
  tab.paste("Words to read", "word ".repeat(94))
  tab.click("To Kestrel")
  expect tab.is_visible("2:10, longer than its contact")
}

test "a half-written message isn't lost to Escape" {
  tab = open_tab("/")
  tab.click("New message")
  tab.type("Words to read", "Boil all")
  tab.press("escape")
  tab.click("Keep writing")
  expect tab.value("Words to read") == "Boil all"
  tab.click("Close")
  tab.click("Discard")
  expect tab.count(role(:dialog)) == 0
  tab.click("New message")
  expect tab.value("Words to read") == ""
}

test "a double click queues one message" {
  tab = open_tab("/")
  tab.click("New message")
  tab.type("Words to read", "Boil all water.")
  tab.click("To Otter")
  tab.double_click("Queue message")
  expect pile(tab, 2, "planned") == "#3 #8"
}

test "the browser asks before a reload loses a half-written message, but not an empty form" {
  tab = open_tab("/")
  tab.click("New message")
  tab.reload()
  expect tab.browser_messages().is_empty()
  tab.click("New message")
  tab.type("Words to read", "Boil all")
  tab.reload()
  expect tab.browser_messages() == ["Leave site?"]
}

test "a deadline is the time's next occurrence after the form is saved, and a draft shows it" {
  tab = open_tab("/")
  tab.click("New message")
  tab.type("Words to read", "Boil all water.")
  tab.click("To Heron")
  expect tab.texts(css("#deadline-meaning")) == ["No deadline"]
  tab.type("Needed by (UTC)", "09:01")
  expect tab.texts(css("#deadline-meaning")) == ["Needed by 09:01"]
  wait_until("09:01:00")
  tab.click("Save draft")
  tab.reload()
  expect tab.texts(css("#card-8-1 .timing > *")) == ["Needed by 09:01 tomorrow"]
}

test "a deadline that has passed keeps its moment until its field is touched" {
  tab = open_tab("/")
  set_deadline(tab, 6, 0, "09:01")
  wait_until("09:02:00")
  begin_correction(tab, 6, 0, "No helicopter.")
  expect tab.value("Needed by (UTC)") == "09:01"
  tab.click("Issue correction")
  expect needed(tab, 6, 0) == "09:01"

  open_card(tab, 6, 0)
  expect tab.texts(css("figcaption .needed")) == ["Needed by 09:01"]
  tab.click("Correct")
  expect tab.is_disabled("Issue correction")
  for clock in ["10:01", "09:01"] { tab.type("Needed by (UTC)", clock) }
  tab.click("Issue correction")
  expect needed(tab, 6, 0) == "09:01 tomorrow"
}

test "going on with a correction keeps another tab's deadline, unless this one typed its own" {
  (typed, kept) = each(("", "10:00"), ("11:00", "11:00"))
  (writer, other) = (open_tab("/"), open_tab("/"))
  begin_correction(writer, 6, 0, "No helicopter.")
  if not typed.is_empty() { writer.type("Needed by (UTC)", typed) }
  set_deadline(other, 6, 0, "10:00")
  wait(1s)
  expect writer.is_disabled("Issue correction")
  for target in ["Go on with mine", "Issue correction"] { writer.click(target) }
  expect needed(writer, 6, 0) == kept
}

test "the form says what each urgency is for" {
  tab = open_tab("/")
  tab.click("New message")
  expect tab.texts(css("label:has([type=radio]) small"))
    == ["Life is at risk", "It can't wait long", "News of a person", "It can wait"]
}

test "nothing runs off the side of the form, for a new message or a correction" {
  set_time_limit(120s)
  tab = open_tab("/")
  tab.click("New message")
  tab.type("Words to read", "Boil all water.")
  tab.click("To Heron")
  expect not tab.overflows_horizontally(css("dialog"))
  tab.click("Save draft")

  set_deadline(tab, 6, 0, "09:30")
  for target in ["Open #6", "Correct"] { tab.click(target) }
  expect not tab.overflows_horizontally(css("dialog"))
  tab.type("Words to read", "No helicopter.")
  expect not tab.overflows_horizontally(css("dialog"))
}

test "typing a deadline that is still to come over itself changes nothing" {
  tab = open_tab("/")
  set_deadline(tab, 6, 0, "14:00")
  for target in ["Open #6", "Correct"] { tab.click(target) }
  tab.type("Needed by (UTC)", "1400")
  expect tab.is_disabled("Issue correction")
  tab.click("Close")
  expect not tab.is_visible("Keep writing") and not tab.is_visible("Issue correction")
}

test "a correction can't go on once another tab has canceled its message, but keeps its words" {
  (writer, other) = (open_tab("/"), open_tab("/"))
  begin_correction(writer, 6, 0, "No helicopter.")
  for target in ["Open #6", "Cancel message", "Cancel it"] { other.click(target) }
  wait(1s)
  expect writer.is_visible("This message has been canceled in another tab.")
  expect writer.value("Words to read") == "No helicopter."
  expect writer.is_disabled("Issue correction") and not writer.is_visible("Go on with mine")
}

test "the form's title and its notice say what is being done, and to which message" {
  tab = open_tab("/")
  (begin, title, button, notice) = each<(List<Text>, Text, Text, Text)>(
    (["New message", "To Otter"], "New message", "Save draft", "#8 is saved as a draft."),
    (["New message", "To Otter"], "New message", "Queue message", "#8 is queued."),
    (["Messages", "Open #7", "Edit draft"], "Edit draft #7", "Queue message", "#7 is queued."),
    (["Correct #3"], "Correct #3", "Issue correction", "#3 is corrected."),
  )

  for target in begin { tab.click(target) }
  expect tab.texts(css(".editor h2")) == [title]
  tab.type("Words to read", "Boil all water.")
  tab.click(button)
  expect tab.is_visible(notice)
}
