import test_tabs { BrowserTab, css, open_tab, wait }
import ./pages { begin_correction, expect_refusal, lane, open_card, pile, sleep_through }

with test_tabs

// On the practice desk, Kestrel has acknowledged #3, Heron hasn't answered, and Otter is waiting.
test "a correction chases those who may have heard it, and replaces the unsent copy" {
  tab = open_tab("/")
  begin_correction(tab, 3, 0, "No water truck today.")
  expect tab.texts(css(".effects li > *")) == [
    "Kestrel",
    "Acknowledged it",
    "Correction queued",
    "Heron",
    "May have heard it",
    "Correction queued",
    "Otter",
    "Hasn't heard it",
    "Unsent copy withdrawn, new wording queued",
  ]

  tab.click("Issue correction")
  expect lane(tab, 0) == " | #6 #3 #5 | #4 |  | #1"
  expect lane(tab, 1) == " | #2 #3 #5 |  |  | #1"
  expect lane(tab, 2) == "#7 | #3 |  |  | "
  expect [0, 1, 2].map(id => tab.count(css("#card-3-{id} .follow-up"))) == [1, 1, 0]
  expect [0, 1, 2].all(id => tab.texts(css("#card-3-{id} .text")) == ["No water truck today."])
  expect not tab.has_text(css(".board"), "Mill Bridge")
}

test "a cancellation chases the same stations, and leaves nothing for the third" {
  tab = open_tab("/")
  open_card(tab, 3, 0)
  tab.click("Cancel message")
  tab.click("Keep it")
  expect pile(tab, 2, "planned") == "#3"

  tab.click("Cancel message")
  expect tab.texts(css(".effect"))
    == ["Cancellation queued", "Cancellation queued", "Unsent copy withdrawn"]
  tab.click("Cancel it")
  expect tab.texts(css(".progress")) == ["Canceled, 2 follow-ups open"]
  expect not tab.is_visible("Correct")
  expect pile(tab, 2, "planned") == ""
  expect tab.texts(css("#card-3-1 .text")) == ["Disregard message 3. Do not act on it."]
}

test "a delivered message stops being delivered when it's corrected" {
  tab = open_tab("/")
  open_card(tab, 1, 0)
  expect tab.texts(css(".progress")) == ["Delivered"]
  tab.click("Correct")
  tab.type("Words to read", "Send your head count and fuel on hand at each morning contact.")
  tab.click("Issue correction")
  open_card(tab, 1, 0)
  expect tab.texts(css(".progress")) == ["0 of 3 acknowledged, 3 follow-ups open"]
  expect tab.texts(css(".wording-change del")) == ["evening"]
  expect tab.texts(css(".wording-change ins")) == ["morning"]
}

test "a new sender is a correction too" {
  tab = open_tab("/")
  tab.click("Correct #3")
  tab.type("From", "Food team")
  expect tab.texts(css(".wording-change ins")) == ["Food"]
  expect tab.texts(css(".effect"))[0] == "Correction queued"
}

test "a station that is dropped is told to disregard it, and is read it anew if it's put back" {
  tab = open_tab("/")
  tab.click("Correct #3")
  tab.click("To Heron")
  expect tab.texts(css(".effects li > *")) == ["Heron", "May have heard it", "Cancellation queued"]
  tab.click("Issue correction")
  tab.click("Mark sent: #3 to Heron")
  tab.click("Correct #3")
  tab.click("To Heron")
  expect tab.texts(css(".effects li > *"))
    == ["Heron", "Was told to disregard it", "Correction queued"]
}

test "a change of spacing alone isn't a correction" {
  tab = open_tab("/")
  begin_correction(tab, 5, 0, " Tell Amara Osei that her son  Kofi is safe at Ridge Road. ")
  expect tab.is_disabled("Issue correction")
  tab.click("Emergency")
  expect tab.is_visible("No station has to be told anything new.")
  tab.click("Issue correction")
  expect pile(tab, 1, "planned") == "#5 #2"
}

test "an Undo that comes after a correction doesn't bring the old wording back" {
  tab = open_tab("/")
  tab.click("Acknowledged: #3 by Heron")
  begin_correction(tab, 3, 0, "No water.")
  tab.click("Issue correction")
  tab.click("Undo")
  expect lane(tab, 1) == " | #2 #3 #5 |  |  | #1"
  expect tab.texts(css("#card-3-1 .text")) == ["No water."]
}

test "a copy that another tab sends while a correction is being typed is chased too" {
  (writer, operator) = (open_tab("/"), open_tab("/"))
  begin_correction(writer, 3, 0, "No water.")
  operator.click("Mark sent: #3 to Otter")
  wait(1s)
  expect writer.texts(css(".effect"))
    == ["Correction queued", "Correction queued", "Correction queued"]
  writer.click("Issue correction")
  wait(1s)
  expect operator.texts(css("#card-3-2 .follow-up")) == ["Correction"]
}

test "of two tabs that correct one message, the later has to see the earlier's words" {
  (first, second) = (open_tab("/"), open_tab("/"))
  begin_correction(first, 3, 0, "No water.")
  begin_correction(second, 3, 0, "Water at noon.")
  first.click("Issue correction")
  wait(1s)
  expect second.is_disabled("Issue correction")
  expect second.has_text(css(".alert.warning"), "It now reads: “No water.”")
  second.click("Go on with mine")
  second.click("Issue correction")
  expect second.texts(css("#card-3-2 .text")) == ["Water at noon."]
}

test "a tab that hasn't heard of a correction can't send the old wording, and says so" {
  tab = open_tab("/")
  sleep_through(tab, other => {
    begin_correction(other, 3, 0, "No water.")
    other.click("Issue correction")
  })

  expect tab.has_text(css("#card-3-2 .text"), "Mill Bridge")
  expect_refusal(tab, "Mark sent: #3 to Otter")
  expect pile(tab, 2, "sent") == "" and tab.texts(css("#card-3-2 .text")) == ["No water."]
}

test "going on with a correction keeps the urgency and the station that another tab has added" {
  (writer, other) = (open_tab("/"), open_tab("/"))
  begin_correction(writer, 3, 0, "No water.")
  for target in ["Correct #3", "Emergency", "To Marten", "Issue correction"] { other.click(target) }
  wait(1s)
  writer.click("Go on with mine")
  writer.click("Issue correction")
  expect writer.texts(css("#card-3-0 .urgency")) == ["Emergency"]
  expect writer.texts(css("#card-3-3 .text")) == ["No water."]
}

type Part = words | sender | urgency | added_station | dropped_station

fn edit_part(tab: BrowserTab, part: Part) {
  match part {
    :words => tab.type("Words to read", "No ferry.")
    :sender => tab.type("From", "Harbor")
    :urgency => tab.click("Emergency")
    :added_station => tab.click("To Heron")
    :dropped_station => tab.click("To Marten")
  }
}

// Draft #7 is a routine one from Logistics, to Otter and Marten.
test "whichever parts of a message two tabs change, both changes are kept" {
  set_time_limit(120s)
  (mine, theirs) = (Part.all[each(0..5)], Part.all[each(0..5)])
  (writer, other) = (open_tab("/"), open_tab("/"))
  for (tab, part) in [(writer, mine), (other, theirs)] {
    open_card(tab, 7, 2)
    tab.click("Edit draft")
    edit_part(tab, part)
  }

  other.click("Save draft")
  wait(1s)
  writer.click("Go on with mine")
  writer.click("Save draft")
  open_card(writer, 7, 2)
  writer.click("Edit draft")

  changed = [mine, theirs]
  expect (writer.value("Words to read") == "No ferry.") == changed.has(:words)
  expect (writer.value("From") == "Harbor") == changed.has(:sender)
  expect writer.is_checked("Emergency") == changed.has(:urgency)
  expect writer.is_checked("To Heron") == changed.has(:added_station)
  expect writer.is_checked("To Marten") != changed.has(:dropped_station)
  expect writer.is_checked("To Otter") and not writer.is_checked("To Kestrel")
}
