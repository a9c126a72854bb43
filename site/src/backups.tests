import test_tabs { BrowserTab, css, open_tab, wait }
import ./pages {
  add_backup, backup_of, begin_correction, download_as, open_card, open_file, pile, set_deadline,
  wait_until,
}

with test_tabs

test "a backup hands the desk to another browser, and a damaged one is refused" {
  tab = open_tab("/")
  tab.click("Mark sent: #3 to Otter")
  backup = backup_of(tab)

  relief = open_tab("/", browser: "relief")
  add_backup(relief, "bad.json", backup.replace(`"station":2`, `"station":9`))
  add_backup(relief, "good.json", backup)
  open_file(relief, "bad.json")
  expect relief.is_visible("That file isn't a backup of a desk, or it's damaged.")
  open_file(relief, "good.json")
  relief.click("Replace desk")
  expect pile(relief, 2, "sent") == "#3"
}

test "a message that has lost its words in a backup can still be corrected" {
  tab = open_tab("/")
  words = "Tell Amara Osei that her son Kofi is safe at Ridge Road."
  add_backup(tab, "blank.json", backup_of(tab).replace(words, ""))
  open_file(tab, "blank.json")
  tab.click("Replace desk")
  expect tab.texts(css("#card-5-1 .text")) == [""]

  begin_correction(tab, 5, 1, "Kofi is safe.")
  tab.click("Issue correction")
  expect tab.texts(css("#card-5-1 .text")) == ["Kofi is safe."]
}

// The tab's desk has been opened from old.json, so it's no longer the practice desk.
fn tab_with_backup() -> BrowserTab {
  tab = open_tab("/")
  download_as(tab, "old.json")
  open_file(tab, "old.json")
  expect not tab.has_text(css("body"), "This backup lacks")
  tab.click("Replace desk")
  tab
}

test "the operator is warned of a backup that would queue a replaced wording again" {
  tab = tab_with_backup()
  begin_correction(tab, 3, 0, "No water.")
  tab.click("Issue correction")
  open_file(tab, "old.json")
  expect tab.has_text(css("body"), "This backup lacks part of the record of #3.")
}

// What is done after the backup, and the messages that the backup then can't answer for.
const since_backup: List<(List<Text>, Text)> = [
  (["Go on air", "Sign off"], ""),
  (["Call Heron now", "Sign off"], "#3"),  // Its card is queued again, marked "no answer".
  (["Mark sent: #5 to Heron", "Mark sent: #3 to Otter"], "#3, #5"),
  (["Open #6", "Cancel message", "Cancel it", "Close message"], "#6"),
  (["Repeat #1 to Heron", "Mark sent: #1 to Heron"], "#1"),
]

test "the warning names just the messages whose record a backup would cut short" {
  (clicks, named) = since_backup[each(0..since_backup.size)]
  tab = tab_with_backup()
  for target in clicks { tab.click(target) }
  open_file(tab, "old.json")
  expect tab.is_visible("Replace desk")
  expect tab.has_text(css("body"), "This backup lacks") == not named.is_empty()
  if not named.is_empty() { expect tab.has_text(css("body"), "the record of {named}.") }
}

// The messages that the question about a backup names, as in "#3, #5".
fn named_in_warning(tab: BrowserTab) -> Text {
  expect tab.is_visible("Replace desk")
  (_, some(rest)) = tab.screen().cut_text("This backup lacks part of the record of ") else return ""
  rest.cut('.').0
}

fn keep_this_one(tab: BrowserTab) {
  for target in ["Keep this one", "Close"] { tab.click(target) }
}

// Makes these choices in the form of a message that has been queued.
fn correct_by_choosing(tab: BrowserTab, number: Int, lane_id: Int, choices: List<Text>) {
  open_card(tab, number, lane_id)
  for target in ["Correct"] + choices + ["Issue correction"] { tab.click(target) }
}

test "the warning names a message whose stations have been dropped since the backup" {
  tab = tab_with_backup()
  correct_by_choosing(tab, 3, 0, ["To Kestrel", "To Otter"])
  open_file(tab, "old.json")
  expect named_in_warning(tab) == "#3"
  keep_this_one(tab)
  expect tab.texts(css("#lane-0 .queued #card-3-0 .text"))
    == ["Disregard message 3. Do not act on it."]
}

test "the warning names a new station, urgency, deadline, answer or draft, and an edited draft" {
  tab = tab_with_backup()
  correct_by_choosing(tab, 1, 1, ["To Otter"])
  correct_by_choosing(tab, 4, 0, ["Priority"])
  set_deadline(tab, 5, 0, "09:30")
  tab.click("Acknowledged: #3 by Heron")
  open_card(tab, 7, 2)
  tab.click("Edit draft")
  tab.type("Words to read", "Fifty tarpaulins.")
  for target in ["Save draft", "New message", "To Otter"] { tab.click(target) }
  tab.type("Words to read", "Boil all water.")
  tab.click("Save draft")
  open_file(tab, "old.json")
  expect named_in_warning(tab) == "#1, #3, #4, #5, #7, #8"
}

test "the warning names a giving up, but not a message that has only been read further" {
  set_time_limit(120s)
  tab = tab_with_backup()
  set_deadline(tab, 6, 0, "09:02")
  download_as(tab, "second.json")
  open_file(tab, "second.json")
  expect named_in_warning(tab) == ""
  keep_this_one(tab)
  wait_until("09:02:00")
  tab.click("Give up: #6 to Kestrel")
  open_file(tab, "second.json")
  expect named_in_warning(tab) == "#6"
  keep_this_one(tab)

  open_file(tab, "old.json")
  tab.click("Replace desk")
  tab.click("Mark sent: #4 to Kestrel")
  download_as(tab, "third.json")
  open_file(tab, "old.json")
  expect named_in_warning(tab) == "#4"
  tab.click("Replace desk")
  open_file(tab, "third.json")
  expect named_in_warning(tab) == ""
}

test "the practice desk names no message, whatever has been done on it" {
  tab = open_tab("/")
  download_as(tab, "old.json")
  correct_by_choosing(tab, 3, 0, ["To Kestrel", "To Otter"])
  open_file(tab, "old.json")
  expect named_in_warning(tab) == ""
}

test "the warning names what another tab has changed, even if this one slept through it" {
  tab = tab_with_backup()
  changed = (tab.stored(:unsent, "desk") else "").replace("Sixty tarpaulins", "Fifty tarpaulins")
  tab.store(:unsent, "desk", changed, is_heard: false)
  open_file(tab, "old.json")
  expect named_in_warning(tab) == "#7"
}

test "a change in another tab while the question is open isn't lost without a second question" {
  (tab, other) = (tab_with_backup(), open_tab("/"))
  tab.click("Mark sent: #4 to Kestrel")
  open_file(tab, "old.json")
  wait(1s)
  other.click("Mark sent: #3 to Otter")
  wait(1s)
  expect named_in_warning(tab) == "#4"
  tab.click("Replace desk")
  expect named_in_warning(tab) == "#3, #4" and pile(other, 2, "sent") == "#3"
  wait(1s)
  tab.click("Replace desk")
  expect pile(tab, 2, "sent") == "" and not tab.is_visible("Replace desk")
}

fn edit_marten(tab: BrowserTab, field: Str, text: Str) {
  tab.click("Edit Marten")
  tab.type(field, text)
  tab.click("Save station")
}

test "a station's new call sign has its messages named, though only by a backup's question" {
  tab = tab_with_backup()
  edit_marten(tab, "Words copied a minute", "30")
  open_file(tab, "old.json")
  expect named_in_warning(tab) == ""
  keep_this_one(tab)

  edit_marten(tab, "Call sign", "Merlin")
  open_file(tab, "old.json")
  expect named_in_warning(tab) == "#1, #2, #7"
  for target in ["Keep this one", "Empty desk"] { tab.click(target) }
  expect tab.is_visible("Start an empty desk?") and named_in_warning(tab) == ""
}
