// Typing a time, key by key, in a browser that uses AM and PM.
import test_tabs { BrowserTab, css, open_tab, role, wait }
import ./pages { begin_correction, needed, open_card, pile, set_deadline }

with test_tabs

const contact_field = "One contact is at (UTC)"
const deadline_field = "Needed by (UTC)"

fn real_tab() -> BrowserTab {
  tab = open_tab("/")
  expect not tab.overflows_horizontally(css("html"))  // This moves the test to a real browser.
  tab
}

// Types over whatever the field has, without rubbing that out first.
fn key_in(tab: BrowserTab, field: Str, keys: Str) {
  tab.focus(field)
  for key in keys.chars { tab.press("{key}") }
}

fn begin_daily_station(tab: BrowserTab) {
  tab.click("Add station")
  tab.type("Call sign", "Plover")
  tab.type("It repeats", "Once a day")
}

fn begin_correcting_six(tab: BrowserTab) {
  open_card(tab, 6, 0)
  tab.click("Correct")
}

test "1230 for a new station is half past noon, and its form shows that again" {
  set_time_limit(120s)
  tab = real_tab()
  begin_daily_station(tab)
  key_in(tab, contact_field, "1230")
  tab.click("Save station")
  expect tab.texts(css("#lane-4 .contact-time b")) == ["12:30"]
  tab.click("Edit Plover")
  expect tab.value(contact_field) == "12:30" and tab.attribute(contact_field, "type") != "time"
}

test "a deadline is the time that was typed, whatever the field had" {
  set_time_limit(120s)
  (was, keys, deadline) =
    each(("14:00", "1130", "11:30"), ("14:00", "11:30", "11:30"), ("", "0930", "09:30"))

  tab = real_tab()
  if not was.is_empty() { set_deadline(tab, 6, 0, was) }
  begin_correcting_six(tab)
  key_in(tab, deadline_field, keys)
  expect tab.texts(css("#deadline-meaning")) == ["Needed by {deadline}"]
  tab.click("Issue correction")
  expect needed(tab, 6, 0) == deadline
}

test "a click in the field lets a time be typed over it, and the preview stays meanwhile" {
  set_time_limit(120s)
  tab = real_tab()
  set_deadline(tab, 6, 0, "14:00")
  begin_correction(tab, 6, 0, "No helicopter.")
  tab.click(deadline_field)
  for key in ["1", "1", "3"] { tab.press(key) }
  expect tab.texts(css("#deadline-meaning")) == ["24-hour time, as 1230 or 12:30"]
  expect tab.texts(css(".effect")) == ["Unsent copy withdrawn, new wording queued"]
  tab.press("0")
  tab.click("Issue correction")
  expect needed(tab, 6, 0) == "11:30"
}

test "what isn't a time is refused with a sentence, and nothing is saved" {
  set_time_limit(120s)
  tab = real_tab()
  set_deadline(tab, 6, 0, "14:00")
  saved = tab.stored(:unsent, "desk")
  keys = each("2460", "12")
  if each(true, false) {
    begin_correcting_six(tab)
    key_in(tab, deadline_field, keys)
    tab.click("Issue correction")
    expect tab.texts(css("dialog .alert"))
      == ["Type the deadline in 24-hour time, as 1230 or 12:30, or leave it blank."]
  } else {
    begin_daily_station(tab)
    key_in(tab, contact_field, keys)
    tab.click("Save station")
    expect tab.texts(css("dialog .alert"))
      == ["Type the time of one contact in 24-hour time, as 1230 or 12:30."]
  }

  expect tab.stored(:unsent, "desk") == saved
}

test "a half-typed deadline stops the message, until it is finished or cleared" {
  set_time_limit(120s)
  is_finished = each(true, false)
  tab = real_tab()
  tab.click("New message")
  tab.type("Words to read", "Boil all water.")
  tab.click("To Heron")
  key_in(tab, deadline_field, "10")
  tab.click("Queue message")
  expect tab.count(css("#card-8-1")) == 0

  if is_finished {
    tab.focus(deadline_field)
    for key in ["end", "3", "0"] { tab.press(key) }
  } else {
    tab.click("Clear the deadline")
  }

  tab.click("Queue message")
  expect pile(tab, 1, "planned") == "#2 #5 #8"
  expect needed(tab, 8, 1) == if is_finished { "10:30" } else { "" }
}

test "a deadline that is rubbed out from the keys is gone" {
  set_time_limit(120s)
  tab = real_tab()
  set_deadline(tab, 6, 0, "09:30")
  begin_correcting_six(tab)
  tab.focus(deadline_field)
  tab.press("backspace")
  tab.click("Issue correction")
  expect tab.count(role(:dialog)) == 0 and needed(tab, 6, 0) == ""
}

test "a deadline's hour can be rubbed out and typed again, though the clock ticks meanwhile" {
  set_time_limit(120s)
  tab = real_tab()
  set_deadline(tab, 6, 0, "09:30")
  begin_correction(tab, 6, 0, "No helicopter.")
  tab.focus(deadline_field)
  for key in ["home", "delete", "delete"] { tab.press(key) }
  wait(2s)  // Each tick redraws the form, which has to keep the half-typed text and the cursor.
  for key in ["1", "1"] { tab.press(key) }
  tab.click("Issue correction")
  expect needed(tab, 6, 0) == "11:30"
}

// Each is typed over the one before, which is in the other half of the day.
fn times_round_the_clock() -> List<Text> {
  List.filled_by(24, i => "{(i / 2 + i % 2 * 12).zero_pad(2)}:{(i * 59 / 23).zero_pad(2)}")
}

test "every hour of the day comes out as it was typed, in both fields" {
  set_time_limit(240s)
  colon = each("", ":")
  tab = real_tab()
  begin_daily_station(tab)
  for clock in times_round_the_clock() {
    key_in(tab, contact_field, clock.replace(":", colon))
    tab.press("enter")
    expect tab.texts(css("#lane-4 .contact-time b")) == [clock]
    tab.click("Edit Plover")
    expect tab.value(contact_field) == clock
  }

  tab.click("Close")
  begin_correcting_six(tab)
  for clock in times_round_the_clock() {
    tab.focus("From")
    key_in(tab, deadline_field, clock.replace(":", colon))
    day = if clock <= "09:00" { " tomorrow" } else { "" }
    expect tab.texts(css("#deadline-meaning")) == ["Needed by {clock}{day}"]
  }
}
