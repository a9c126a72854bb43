import test_tabs { css, open_tab, wait }
import ./pages { begin_correction, choose_wording, pile }

with test_tabs

test "a new station gets a lane and a place in the timetable" {
  tab = open_tab("/")
  tab.click("Add station")
  tab.type("Call sign", "Plover")
  tab.type("One contact is at (UTC)", "14:32")
  tab.type("It repeats", "Every 30 minutes")
  tab.type("Minutes in a contact", "5")
  tab.click("Save station")
  expect tab.texts(css("#lane-4 .contact-time b")) == ["09:02"]
  expect tab.texts(css(".next h2 .call-sign")) == ["Plover"]
  expect tab.texts(css(".next .gauge p")) == ["0:00 of 5:00 filled"]
}

test "each mistake in the form gets a sentence" {
  tab = open_tab("/")
  tab.click("Add station")
  tab.click("Save station")
  expect tab.is_visible("Give the station a call sign.")
  tab.type("Call sign", " HERON")
  tab.click("Save station")
  expect tab.is_visible("Another station has that call sign.")
  tab.type("Call sign", "Plover")
  tab.type("One contact is at (UTC)", "")
  tab.click("Save station")
  expect tab.is_visible("Type the time of one contact in 24-hour time, as 1230 or 12:30.")
  tab.type("One contact is at (UTC)", "0915")
  tab.type("Minutes in a contact", "61")
  tab.click("Save station")
  expect tab.is_visible("A contact has to end before the next begins.")
  tab.type("Minutes in a contact", "3")
  tab.type("Words copied a minute", "0")
  tab.click("Save station")
  expect tab.count(css(".lane")) == 4
}

test "a faster pace lets more into the contact" {
  tab = open_tab("/")
  tab.click("Edit Kestrel")
  tab.type("Words copied a minute", "60")
  tab.click("Save station")
  expect pile(tab, 0, "planned") == "#6 #5 #4"
  expect tab.texts(css("#lane-0 .length")) == ["0:35", "0:31", "0:46"]
}

test "a station that has stood down is still chased" {
  tab = open_tab("/")
  tab.click("Edit Marten")
  tab.click("Stood down")
  tab.click("Save station")
  tab.click(css("#card-7-3 button", text: "Queue"))
  for number in [2, 7] {
    tab.click("Mark sent: #{number} to Marten")
    if number == 2 { choose_wording(tab, 2) }
    tab.click("Acknowledged: #{number} by Marten")
  }

  expect tab.count(css("#lane-3")) == 0 and tab.is_visible("Marten (stood down)")
  tab.click("New message")
  expect tab.is_visible("To Otter") and not tab.is_visible("To Marten")
  tab.click("Close")

  begin_correction(tab, 1, 0, "Send no more counts.")
  tab.click("Issue correction")
  expect pile(tab, 3, "planned") == "#1"
}

test "a form that was left open doesn't put back a contact time that another tab has changed" {
  (first, second) = (open_tab("/"), open_tab("/"))
  first.click("Edit Kestrel")
  first.type("Place", "Lower Ford")
  second.click("Edit Kestrel")
  second.type("One contact is at (UTC)", "09:20")
  second.click("Save station")
  wait(1s)
  first.click("Save station")
  expect first.texts(css("#lane-0 .contact-time b")) == ["09:20"]
  expect first.value("Place") == "Lower Ford"
  expect first.has_text(css(".toast"), "changed in another tab")
}

test "a station that is chosen stays in the editor if another tab stands it down" {
  (writer, other) = (open_tab("/"), open_tab("/"))
  writer.click("New message")
  writer.click("To Marten")
  for target in ["Edit Marten", "Stood down", "Save station"] { other.click(target) }
  wait(1s)
  expect writer.is_checked("To Marten")
}

test "a half-filled form isn't lost to Escape or to a reload without a question" {
  tab = open_tab("/")
  tab.click("Add station")
  tab.press("escape")
  expect not tab.is_visible("Save station")
  tab.click("Add station")
  tab.type("Call sign", "Plover")
  tab.press("escape")
  tab.click("Keep writing")
  expect tab.value("Call sign") == "Plover"
  tab.click("Close")
  tab.click("Discard")
  expect not tab.is_visible("Save station")

  tab.click("Edit Otter")
  tab.type("Place", "North landing")
  tab.reload()
  expect tab.browser_messages() == ["Leave site?"]
}
