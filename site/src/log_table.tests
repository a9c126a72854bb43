import test_tabs { css, open_tab, wait }
import ./pages { begin_correction }

with test_tabs

test "the log has each step of a correction, with the words as they were then" {
  tab = open_tab("/")
  begin_correction(tab, 3, 0, "No water, sorry.")
  tab.click("Issue correction")
  wait(1m)
  tab.click("Call Heron now")
  tab.click("Read #3 now")
  tab.click("They acknowledged")
  tab.click("Sign off")
  tab.click("Log")
  expect tab.texts(css("td.event"))[..3] == ["Signed off", "Acknowledged", "Sent"]

  tab.click("Download log")
  lines = tab.downloads()[0].text().lines().map(line => "{line}")
  old_words = `"Wording 1: Water truck reaches Mill Bridge at 1400. Bring clean containers, 20 liters a household."`
  expect lines[lines.size - 9..] == [
    `2027-03-01 09:00,Corrected,3,,"Wording 2: No water, sorry."`,
    `2027-03-01 09:00,Follow-up queued,3,Kestrel,"Wording 2: No water, sorry."`,
    `2027-03-01 09:00,Follow-up queued,3,Heron,"Wording 2: No water, sorry."`,
    "2027-03-01 09:00,Unsent copy withdrawn,3,Otter,{old_words}",
    `2027-03-01 09:00,Queued,3,Otter,"Wording 2: No water, sorry."`,
    "2027-03-01 09:01,Contact opened,,Heron,",
    `2027-03-01 09:01,Sent,3,Heron,"Wording 2: No water, sorry."`,
    `2027-03-01 09:01,Acknowledged,3,Heron,"Wording 2: No water, sorry."`,
    "2027-03-01 09:01,Signed off,,Heron,",
  ]

  expect lines.filter(line => line.contains("Delivered")) == ["2027-03-01 08:38,Delivered,1,,"]
}

test "a sender and words that look like the desk's own phrases are shown and logged whole" {
  tab = open_tab("/")
  tab.click("New message")
  tab.type("Words to read", "Warning: bridge closed. Use: Ridge Road")
  tab.type("From", "Roads, from Ashby")
  for target in ["Emergency", "To Otter", "Queue message", "Call Otter now", "Start reading #8"] {
    tab.click(target)
  }

  expect tab.texts(css(".prompter p"))[0]
    == "Message 8, emergency, from Roads, from Ashby, 6 words."

  words = "Wording 1: Warning: bridge closed. Use: Ridge Road"
  tab.click("Log")
  expect tab.texts(css("td.wording"))[0] == words
  expect tab.texts(css("td.wording bdi"))[0] == "Warning: bridge closed. Use: Ridge Road"
  tab.click("Download log")
  expect tab.downloads()[0].text().lines().last() == "2027-03-01 09:00,Sent,8,Otter,{words}"
  tab.type(css("input[type=search]"), "1: Warning")
  wait(1s)
  expect tab.texts(css("td.event")) == ["Sent", "Queued"]
}

test "the log gives no words for a cancellation, and nothing for a line that has no wording" {
  tab = open_tab("/")
  for target in ["Mark sent: #6 to Kestrel", "Open #6"] { tab.click(target) }
  for target in ["Cancel message", "Cancel it", "Close message", "Log"] { tab.click(target) }
  expect tab.texts(css("td.event"))[..2] == ["Follow-up queued", "Canceled"]
  expect tab.texts(css("td.wording"))[..2] == ["Cancellation", ""]
}
