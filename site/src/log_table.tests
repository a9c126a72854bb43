import test_tabs { css, open_tab, wait }
import ./pages { begin_correction }

with test_tabs

test "the log has each step of a correction, with the words as they were then" {
  tab = open_tab("/")
  begin_correction(tab, 3, 0, "No water, sorry.")
  tab.click("Issue correction")
  wait(1m)
  tab.click("Call Heron now")
  tab.click("Read #3 now")
  tab.click("They acknowledged")
  tab.click("Sign off")
  tab.click("Log")
  expect tab.texts(css("td.event"))[..3] == ["Signed off", "Acknowledged", "Sent"]

  tab.click("Download log")
  lines = tab.downloads()[0].text().lines().map(line => "{line}")
  old_words = `"Wording 1: Water truck reaches Mill Bridge at 1400. Bring clean containers, 20 liters a household."`
  expect lines[lines.size - 9..] == [
    `2027-03-01 09:00,Corrected,3,,"Wording 2: No water, sorry."`,
    `2027-03-01 09:00,Follow-up queued,3,Kestrel,"Wording 2: No water, sorry."`,
    `2027-03-01 09:00,Follow-up queued,3,Heron,"Wording 2: No water, sorry."`,
    "2027-03-01 09:00,Unsent copy withdrawn,3,Otter,{old_words}",
    `2027-03-01 09:00,Queued,3,Otter,"Wording 2: No water, sorry."`,
    "2027-03-01 09:01,Contact opened,,Heron,",
    `2027-03-01 09:01,Sent,3,Heron,"Wording 2: No water, sorry."`,
    `2027-03-01 09:01,Acknowledged,3,Heron,"Wording 2: No water, sorry."`,
    "2027-03-01 09:01,Signed off,,Heron,",
  ]

  expect lines.filter(line => line.contains("Delivered")) == ["2027-03-01 08:38,Delivered,1,,"]
}
