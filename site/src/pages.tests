// What the page tests share. They work on the practice desk, which is in rules/example.stet.
import test_tabs { BrowserTab, css, open_tab, wait }
import time

// The numbers on the cards in one pile of one lane, in order.
pub fn pile(tab: BrowserTab, lane: Int, name: Str) -> Text {
  tab.texts(css("#lane-{lane} .{name} .serial")).join(" ")
}

// A lane's piles, from left to right.
pub fn lane(tab: BrowserTab, id: Int) -> Text {
  ["drafted", "planned", "waiting", "sent", "acknowledged"]
    .map(name => pile(tab, id, name))
    .join(" | ")
}

// Opens a message's sheet from its card in one lane.
pub fn open_card(tab: BrowserTab, number: Int, lane_id: Int) {
  tab.click(css("#card-{number}-{lane_id} .serial"))
}

pub fn begin_correction(tab: BrowserTab, number: Int, lane_id: Int, text: Str) {
  open_card(tab, number, lane_id)
  tab.click("Correct")
  tab.type("Words to read", text)
}

// Answers Mark sent's question. Wordings count from 1 here, as they do on the page.
pub fn choose_wording(tab: BrowserTab, wording: Int) {
  tab.click(css(".wordings li:nth-child({wording}) button"))
}

// Waits until a time of the day on which the tests begin, such as "09:04:20". Their clock runs
// a fraction of a millisecond after each second, as the page's ticks do.
pub fn wait_until(clock: Str) {
  of_day = time.TimeOfDay.parse(clock) else panic("it isn't a time")
  now = Clock.now()
  wait(time.date(now).at(of_day) - now.round_down(1s))
}

pub fn gauge(tab: BrowserTab, lane_id: Int) -> Text {
  tab.texts(css("#lane-{lane_id} .gauge p"))[0]
}

// When each of these cards in one lane is expected, as in "09:05 09:06".
pub fn expected(tab: BrowserTab, lane_id: Int, numbers: [Int]) -> Text {
  numbers
    .flat_map(number => tab.texts(css("#card-{number}-{lane_id} .expected")))
    .map(text => text.replace("Expected by ", ""))
    .join(" ")
}

// Changes only the deadline of a message that has been queued.
pub fn set_deadline(tab: BrowserTab, number: Int, lane_id: Int, clock: Str) {
  open_card(tab, number, lane_id)
  tab.click("Correct")
  tab.type("Needed by (UTC)", clock)
  tab.click("Issue correction")
}

pub fn needed(tab: BrowserTab, number: Int, lane_id: Int) -> Text {
  tab.texts(css("#card-{number}-{lane_id} .needed")).join("").replace("Needed by ", "")
}

pub fn mark(tab: BrowserTab, number: Int, lane_id: Int) -> Text {
  tab.texts(css("#card-{number}-{lane_id} .mark")).join("")
}

pub fn counted(tab: BrowserTab) -> List<Text> { tab.texts(css(".tally [data-mark]")) }

pub fn backup_of(tab: BrowserTab) -> Text {
  for target in ["Your desk", "Download a backup", "Close"] { tab.click(target) }
  tab.downloads().last()?.text() else panic("nothing was downloaded")
}

// Puts a file on the tab's device, for `open_file` to find.
pub fn add_backup(tab: BrowserTab, name: Str, text: Str) {
  tab.add_file(name, "application/json", text.bytes)
}

pub fn download_as(tab: BrowserTab, name: Str) { add_backup(tab, name, backup_of(tab)) }

// Opens a file as a backup, and leaves the question unanswered.
pub fn open_file(tab: BrowserTab, name: Str) {
  if not tab.is_visible("Download a backup") { tab.click("Your desk") }
  tab.type(css("input[type=file]"), name)
}

// Another tab takes these steps, and this one doesn't hear of them.
pub fn sleep_through(tab: BrowserTab, steps: fn(BrowserTab)) {
  other = open_tab("/", browser: "other")
  other.store(:unsent, "desk", tab.stored(:unsent, "desk"))
  steps(other)
  tab.store(:unsent, "desk", other.stored(:unsent, "desk"), is_heard: false)
}

// The press gets this notice, and saves nothing.
pub fn expect_refusal(
  tab: BrowserTab,
  press: Str,
  notice: Str = "That wasn't done, because the desk has changed meanwhile.",
) {
  saved = tab.stored(:unsent, "desk")
  tab.click(press)
  expect tab.is_visible(notice)
  expect tab.stored(:unsent, "desk") == saved
}
