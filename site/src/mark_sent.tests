// Mark sent, for a card that was read from paper.
import test_tabs { BrowserTab, css, open_tab }
import ./pages { begin_correction, lane, open_card }

with test_tabs

fn water_at(time: Int) -> Text {
  "Water truck reaches Mill Bridge at {time}. Bring clean containers, 20 liters a household."
}

fn move_water_to(tab: BrowserTab, time: Int) {
  begin_correction(tab, 3, 2, water_at(time))
  tab.click("Issue correction")
}

// Wordings count from 1 here, as they do on the page.
fn choose(tab: BrowserTab, wording: Int) {
  tab.click(css(".wordings li:nth-child({wording}) button"))
}

test "a station that was read the earlier words from paper is chased" {
  tab = open_tab("/")
  move_water_to(tab, 1600)
  expect tab.is_visible("3 follow-ups open")
  tab.click("Mark sent: #3 to Otter")
  expect lane(tab, 2) == "#7 | #3 |  |  | "
  expect tab.texts(css(".wordings .words")) == [water_at(1400), water_at(1600)]
  choose(tab, 1)

  expect lane(tab, 2) == "#7 | #3 |  |  | " and tab.is_visible("4 follow-ups open")
  expect tab.texts(css("#card-3-2 .follow-up")) == ["Correction"]
  expect tab.texts(css("#card-3-2 .length")) == ["0:49"]
  expect tab.texts(css("#card-3-2 .text")) == [water_at(1600)]
  expect tab.texts(css("#card-3-2 footer button")) == ["Mark sent"]
  open_card(tab, 3, 2)
  expect tab.texts(css("#trail-2 li *"))
    == ["Wording 1", "Read 09:00, no answer", "Wording 2", "Correction queued"]
}

// The operator knows only the words on the paper, and takes every offer that the page makes.
// Kestrel had acknowledged the first wording, Heron hadn't answered, and Otter hadn't been read it.
test "whatever was read from paper, a station is chased unless it has the current words" {
  set_time_limit(120s)
  (id, corrections) = (each(0..3), each(0..3))
  times = List.filled_by(corrections + 1, i => 1400 + 200 * i)
  read = each(0..times.size)
  call_sign = ["Kestrel", "Heron", "Otter"][id]

  tab = open_tab("/")
  for time in times[1..] { move_water_to(tab, time) }
  if tab.is_visible("Repeat #3 to {call_sign}") { tab.click("Repeat #3 to {call_sign}") }
  tab.click("Mark sent: #3 to {call_sign}")
  if tab.texts(css(".wordings .words")).find(water_at(times[read])) is some(at) {
    choose(tab, at + 1)
  }

  acknowledge = "Acknowledged: #3 by {call_sign}"
  if tab.is_visible(acknowledge) { tab.click(acknowledge) }

  has_the_truth = read == corrections
  expect tab.attribute(css("#card-3-{id}"), "data-stage")
    == if has_the_truth { "acknowledged" } else { "queued" }
  if not has_the_truth {
    expect tab.texts(css("#card-3-{id} .follow-up")) == ["Correction"]
  }

  open_card(tab, 3, id)
  expect tab.texts(css("#trail-{id} [data-answer] b")).last() == "Wording {read + 1}"
}
