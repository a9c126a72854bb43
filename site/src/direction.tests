// Words and names that run from right to left.
import test_tabs { BrowserTab, css, open_tab, wait }

with test_tabs

// These say "Send the trucks to Millbrook and not to Ashby", and "Water team".
const arabic = "أرسلوا الشاحنات إلى Millbrook وليس إلى Ashby"
const sender = "فريق المياه"

fn write_emergency(tab: BrowserTab, words: Str, from: Str, call_signs: [Str]) {
  tab.click("New message")
  tab.paste("Words to read", words)
  tab.paste("From", from)
  tab.click("Emergency")
  for call_sign in call_signs { tab.click("To {call_sign}") }
}

fn reading_to_otter(words: Str, from: Str) -> BrowserTab {
  tab = open_tab("/")
  write_emergency(tab, words, from, ["Otter"])
  for target in ["Queue message", "Call Otter now", "Start reading #8"] { tab.click(target) }
  tab
}

// The places of these elements in the document, as they're drawn from the left.
fn from_the_left(tab: BrowserTab, selector: Str) -> List<Int> {
  boxes = tab.bounding_boxes(css(selector))
  List.filled_by(boxes.size, i => i).sorted_by(i => boxes[i].x)
}

test "a script in Arabic is drawn and lit from the right, under a heading that keeps its order" {
  set_time_limit(120s)
  tab = reading_to_otter(arabic, sender)
  expect from_the_left(tab, ".prompter .body span") == [6, 5, 4, 3, 2, 1, 0]

  // The heading is "Message 8, emergency, from", the sender's two words, and "7 words."
  expect from_the_left(tab, ".prompter p:first-child span") == [0, 1, 2, 3, 5, 4, 6, 7]

  // At 45 words a minute, the heading takes under 11 seconds.
  wait(11s)
  expect tab.texts(css(".now")) == ["أرسلوا"]
  wait(8s)
  expect tab.texts(css(".now")) == ["Ashby"]
}

test "a script in English is drawn from the left, with nothing added" {
  set_time_limit(120s)
  tab = reading_to_otter("Send the trucks to Millbrook", "José Muñoz")
  expect from_the_left(tab, ".prompter .body span") == [0, 1, 2, 3, 4]
  expect from_the_left(tab, ".prompter p:first-child span") == [0, 1, 2, 3, 4, 5, 6, 7]
  expect tab.texts(css(".prompter p"))[0] == "Message 8, emergency, from José Muñoz, 5 words."
}
