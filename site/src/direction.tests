// Words and names that run from right to left.
import test_tabs { BrowserTab, css, open_tab, wait }
import ./pages { begin_correction, choose_wording }

with test_tabs

// These say "Send the trucks to Millbrook and not to Ashby", and "Water team".
const arabic = "أرسلوا الشاحنات إلى Millbrook وليس إلى Ashby"
const sender = "فريق المياه"

fn write_emergency(tab: BrowserTab, words: Str, from: Str, call_signs: [Str]) {
  tab.click("New message")
  tab.paste("Words to read", words)
  tab.paste("From", from)
  tab.click("Emergency")
  for call_sign in call_signs { tab.click("To {call_sign}") }
}

fn reading_to_otter(words: Str, from: Str) -> BrowserTab {
  tab = open_tab("/")
  write_emergency(tab, words, from, ["Otter"])
  for target in ["Queue message", "Call Otter now", "Start reading #8"] { tab.click(target) }
  tab
}

// The places of these elements in the document, as they're drawn from the left.
fn from_the_left(tab: BrowserTab, selector: Str) -> List<Int> {
  boxes = tab.bounding_boxes(css(selector))
  List.filled_by(boxes.size, i => i).sorted_by(i => boxes[i].x)
}

test "a script in Arabic is drawn and lit from the right, under a heading that keeps its order" {
  set_time_limit(120s)
  tab = reading_to_otter(arabic, sender)
  expect from_the_left(tab, ".prompter .body span") == [6, 5, 4, 3, 2, 1, 0]

  // The heading is "Message 8, emergency, from", the sender's two words, and "7 words."
  expect from_the_left(tab, ".prompter p:first-child span") == [0, 1, 2, 3, 5, 4, 6, 7]

  // At 45 words a minute, the heading takes under 11 seconds.
  wait(11s)
  expect tab.texts(css(".now")) == ["أرسلوا"]
  wait(8s)
  expect tab.texts(css(".now")) == ["Ashby"]
}

test "a script in English is drawn from the left, with nothing added" {
  set_time_limit(120s)
  tab = reading_to_otter("Send the trucks to Millbrook", "José Muñoz")
  expect from_the_left(tab, ".prompter .body span") == [0, 1, 2, 3, 4]
  expect from_the_left(tab, ".prompter p:first-child span") == [0, 1, 2, 3, 4, 5, 6, 7]
  expect tab.texts(css(".prompter p"))[0] == "Message 8, emergency, from José Muñoz, 5 words."
}

test "no sender moves the rest of the heading, whatever invisible marks were pasted with it" {
  set_time_limit(120s)
  from = each("מים", "\u{202e}Water", "\u{2067}مياه", "\u{2069}مياه")
  tab = reading_to_otter("Ten tents", from)
  expect from_the_left(tab, ".prompter p:first-child span") == [0, 1, 2, 3, 4, 5, 6]
}

const gull = "نورس"
const falcon = "صقر 7"

fn times_in(text: Str, part: Str) -> Int { text.split_text(part).list().size - 1 }

// Wherever the page has these words or this name, they take their own direction and nothing else
// does. So each is the whole of an element that says so, or is between Unicode's isolates.
fn expect_set_apart(tab: BrowserTab) {
  shown = tab.texts(css("body"))[0]
  apart = tab.texts(css("[dir=auto]:not(input, textarea), bdi, .call-sign:not(:has(bdi))"))
  for part in [arabic, sender, gull, falcon] {
    isolated = times_in(shown, "\u{2068}{part}\u{2069}")
    expect (part, times_in(shown, part)) == (part, apart.count(it => it == part) + isolated)
  }
}

test "no screen lets a message's words or a name mix with the words around them" {
  set_time_limit(120s)
  (tab, other) = (open_tab("/"), open_tab("/"))
  for (was, call_sign) in [("Kestrel", gull), ("Otter", falcon)] {
    tab.click("Edit {was}")
    tab.type("Call sign", call_sign)
    tab.click("Save station")
  }

  write_emergency(tab, arabic, sender, [gull, falcon])
  expect ["Words to read", "From"].all(field => tab.attribute(field, "dir") == "auto")
  wait(4m)
  for target in [
    "Queue message",
    "Call {falcon} now",
    "Start reading #8",
    "They acknowledged",
    "Repeat #8 to {falcon}",
    "Start reading #8",
    "Messages",
    "Log",
    "Board",
    "Edit {gull}",
    "Close",
  ] {
    tab.click(target)
    expect_set_apart(tab)
  }

  // The other tab stops the reading with new words, and this one is told of them.
  begin_correction(other, 8, 2, "No trucks.")
  other.click("Issue correction")
  wait(1s)
  begin_correction(tab, 8, 2, "Two trucks.")
  begin_correction(other, 8, 2, arabic)
  other.click("Issue correction")
  wait(1s)
  expect tab.is_visible("Stop reading") and tab.is_visible("Go on with mine")
  expect_set_apart(tab)

  for target in [
    "Close", "Discard", "Cancel message", "Cancel it", "Close message", "Go on", "Sign off",
  ] {
    tab.click(target)
    expect_set_apart(tab)
  }
}

test "the question about paper and a station that has stood down set their names apart too" {
  tab = open_tab("/")
  tab.click("Add station")
  tab.type("Call sign", gull)
  tab.click("Save station")
  write_emergency(tab, arabic, sender, [gull])
  tab.click("Queue message")
  begin_correction(tab, 8, 4, "No trucks.")
  for target in ["Issue correction", "Mark sent: #8 to {gull}"] { tab.click(target) }
  expect_set_apart(tab)

  choose_wording(tab, 2)
  for target in ["Acknowledged: #8 by {gull}", "Edit {gull}", "Stood down", "Save station"] {
    tab.click(target)
  }

  expect tab.is_visible("{gull} (stood down)")
  expect_set_apart(tab)
}

test "a correction into the other direction shows each wording in its own" {
  english = "Send the trucks إلى Millbrook وليس إلى Ashby"
  (before, after) = each((arabic, english), (english, arabic))
  tab = open_tab("/")
  write_emergency(tab, before, "", ["Otter"])
  tab.click("Queue message")
  begin_correction(tab, 8, 2, after)
  expect tab.texts(css(".wording-change [dir=auto]")) == [before, after]
}
