import test_tabs { BrowserTab, css, open_tab, wait }
import ./pages { expected, wait_until }

with test_tabs

test "the console counts down to each contact, through it, and on to the next" {
  tab = open_tab("/")
  expect tab.texts(css(".contact-time b")) == ["09:04", "09:11", "09:18", "09:37"]
  expect tab.texts(css(".next h2 .call-sign")) == ["Kestrel"]
  expect tab.texts(css(".countdown *")) == ["Starts in", "4:00"]
  wait(270s)
  expect tab.texts(css(".countdown *")) == ["Listening for", "1:30"]
  wait(90s)
  expect tab.texts(css(".next h2 .call-sign")) == ["Heron"]
  expect tab.texts(css(".countdown *")) == ["Starts in", "5:00"]
  expect tab.texts(css("#lane-0 .contact-time b")) == ["09:34"]
  expect tab.texts(css(".clock")) == ["09:06 UTC"]
}

test "each gauge adds up the cards that are planned, and draws them to scale" {
  tab = open_tab("/")
  expect tab.texts(css(".next .gauge p")) == ["1:16 of 2:00 filled, 1 left for later"]
  expect tab.texts(css(".lane .gauge p"))
    == ["1:16 of 2:00 filled", "2:10 of 3:00 filled", "0:41 of 2:00 filled", "0:38 of 3:00 filled"]
  expect tab.texts(css(".next .bar span")) == ["#6", "#5"]

  bar = tab.bounding_box(css(".next .bar"))
  blocks = tab.bounding_boxes(css(".next .bar span"))
  expect blocks.map(block => (120.0 * block.width / bar.width).round()) == [40.0, 36.0]
}

test "the dial puts each contact at its minute" {
  tab = open_tab("/")
  track = tab.bounding_box(css("#track-1"))
  minute = track.width / 65.0
  marks = tab.bounding_boxes(css("#track-1 span"))

  // The dial begins at 08:55, and Heron listens for three minutes at 09:11 and at 09:41.
  expect marks.map(mark => ((mark.x - track.x) / minute).round()) == [16.0, 46.0]
  expect marks.map(mark => (mark.width / minute).round()) == [3.0, 3.0]
  expect tab.bounding_boxes(css("#track-1 .loaded")) == [marks[0]]

  ticks = tab.bounding_boxes(css(".scale span"))
  expect tab.texts(css(".scale span"))[..2] == ["09:00", "09:10"]
  expect ticks[..2].map(tick => ((tick.x + tick.width / 2.0 - track.x) / minute).round())
    == [5.0, 15.0]
  expect ((tab.bounding_box(css(".needle")).x - track.x) / minute).round() == 5.0
}

test "the gauge warns of a contact that runs over, and of an emergency that has no room" {
  tab = open_tab("/")
  for _ in 0..2 {
    tab.click("New message")
    tab.paste("Words to read", "word ".repeat(90))
    tab.click("Emergency")
    tab.click("To Otter")
    tab.click("Queue message")
  }

  // The script has 96 words, and Otter copies 45 a minute.
  expect tab.texts(css("#lane-2 .gauge p"))
    == ["2:18 of 2:00 filled", "Runs over by 0:18", "No room for 1 emergency"]
}

test "Go on air straight after signing off calls the next station, and not the same one" {
  tab = open_tab("/")
  wait(4m)
  tab.press("g")
  wait(30200ms)
  tab.click("Sign off")
  tab.press("g")
  expect tab.texts(css("#on-air h2 .call-sign")) == ["Heron"]
}

test "whenever a contact is signed off from, every tab moves on to the next at once" {
  set_time_limit(120s)
  (operator, other) = (open_tab("/"), open_tab("/"))
  wait(4m)
  operator.click("Go on air")
  wait(each(0s, 1s, 119s) + each(0ms, 1ms, 500ms, 900ms))
  operator.click("Sign off")
  wait(50ms)
  for tab in [operator, other] {
    expect tab.texts(css(".next h2 .call-sign")) == ["Heron"]
    expect tab.texts(css("#lane-0 .contact-time b")) == ["09:34"]
  }
}

// Base listens from 09:00 for 30 minutes, which covers the contacts of Kestrel, Heron and Otter.
fn tab_with_base() -> BrowserTab {
  tab = open_tab("/")
  tab.click("Add station")
  tab.type("Call sign", "Base")
  tab.type("One contact is at (UTC)", "09:00")
  tab.type("Minutes in a contact", "30")
  tab.click("Save station")
  tab
}

fn offered(tab: BrowserTab) -> Text { tab.texts(css(".next h2 .call-sign")).join(" ") }

test "a long contact with no cards doesn't hide a short one that has an emergency" {
  tab = tab_with_base()
  wait(2m)
  expect offered(tab) == "Base"
  wait(150s)
  expect offered(tab) == "Kestrel"
  expect tab.texts(css(".countdown *")) == ["Listening for", "1:30"]
  tab.press("g")
  expect tab.texts(css("#on-air h2 .call-sign")) == ["Kestrel"]
  tab.click("Sign off")
  expect offered(tab) == "Base"
}

test "of two emergencies the contact that ends first is offered, and either beats a priority" {
  tab = tab_with_base()
  tab.click("New message")
  tab.type("Words to read", "The dam has failed.")
  for target in ["Emergency", "To Base", "Queue message"] { tab.click(target) }
  wait(270s)
  expect offered(tab) == "Kestrel"
  wait(7m)
  expect offered(tab) == "Base"
}

test "signing off leaves a contact that began during the call, until that too is called" {
  set_time_limit(120s)
  tab = open_tab("/")
  wait_until("09:03:00")
  tab.click("Call Kestrel now")
  wait_until("09:04:01")
  tab.click("Sign off")
  for _ in 0..2 {
    expect offered(tab) == "Kestrel" and tab.texts(css(".countdown *")) == ["Listening for", "1:59"]
    expect tab.texts(css(".next .gauge p")) == ["1:16 of 1:59 filled, 1 left for later"]
    expect expected(tab, 0, [6, 5, 4]) == "09:05 09:06 09:35"
    tab.reload()
  }

  tab.click("Go on air")
  wait_until("09:04:10")
  tab.click("Sign off")
  expect offered(tab) == "Heron" and expected(tab, 0, [6]) == "09:35"
}

test "a call that ends in the second that a contact starts leaves all of that contact" {
  set_time_limit(120s)
  tab = open_tab("/")
  wait_until("09:02:00")
  for target in ["Call Kestrel now", "Start reading #6"] { tab.click(target) }
  wait_until("09:02:40")
  for target in ["They acknowledged", "Start reading #5"] { tab.click(target) }
  wait_until("09:03:16")
  tab.click("They acknowledged")
  wait_until("09:04:00")
  expect expected(tab, 0, [4]) == "09:05"
  tab.click("Sign off")
  expect expected(tab, 0, [4]) == "09:05" and offered(tab) == "Kestrel"
  expect tab.texts(css(".next .gauge p")) == ["0:54 of 2:00 filled"]
}
