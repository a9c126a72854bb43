import test_tabs { css, open_tab, wait }
import ./pages { begin_correction, lane, pile }

with test_tabs

test "a whole contact can be worked from the keys" {
  tab = open_tab("/")
  for key in ["a", "r", "g", "a", "r", "r"] { tab.press(key) }
  expect lane(tab, 0) == " | #5 | #4 | #6 | #3 #1"
  for key in ["p", "r", "a", "r"] {
    wait(20s)
    tab.press(key)
  }

  for key in ["x", "a"] { tab.press(key) }
  expect lane(tab, 0) == " |  | #4 | #5 | #6 #3"
}

test "a key can't acknowledge a wording that was replaced during its reading" {
  tab = open_tab("/")
  for key in ["g", "r"] { tab.press(key) }
  begin_correction(tab, 6, 0, "No helicopter.")
  tab.click("Issue correction")
  tab.press("a")
  expect tab.is_visible("Stop reading") and pile(tab, 0, "acknowledged") == "#3 #1"
}

test "the keys are left alone in a form" {
  tab = open_tab("/")
  tab.press("n")
  tab.type("Words to read", "grain")
  tab.press_in("To Otter", "g")
  expect tab.value("Words to read") == "grain" and tab.count(css("#on-air")) == 0
}

test "a question mark opens the help" {
  tab = open_tab("/")
  tab.press("?")
  expect tab.is_visible("Start reading the next card")
}
