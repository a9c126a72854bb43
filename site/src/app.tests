import test_tabs { css, open_tab }

with test_tabs

test "nothing runs off a phone's screen, even a very long word" {
  tab = open_tab("/")
  tab.resize(360, 740)
  tab.click("New message")
  tab.paste("Words to read", "w".repeat(120))
  tab.click("Emergency")
  tab.click("To Heron")
  expect not tab.overflows_horizontally(css("dialog"))
  tab.click("Queue message")

  for step in ["Call Heron now", "Read #8 now", "Messages", "Log"] {
    expect not tab.overflows_horizontally(css("html"))
    tab.click(step)
  }

  expect not tab.overflows_horizontally(css("html"))
}
