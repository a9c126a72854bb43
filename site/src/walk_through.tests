// The walk-through in README.md, step by step. Change the two together.
import test_tabs { css, open_tab }
import ./pages { open_card }

with test_tabs

const new_words =
  "Water truck reaches Mill Bridge at 1600. Bring clean containers, 20 liters a household."

test "a newcomer corrects the water truck's time, and reads it out until it's delivered" {
  tab = open_tab("/")
  tab.click("Correct #3")
  tab.type("Words to read", tab.value("Words to read").replace("1400", "1600"))
  expect tab.texts(css(".effects li > *")).chunks(3).map(row => row.join(" | ")) == [
    "Kestrel | Acknowledged it | Correction queued",
    "Heron | May have heard it | Correction queued",
    "Otter | Hasn't heard it | Unsent copy withdrawn, new wording queued",
  ]

  tab.click("Issue correction")
  expect [0, 1, 2].map(id => tab.count(css(".queued #card-3-{id}"))) == [1, 1, 1]
  expect [0, 1, 2].map(id => tab.count(css("#card-3-{id} .follow-up"))) == [1, 1, 0]

  for call_sign in ["Kestrel", "Heron", "Otter"] {
    tab.click("Call {call_sign} now")
    if call_sign == "Kestrel" { expect tab.texts(css(".order .urgency"))[0] == "Emergency" }
    tab.click("Read #3 now")
    (kind, ending) = if call_sign == "Otter" {
      ("Message", "Over.")
    } else {
      ("Correction to message", "Discard the earlier wording. Over.")
    }

    expect tab.texts(css(".prompter p"))
      == ["{kind} 3, priority, from Water team, 14 words.", new_words, ending]
    for target in ["They acknowledged", "Sign off"] { tab.click(target) }
  }

  open_card(tab, 3, each(0..3))
  expect tab.texts(css(".progress")) == ["Delivered"]
}
