// Downloading a backup, and opening one. What a backup would lose is found in rules/backup.stet.
import browser
import json
import widgets/toasts
import ./leaving { may_replace_desk }
import ./panels
import ./rules/desk { Desk }
import ./state

const most_named = 10

pub fn download() {
  Files.download(File([json.encode(state.desk)], "radio-desk.json"))
}

pub action open(file: File) {
  skip if running

  text = (await Files.read_text(file)) else ""
  backup = json.try_decode<Desk>(text) else {
    toasts.show("That file isn't a backup of a desk, or it's damaged.", kind: :error)
    return
  }

  await offer_to_restore(backup)
}

fn offer_to_restore(backup: Desk) {
  loop {
    named = state.forgotten_by(backup)
    if not await may_replace_desk("Go back to this backup?", warning: warning_about(named)) {
      return
    }

    // Another tab may have changed a message while the question was open.
    if state.forgotten_by(backup) == named { break }
  }

  state.replace_desk(backup, false)
  panels.close_all()
}

fn warning_about(numbers: [Int]) -> Text {
  if numbers.is_empty() { return "" }
  named = numbers[..min(numbers.size, most_named)].map(number => "#{number}").join(", ")
  others = if numbers.size > most_named { " and {numbers.size - most_named} more" } else { "" }
  "This backup lacks part of the record of {named}{others}. It may queue words that have been replaced, miss a station that needs a correction, or use a number again. "
}
