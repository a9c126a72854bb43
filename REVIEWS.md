# Reviews

## 2027-01-09, of commit 13511ed

I read the rules and the views, and drove the built page in Chromium. I found three bugs, and no
way to break the brief's three rules on a desk that's used in one tab and never replaced.

**Tried, and found right:** 1,229 random steps across midnight, compared after each with a separate
model of cards, follow-ups, delivery, expected times, marks and Give up. Also double clicks, held
keys, keys in dialogs, half-typed deadlines, odd text, a 3,000-word correction, two tabs, a
cancellation during a reading, cut and tampered backups, full storage, a killed browser, and a desk
of 3,200 messages, where a click takes under 0.3 seconds.

### Bugs, worst first

Each begins on a fresh practice desk at 09:00 UTC.

**1. The backup warning misses a change of stations, so a cancellation is lost unannounced.**

- Input: under Your desk, download a backup, open it and press Replace desk, so that this is no
  longer the practice desk. Correct #3, untick Kestrel and Otter, and issue it. Kestrel now has
  "Disregard message 3" queued, and Otter's copy is withdrawn. Open the same backup again.
- Right: the warning names #3, as it does if you change the words of #3. README.md says that a
  backup that's behind is allowed "after a warning that names the messages at risk", and excepts
  only cards that were given up or queued again.
- Seen: no message is named. The question is word for word the one for a backup that's up to date.
  After Replace desk, Kestrel's cancellation is gone, and the withdrawn copy is queued for Otter.
- Likewise, add Otter to #1 and make it an Emergency. The backup opens with no message named, and
  #1 is Routine and "Delivered", though Otter never had it. A new deadline, a new draft and a
  Repeat of an acknowledged card are also lost without being named.

**2. The log, sorted by time with the oldest first, runs backward within each minute.**

- Input: within one minute, press Go on air, Start reading #6, They acknowledged and Sign off. Open
  Log, and click "Time (UTC)" once.
- Right: Contact opened, Sent, Acknowledged, Delivered, Signed off, as they happened.
- Seen: Signed off, Delivered, Acknowledged, Sent, Contact opened, while the minutes run forward.
  No seconds are shown, so a reader can't tell that the order is wrong.

**3. Searching Messages doesn't find the status or the number that a row shows.**

- Input: make #6 needed by 09:02, and give it up at 09:02. In Messages, whose row for it reads "#6"
  and "0 of 1 acknowledged, 1 given up", search for "given up", and then for "#6".
- Right: each finds #6. README.md calls this a table to search, and a message whose cards are all
  given up is no longer on the board.
- Seen: neither finds anything, and nor does "follow-up" or "acknowledged". "Under way", which no
  row shows, finds every message that's in progress.

### For the owner to decide

I saw each of these. README.md allows all but the last, but they could hurt.

- **A routine correction can go ahead of a real Emergency.** Otter acknowledges an Emergency, and
  then its Routine correction, "False alarm". A second Routine correction is again queued as an
  Emergency, and being older it goes before a new one, "Child trapped". A follow-up's deadline stops
  at the last acknowledged reading. Should its urgency stop there too?
- **An overdue follow-up has no Give up,** though the ticket gives it to any overdue card. This is
  README.md's open question. An overdue cancellation of #6 was still first in Kestrel's queue
  three days later.
- **Signing off a second late gives up a whole contact.** Call Kestrel at 09:03, and sign off at
  09:04:01. Its Emergency moves from 09:05 to 09:35 with no warning, though Kestrel is listening
  until 09:06.
- **A paper reading can't be recorded once its message is canceled,** so that station is never told
  to disregard it.
- **Two tabs that save in the same instant lose a change.** Of two Mark sent presses, one was lost
  with no warning, so a correction wouldn't have reached that station as a follow-up.
- **A tab that can't save goes on offering words that another tab has replaced.** It says only that
  it couldn't save.
- **Overlapping contacts hide a risk.** With Kestrel and Heron both at 09:04, #6 and #2 are each
  expected by 09:05, though they take 1:23 together. #2, needed by 09:05, isn't marked.
- **Text without spaces is timed as one word.** An 18-character Chinese sentence gets 0:20.
- **An older backup brings back a card that was given up,** and doesn't name it.
- **The practice desk never names the messages that a backup would lose,** even once you've
  corrected one there.

## 2027-01-09, a second look, of commit 1dc0a06

I looked where the review above didn't, again with the built page in Chromium. I found two bugs,
both with text that isn't English, and no way to break the brief's three rules. The code hasn't
changed since that review, so I didn't try its bugs again.

**Tried, and found right:** whom to call, and whom the console names for an Emergency, on 300 random
desks compared with a separate model. They had overlapping and all-day contacts, sign-offs, stations
that had stood down, and midnight. Also double taps on a phone and a tablet, Caps Lock, Escape
pressed over and over, bad numbers in a station's form, sorting Messages, the diff of punctuation
and markup, a reload at "Stop reading", another time zone, blocked storage, and a desk emptied in
another tab during a correction. With 40 stations, 4,000 queued cards and a message of 60 wordings,
the slowest click took 1.2 seconds.

### Bugs, worst first

Each begins on a fresh practice desk at 09:00 UTC.

**1. A right-to-left message that has a Latin name in it is shown out of order, and can read as its
opposite.**

- Input: queue an Emergency for Otter, call Otter, and start reading it. Its words are the Arabic
  for "Send the trucks to Millbrook and not to Ashby":

      أرسلوا الشاحنات إلى Millbrook وليس إلى Ashby

- Right: read from the right, the script has the words in the order in which they were typed. The
  operator says what the screen shows, and README.md rules out no language.
- Seen: read from the right, it says "Ashby and not to Millbrook send the trucks to". The form shows
  it in the same order. Only the moving highlight gives the true one.
- A sender in Arabic upsets the heading too. The count of words is drawn before the name, as in
  "from 9 ,NAME words."

**2. The downloaded log lacks the mark that Excel needs for accents and curly quotes.**

- Input: correct #5 to "Tell José Muñoz that Zoë’s safe". Open Log, and press Download log.
- Right: a spreadsheet shows those names. `stet doc csv.Writer.for_people` says that the file has to
  begin with a byte-order mark, or Excel shows such letters incorrectly.
- Seen: radio-log.csv is UTF-8 and begins "Time (UTC)", with no mark. Read as Windows-1252, the row
  says "Tell JosÃ© MuÃ±oz that ZoÃ«â€™s safe". I had no Excel here, so I checked only the bytes.

### For the owner to decide

I saw each of these. None breaks a written rule, but they could hurt.

- **An Emergency read from paper can be chased as Routine.** Correct #6 to "Helicopter is not
  coming", as Routine, and then mark wording 1 sent. The correction is Routine and waits until
  09:35. Mark it sent first, and the correction is an Emergency, expected by 09:05. An earlier
  ticket asked for "the message's present urgency", but README.md doesn't say so. Should replaced
  words keep their urgency, as they now keep their deadline?
- **The desk can't be opened without the site that serves it.** Reload with no network, and you get
  the browser's error page, with no way to the saved desk or a backup. Opened from a file, the page
  says that it needs a web server. README.md says "no server", and doesn't give this limit.
- **A time typed as four digits can be 12 hours out** where the browser uses AM and PM. Type 1230
  for a new daily station, and its contact is at 00:30. Type 1130 over a deadline of 14:00, and it
  becomes 23:30. The field does show AM or PM, but the rest of the desk uses 24 hours.
- **The Undo notice can cover Issue correction and Queue message.** In a window of 1024 by 700,
  acknowledge Heron's #3, and press Correct #3. Undo lies over Issue correction, and stays while the
  pointer is there, so that click takes back the answer. A phone's Queue message is covered too.
- **A reading's time has no day.** Three days on, Heron's #3 still says "Read 08:41, no answer",
  beside "Expected by 09:13", as if it were this morning's. Only the log has the date.
- **Mark sent during that station's contact starts a live reading.** At 09:04 go on air with
  Kestrel, and mark #4 sent, which you read from paper earlier. The console prompts you to read it,
  and #5 moves to 09:35 while that reading is open.
- **A station that has stood down is still counted on.** Let Marten acknowledge #2, and stand it
  down. With only the draft of #7, it's still offered as the next contact. Queue that draft, and
  it's "Expected by 09:38" there, with no question.
- **The log isn't a fixed or full record.** Rename Kestrel, and its past entries, too, take the new
  call sign. Change an urgency and a deadline together, and no line mentions the deadline.
