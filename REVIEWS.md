# Reviews

## 2027-01-09, of commit 13511ed

I read the rules and the views, and drove the built page in Chromium. I found three bugs, and no
way to break the brief's three rules on a desk that's used in one tab and never replaced.

**Tried, and found right:** 1,229 random steps across midnight, compared after each with a separate
model of cards, follow-ups, delivery, expected times, marks and Give up. Also double clicks, held
keys, keys in dialogs, half-typed deadlines, odd text, a 3,000-word correction, two tabs, a
cancellation during a reading, cut and tampered backups, full storage, a killed browser, and a desk
of 3,200 messages, where a click takes under 0.3 seconds.

### Bugs, worst first

Each begins on a fresh practice desk at 09:00 UTC.

**1. The backup warning misses a change of stations, so a cancellation is lost unannounced.**

- Input: under Your desk, download a backup, open it and press Replace desk, so that this is no
  longer the practice desk. Correct #3, untick Kestrel and Otter, and issue it. Kestrel now has
  "Disregard message 3" queued, and Otter's copy is withdrawn. Open the same backup again.
- Right: the warning names #3, as it does if you change the words of #3. README.md says that a
  backup that's behind is allowed "after a warning that names the messages at risk", and excepts
  only cards that were given up or queued again.
- Seen: no message is named. The question is word for word the one for a backup that's up to date.
  After Replace desk, Kestrel's cancellation is gone, and the withdrawn copy is queued for Otter.
- Likewise, add Otter to #1 and make it an Emergency. The backup opens with no message named, and
  #1 is Routine and "Delivered", though Otter never had it. A new deadline, a new draft and a
  Repeat of an acknowledged card are also lost without being named.

**2. The log, sorted by time with the oldest first, runs backward within each minute.**

- Input: within one minute, press Go on air, Start reading #6, They acknowledged and Sign off. Open
  Log, and click "Time (UTC)" once.
- Right: Contact opened, Sent, Acknowledged, Delivered, Signed off, as they happened.
- Seen: Signed off, Delivered, Acknowledged, Sent, Contact opened, while the minutes run forward.
  No seconds are shown, so a reader can't tell that the order is wrong.

**3. Searching Messages doesn't find the status or the number that a row shows.**

- Input: make #6 needed by 09:02, and give it up at 09:02. In Messages, whose row for it reads "#6"
  and "0 of 1 acknowledged, 1 given up", search for "given up", and then for "#6".
- Right: each finds #6. README.md calls this a table to search, and a message whose cards are all
  given up is no longer on the board.
- Seen: neither finds anything, and nor does "follow-up" or "acknowledged". "Under way", which no
  row shows, finds every message that's in progress.

### For the owner to decide

I saw each of these. README.md allows all but the last, but they could hurt.

- **A routine correction can go ahead of a real Emergency.** Otter acknowledges an Emergency, and
  then its Routine correction, "False alarm". A second Routine correction is again queued as an
  Emergency, and being older it goes before a new one, "Child trapped". A follow-up's deadline stops
  at the last acknowledged reading. Should its urgency stop there too?
- **An overdue follow-up has no Give up,** though the ticket gives it to any overdue card. This is
  README.md's open question. An overdue cancellation of #6 was still first in Kestrel's queue
  three days later.
- **Signing off a second late gives up a whole contact.** Call Kestrel at 09:03, and sign off at
  09:04:01. Its Emergency moves from 09:05 to 09:35 with no warning, though Kestrel is listening
  until 09:06.
- **A paper reading can't be recorded once its message is canceled,** so that station is never told
  to disregard it.
- **Two tabs that save in the same instant lose a change.** Of two Mark sent presses, one was lost
  with no warning, so a correction wouldn't have reached that station as a follow-up.
- **A tab that can't save goes on offering words that another tab has replaced.** It says only that
  it couldn't save.
- **Overlapping contacts hide a risk.** With Kestrel and Heron both at 09:04, #6 and #2 are each
  expected by 09:05, though they take 1:23 together. #2, needed by 09:05, isn't marked.
- **Text without spaces is timed as one word.** An 18-character Chinese sentence gets 0:20.
- **An older backup brings back a card that was given up,** and doesn't name it.
- **The practice desk never names the messages that a backup would lose,** even once you've
  corrected one there.
