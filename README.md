# Relief Radio Message Desk

A message board for an operator who passes written messages by voice, in short scheduled radio
contacts. It fills each contact by urgency and age. When a message is corrected or canceled, it
withdraws the unsent copies, and chases every station that may have heard the old words.

It runs in the browser with no server, and keeps the desk in that browser. It's written in Stet,
whose pages are experimental, and has been tried only in Chromium.

    stet run --watch    # serves it at http://127.0.0.1:8080
    stet test           # runs the tests
    stet prove          # proves the claims
    stet release        # writes the site to site/dist

## Using it

The first visit opens a practice desk. Press **Correct #3** to see a correction go out, and
**Start my own desk** when you're ready.

1. **Add each station,** with its contact times in UTC and the pace at which it can copy.
2. **Write a message** and queue it, with the time that it's needed by if it has one. Each of its
   stations gets a card in its own lane, which moves through Drafted, Queued, Sent and Acknowledged.
3. **Go on air.** The console gives you each card's script at the station's pace, and you record
   the answer. A card counts as sent from the moment you start to read it.
4. **Click a card** to see what each station has been read, or to correct or cancel its message.
   You see who will be told before you decide.
5. **Press Mark sent** on a card that you read from paper. If its message has had more than one
   wording, you're asked which you read, and an earlier one leaves the card queued as a correction.
   Replaced words take the higher of the message's urgency and the one that it had when they were
   replaced. Where a desk that an earlier version saved doesn't say, they take the message's.
   **Mark a paper reading before you cancel its message or drop its station.** Either withdraws the
   unsent copy, and then there's no card to mark, so that station isn't chased.

**Type a time as 1230 or 12:30.** Both a contact's time and a deadline take and show 24-hour time in
every browser. Anything else is refused, though a deadline may be blank.

**Messages** and **Log** are tables to search, **Your desk** has backups, and `?` lists the keys.

## Will it get there in time?

**The plan follows the clock.**

- On the air, it fills the time that's really left. A reading under way takes what remains of its
  estimate, and the gauge counts the time gone, that remainder and the planned cards.
- For a station that's listening but hasn't been called, it fills what's left of the contact.
- The first card in line is always planned, until a reading has begun in that contact.
- A card in Sent holds its place in the plan for its station's next contact, though not in the one
  on the air.
- Signing off gives up only a scheduled contact that had begun when you went on air. One that began
  later is still offered, planned and counted on, for the time that it has left.

**Each card in Queued or Sent says when it's expected:** when its reading should end, rounded up to
a minute, or "Not within 24 hours". The station's contacts are filled one after another, as if each
opened on time and each card took its estimate and was acknowledged. After the contact on the air
come the scheduled ones that start once it has ended.

**A message may be needed by a time** in UTC, which means that time's next occurrence after you save
the form. If you leave the field untouched, it keeps its moment, even a past one.

- A deadline alone makes no new wording and no follow-up. It isn't read aloud, and doesn't change a
  queue's order. Neither a deadline nor the passing of time removes a card or delivers a message.
- A follow-up is needed by the earliest of its message's deadline and those that the message had at
  each reading that it chases, back to and including the last that the station acknowledged.
- Replaced words that were read from paper take the earlier of the message's deadline and the one
  that it had when they were replaced.
- A card in Queued or Sent is **Overdue** from its deadline on. Before that it's **At risk**, unless
  it's expected by its deadline. Both are counted beside the open follow-ups. A draft shows only its
  deadline.
- While you're on the air, the console names each other station that's listening and has an
  Emergency, at-risk or overdue card in Queued or Sent.

## Giving up on a card

**An overdue card has Give up,** on the board and in the console's running order, unless it's a
follow-up or is being read on the air. Nothing but that press gives a card up.

- **A follow-up never has Give up,** since its station would be left acting on the wrong words. It
  stays overdue until it's acknowledged.
- A card that's given up leaves the board and the console, takes no time in any plan, and isn't
  counted as overdue. Its message's sheet and status say so, and the message isn't delivered.
- It stays given up through later contacts and a change of deadline or urgency. A new wording is a
  new card, and so is the card of a station that's dropped and then put back.
- A station that had been read the card still gets a follow-up if the message is corrected or
  canceled.
- **Queue again,** on the sheet, puts it in Queued by its urgency and age. If it was given up from
  Sent, it comes back marked "no answer". To record a late answer or a paper reading, queue it again
  first.
- Neither button changes any other card, and each is refused if another tab has moved the card on.

## Opening a backup

**The warning names every message of which the backup would lose anything,** or names ten and counts
the rest. That includes a message's stations, urgency or deadline, an answer, a "no answer", a
giving up and a draft. The practice desk names none.

- Where the desk can't tell which is newer, it names the message. So a newer backup goes unnamed
  only if it differs by what can't be undone: queuing, canceling, or a later wording, reading or
  "no answer".
- A message is also named if one of its stations has another call sign in the backup, since that may
  be another station.
- If another tab changes what would be named while the question is open, you're asked again.

## The rules, and what's proved

No queue is stored. A message records its wordings and each reading of them, and its cards are
worked out from that record. The rules below are proved for every desk, in `site/src/rules/`, except
where they say otherwise. "Where the proofs stop" has the gaps that they share.

**Corrections and delivery**

- **A replaced message is never queued again.** A queued card has the current wording of a message
  that still stands, or else word to disregard it. Nothing else can be put on the air.
- **Every station that was sent the old wording gets a follow-up,** whether or not it acknowledged,
  and no other station does. The follow-up is the new wording if the message is still meant for
  that station, and otherwise a cancellation.
- **A message is delivered just when all its intended stations have acknowledged the current
  wording.** An answer to one wording never counts for another.
- A follow-up has its message's urgency, or the highest at which that station was read any other
  version, if that's more. This counts even a version that has since been put right.
- A message's status shows an open follow-up just while some station hasn't acknowledged its own.
- The preview of a correction or a cancellation lists just the stations whose queued words change.
- A script names its own message. It has that card's words, or else says to disregard that number.
  Only a correction says that it is one.

**Readings and answers**

- Only recording an answer marks a reading as acknowledged, and it marks just the last reading of
  that message to that station.
- **When a contact opens or ends, every card that its station hasn't acknowledged is in its queue,**
  unless it's a draft or has been given up. It keeps its words, urgency and age.
- If you record that replaced words were read from paper, the card stays queued as a correction,
  with nothing to acknowledge or repeat. None of a contact's time is used.
- **A correction is as urgent if you mark the old words sent straight after it as if you had just
  before.** That this stays so through later changes to the message is only tested.
- A reading stays on the air until you record its answer, move on or sign off.

**The record**

- Drafting, discarding, queuing, correcting, canceling, recording a reading and answering each
  succeed just when they should, and change only the message named. A refusal changes nothing.
- Nothing else changes a message, apart from giving up, queuing again and opening or ending a
  contact.
- No step forgets a reading or a line of the log, changes a wording that has been queued, or revives
  a canceled message.
- An answer is refused if its reading has changed since you saw it. A station's form is refused if
  the station has changed since you opened it.

**Filling a contact**

- Every card is on the board until it's acknowledged or given up, even if its station has stood
  down.
- A station's cards in Queued and Sent go in order of urgency, and then of age. Each is timed by its
  whole script at that station's pace.
- A plan fills the time that's left in the contact, after the rest of a reading under way. It
  includes the cards in Sent, unless the station is on the air.
- A card is left out only if it doesn't fit after those ahead of it. Only the first card, alone, may
  overfill a contact, and only until a reading has begun.
- If the card that's up next takes just its estimate, the same other cards stay planned.

**Deadlines**

- **Every card in Queued or Sent is overdue from its deadline on, and before that is at risk unless
  it's expected by then.** No other card is marked.
- **The expected times are only tested, and At risk relies on them.** Just two steps toward them are
  proved: booking cards into later contacts without overlap, and rounding a time up to its minute.
- A card is needed by its message's deadline. A follow-up is needed sooner if a reading that it
  chases had an earlier one, looking back as far as the last that its station acknowledged.
- **Changing only a queued message's deadline makes no new wording, and changes neither its delivery
  nor anything else about its cards.** The passing of time changes no card's stage.
- A deadline that you type is that time's next occurrence. One that you leave alone doesn't move.
- Each 24-hour time is read as that time, from 1230 or 12:30, and nothing else is read as a time.
  A deadline that can't be read is never saved as no deadline. That a station's form reads its time
  in the same way is only tested.

**Giving up**

- **Only giving up makes a card given up, and only when it's overdue.** Any overdue card can be
  given up, unless it's a follow-up or is being read on the air. So a station that may have the
  wrong words is never given up.
- **Giving up a card, or queuing it again, changes no other card.** Either is refused if the card's
  words or stage have changed since you saw it.
- A card that's given up is in no plan, has no expected time or mark, and can't be read or answered.
  It stays so until it's queued again, its wording is replaced, its station is dropped or its
  message is canceled.
- Queuing it again puts it in Queued with its words, urgency and age.

**Whom to call**

- A station's next contact is the first in its schedule that hasn't ended or been given up.
- **Signing off gives up a contact that had begun when you went on air, and never a later one.**
- The station to call is one that's listening now, or else one whose contact starts soonest. Among
  several, it's the one with the most urgent card in Queued or Sent, and one with no such card comes
  last. Ties go to the contact that ends first, and then to the order of the board.
- While you're on the air, the other stations to name are just those that are listening and have an
  Emergency, at-risk or overdue card in Queued or Sent.

**Backups**

- **The check behind a backup's warning finds just the messages of which it may lose anything.** It
  has all of any other message, with the same call signs, and differs only by what can't be undone.
- So for any other message, it queues no replaced or canceled wording, and forgets no station that
  was read it.
- That the page shows what the check found, and asks again if that changes, is only tested.

**Proved of the page,** in `site/src/app.stet` and `site/src/state.stet`, including any code that's
added later:

- The page writes to storage in two ways only. Starting over and opening a backup replace the whole
  desk, and only after you've said yes. No other change loses a message, a station or a reading,
  changes a queued wording or revives a canceled message.
- Each function that changes a message asks the desk for that change to that message, and changes
  no other message. Saving a draft doesn't queue it.
- The functions behind Acknowledged, Repeat and Needs a repeat each ask for their own answer.
- Only the Cancel dialog cancels. Only the Give up button gives up a card, and only a station's row
  on the sheet queues one again.
- Only a card's buttons, Mark sent's question, the console, the keys and an Undo can record a
  reading or an answer, apart from the practice desk's sample traffic. Only that question can record
  a reading of replaced words.
- No change to the desk panics, and nor does working out the lanes or their plans. The exception is
  a count of more words than a browser can hold.

**Where the proofs stop:**

- At the record. A station was "sent" a wording only if that reading was recorded on this desk.
  Opening an older backup puts the record back, and the rules then hold only of what it has.
- At the store. No claim sees what `save_change` and `replace_desk` give to Stet's storage, or what
  the browser does with it, so two tabs that save at once can lose a change. The page's claims also
  take Stet's experimental page runtime on trust.
- At what the page tells the rules. No claim says that it gives them the right time, or the card,
  reading or station as you saw it.
- At the controls. No claim says what's drawn, counted or offered, or that a button or a key acts
  only when pressed and does what its label says. Nor does one say when Mark sent asks its question,
  which answer Undo puts back, or when the deadline's field counts as touched.
- At splitting text into words. Times are proved for whatever words Stet's `unicode.words` finds.
- At dates from the year 10000 on, and at a panic anywhere else, since a claim says nothing of a
  call that panics.

**Checked at run time:** a saved desk or a backup is refused if a message or the contact names a
station that it doesn't have, if it has a reading of a wording that it doesn't have, or if it has
given up a card that is a follow-up or wouldn't otherwise be in Queued. Otherwise its record is
believed, and its log isn't checked.

**Only tested:** what the page draws and in which direction, what it tells the rules, the controls,
expected times, the dial, the counts, what the log says, saving and backups. So is that tidying
spaces loses no word, and that a desk that can't be read isn't saved over. The tests include a model
of stations that know only the words that they hear, generated desks that are worked through to
check each expected time, two tabs at work on one message, and desks of 500 messages.

## Where the brief was silent

- A card's time is its whole script at the station's pace, and 10 seconds for the answer. Words are
  counted by their spaces, so spelling a name out, or a language that has no spaces, takes longer
  than is allowed for.
- The first card in line is planned even if it doesn't fit, or one that's longer than any contact
  would wait for ever. The gauge warns when a contact runs over, and when an emergency has no room.
- A contact has ended when its time and its planned cards are both over. A scheduled contact that
  starts before then isn't counted on, even where it's a later contact's long card that runs into
  it.
- A reading that's stopped by a correction or a cancellation takes no more of the contact.
- Typing in **Needed by** counts as touching it, even if you end on the same time, so a deadline
  that has passed then moves to its next occurrence. The form shows which day it will be.
- Shorter and less urgent cards may fill the time that an urgent one can't use.
- Age counts from when a message was first queued, and a follow-up has its message's age.
- A station may have heard a message if a reading to it was begun. Overhearing another station's
  contact isn't tracked.
- A card that gets no answer stays in Sent until you go on air with its station or sign off from it.
  Then it's queued again and marked "no answer", and the log says "Repeat queued". You can still
  acknowledge it without a second reading, from the board or the console, until it's replaced.
- A card that comes back to Sent, by an Undo or because its station is put back, waits there for the
  next of those two moments.
- A change of urgency, deadline or stations alone isn't a new wording. A station that's dropped
  after it was read the message gets a cancellation. A correction back to earlier words is a new
  wording.
- Dropping the last station that hasn't acknowledged makes a message delivered. That station's
  follow-up stays open.
- A station that's put back before it's read its cancellation keeps its answer, if the wording is
  still the same.
- If another tab changes a message that you're editing, **Go on with mine** keeps that tab's change
  to each part that you left alone. If it changes a station, you have to open the form again.
- Sending, correcting and canceling have no Undo, since that could break the rules.

## Limits

- Each station's expected times are worked out alone, even where contacts overlap. You can be on the
  air with only one, so a card may be later than it says, and be marked only as its contact slips
  by.
- While you're on the air, a scheduled contact that starts before the call is due to end isn't
  counted on. Signing off leaves the rest of it, so some cards may then be expected sooner.
- Wherever the page shows a message's words, they run in the direction of their first letter. So a
  message in Arabic that begins with a Latin name runs from the left, and may read out of order.
  A sender or a call sign never reorders the words around it. The downloaded log is plain text,
  whose direction is up to the program that opens it.
- The desk knows only what you record. **Mark sent** is for a card that you read without the
  console, and has to come before you cancel the message or drop the station.
- A backup that's behind the desk is allowed, after a warning that names the messages at risk. It
  knows nothing of later readings or corrections, so the rules hold only up to it. It can queue a
  replaced wording again, forget who heard it, and use a message's number twice. The warning is
  about messages, and says nothing of the log, the contact on the air or a station's schedule.
- Several tabs may work at once. But the browser's storage has no lock, so if two save within a few
  milliseconds, one change is lost without a warning, and it may be a reading or a correction.
- A half-filled form isn't saved. The browser asks before you leave it, but a phone may not, and a
  crash loses it.
- The browser's storage holds about 3,500 messages of 25 words to three stations, and somewhat fewer
  with deadlines. A tab that can't save says so, and doesn't see other tabs' changes meanwhile, so
  work in that tab alone.
- If the saved desk can't be read, the page says so, shows the practice desk and saves nothing.
  Opening a backup or starting over moves the unreadable text to the storage key `desk.unread`.

## The code

`site/src/rules/` has the rules, with no page in them. Begin with `message.stet` and `cards.stet`.
`outcomes.stet` says what each operation has to leave of a message. `lanes.stet` follows the desk,
and `plan.stet` and `forecast.stet` follow the clock too. `site/src/state.stet` saves the desk, and
the files beside it are the views, with their styles and tests.

It uses Stet's look, data table, diff view, dialogs, tabs, toasts, tooltips, shortcuts, file button
and icons. It leaves out three parts that might seem to fit:

- extra/sortable, since the rules set a queue's order, and a card can't change lanes.
- extra/undo, since going back to an earlier desk would forget a reading or revive a wording.
- MultiSelect, since a net has few stations, and each checkbox shows that station's reading time.
