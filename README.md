# Relief Radio Message Desk

This is a message board for a radio operator who passes written messages by voice, to stations that
listen for only a few minutes at a time. It works out what to read to each station, by urgency and
age. When you correct or cancel a message, it withdraws the unsent copies, and chases every station
that may have heard the old words.

To start it, run this in the project's folder, and open http://127.0.0.1:8080.

    stet run --watch

That only serves the page, which keeps your desk in the browser. It's written in Stet, whose pages
are experimental, and has been tried only in Chromium.

## Try it: correct a message

Your first visit opens a practice desk. You'll need four terms.

- A **card** is one station's copy of one message. It moves through Drafted, Queued, Sent and
  Acknowledged.
- A **lane** is a station's row on the board, and holds its cards.
- A **contact** is a few minutes in which a station listens and you read to it. Each station has a
  schedule of them, in UTC, and you can also call it at any other time.
- A **follow-up** is a card that puts right what a station may have heard. It's either a correction,
  with the new words, or a cancellation, which says to disregard the message.

Message #3 says that a water truck comes at 1400. Kestrel has acknowledged it, Heron was read it but
didn't answer, and Otter hasn't heard it. Now the truck is late.

1. Press **Correct #3**, and change 1400 to 1600 in **Words to read**. The form shows who is chased:

       Kestrel   Acknowledged it     Correction queued
       Heron     May have heard it   Correction queued
       Otter     Hasn't heard it     Unsent copy withdrawn, new wording queued

2. Press **Issue correction**. All three lanes now have #3 in Queued. Kestrel's and Heron's cards
   are follow-ups, and Otter's isn't.
3. Press **Call now** in Kestrel's lane. The console, above the board, lists the cards to read. An
   Emergency is first, but for now press **Read** beside #3. Its script lights up at Kestrel's pace:

       Correction to message 3, priority, from Water team, 14 words.
       Water truck reaches Mill Bridge at 1600. Bring clean containers, 20 liters a household.
       Discard the earlier wording. Over.

4. Press **They acknowledged**, and then **Sign off**.
5. Do the same for Heron and for Otter. Otter's script begins "Message 3", since it has nothing to
   discard.
6. Click #3 in any lane. That opens the message's sheet, which says **Delivered** and shows what
   each station was read. You can correct or cancel any queued message from its sheet.

When you're ready, press **Start my own desk**. Add each station, with its contact times and the
pace at which it can copy, and then press **New message**. **Messages** and **Log** are tables to
search, **Your desk** has backups, and `?` lists the keys.

## The rules: what's proved, and what's only tested

A rule that's proved holds for every desk, as far as "Where the proofs stop" says. What the page
draws, and what its controls do, is always only tested.

### Corrections and delivery

A *wording* is one version of a message's words and sender. These rules are proved:

- **A replaced message is never queued again.** A queued card has the current wording of a message
  that still stands, or else word to disregard it. Nothing else can be put on the air.
- **Every station that was sent the old wording gets a follow-up,** whether or not it acknowledged,
  and no other station does. It's a correction if the message is still meant for that station, and
  a cancellation if the message is canceled or the station is dropped.
- **A message is delivered just when all its intended stations have acknowledged the current
  wording.** An answer to one wording never counts for another. Dropping the last station that
  hasn't acknowledged delivers the message, though that station's follow-up stays open.
- Any change to a queued message's words or sender makes a new wording, even a change back to
  earlier words. A change of urgency, deadline or stations alone doesn't.
- A station that's put back before it's read its cancellation keeps its answer, if the wording is
  still the same.
- A follow-up has its message's urgency, or the highest at which that station was read any other
  version, if that's more. This counts even a version that has since been put right.
- A message's status shows an open follow-up just while some station hasn't acknowledged its own.
- The preview of a correction or a cancellation lists just the stations whose queued words change.
- A script names its own message. It has that card's words, or else says to disregard that number.
  Only a correction says that it is one.

It's only tested that a change of spacing alone isn't a correction, and that tidying a message's
spaces loses no word.

### Readings and answers

A *reading* is recorded as you begin it, and from then on the card is sent and its station may have
heard it. These rules are proved:

- A reading stays on the air until you record its answer, move on or sign off.
- Only recording an answer marks a reading as acknowledged, and it marks just the last reading of
  that message to that station.
- **When a contact opens or ends, every card that its station hasn't acknowledged is in its queue,**
  unless it's a draft or has been given up. An unanswered card waits in Sent until one of those
  moments, even if it came back there by an Undo or because its station was put back. It's then
  marked "no answer", and keeps its words, urgency and age.
- You can still acknowledge such a card without a second reading, until it's replaced.

It's only tested that both the board and the console offer that, and that the log says "Repeat
queued" when the card is queued again.

### Reading from paper

Press **Mark sent** on a card that you read without the console. **Do so before you cancel its
message or drop its station.** Either withdraws the unsent copy, which leaves no card to mark, so
that station isn't chased. These rules are proved:

- If you read a replaced wording, the card stays queued as a correction, with nothing to acknowledge
  or repeat. None of a contact's time is used.
- That reading takes the higher urgency and the earlier deadline, of the message's present ones and
  those that it had when the wording was replaced. If a desk from an earlier version doesn't have
  the old urgency, it takes the present one.
- **A correction is as urgent if you mark the old words sent straight after it as if you had just
  before.**

It's only tested that the last rule survives later changes to the message, and that you're asked
which wording you read whenever there has been more than one.

### Whom to call, and signing off

These rules are proved:

- A station's next contact is the first in its schedule that hasn't ended or been used up.
- **Signing off uses up a scheduled contact that had begun when you went on air, and never a later
  one.**
- The station to call is one that's listening now, or else one whose contact starts soonest. Among
  several, it's the one with the most urgent card in Queued or Sent, and one with no such card comes
  last. Ties go to the contact that ends first, and then to the order of the board.
- While you're on the air, the console names just the other stations that are listening and have an
  Emergency, at-risk or overdue card in Queued or Sent.

It's only tested that once you sign off, a contact that began during the call is counted on for the
time that it has left. Some cards may then be expected sooner.

### Filling a contact

The *plan* is the cards that are to be read in a contact. These rules are proved:

- Every card is on the board until it's acknowledged or given up, even if its station has stood
  down from taking new messages.
- A station's cards in Queued and Sent go in order of urgency, and then of age. Age counts from when
  the message was first queued, for its follow-ups too.
- A card's time is its whole script at the station's pace, and 10 seconds for the answer.
- A plan fills what's left of the contact by the clock, whether or not the station has been called.
  A reading under way takes what remains of its estimate, or nothing if a correction or a
  cancellation has stopped it.
- A card in Sent holds its place in its station's next contact, though not in the one on the air.
- A card is left out only if it doesn't fit after those ahead of it, and shorter or less urgent
  cards may then take the time. Until a reading has begun, the first in line is planned even if it
  doesn't fit, so that a long card can't wait for ever. No other card may overfill a contact.
- If the card that's up next takes just its estimate, the same other cards stay planned.

It's only tested that the contact's gauge adds up the time gone, the reading under way and the
planned cards, and warns when the contact runs over or an Emergency has no room.

### Deadlines and expected times

A message may be needed by a time in UTC. These rules are proved:

- **Type a time as 1230 or 12:30.** Each 24-hour time is read as that time, and anything else is
  refused. A deadline may be blank, but one that can't be read is never saved as no deadline.
- A deadline that you type is that time's next occurrence after you save the form. One that you
  leave alone keeps its moment, even a past one.
- A card is needed by its message's deadline. A follow-up is needed sooner if a reading that it
  chases had an earlier one, looking back to and including the last that its station acknowledged.
- **A card in Queued or Sent is Overdue from its deadline on, and before that is At risk unless it's
  expected by then.** No other card is marked.
- **Changing only a queued message's deadline changes neither its delivery nor anything else about
  its cards.** A deadline isn't read aloud, and the passing of time changes no card's stage.

These are only tested:

- **The expected times, on which At risk relies.** Each card in Queued or Sent says when its reading
  should end, rounded up to a minute, or "Not within 24 hours". The station's contacts are filled
  one after another, as if each opened on time and each card took its estimate and was acknowledged.
  Just two steps are proved: booking cards into later contacts without overlap, and the rounding.
- A contact ends when its time and its planned cards are both over. A scheduled contact that starts
  before then isn't counted on, whether the call on the air or a later long card runs into it.
- A deadline doesn't change a queue's order, and a draft shows only its deadline. Overdue and
  at-risk cards are counted beside the open follow-ups.
- Any typing in **Needed by** counts as a new deadline, even if you end on the same time, so one
  that has passed moves to its next occurrence. The form shows which day it will be.
- A station's form reads its time in the same way, and both forms show 24-hour time in any browser.

### Giving up on a card

**Give up** is on the board and in the console's running order, and **Queue again** is on the
message's sheet. These rules are proved:

- **A card can be given up just when it's overdue, isn't being read on the air and isn't a
  follow-up.** Nothing else gives one up. A follow-up stays overdue until it's acknowledged, since
  its station would be left acting on the wrong words.
- A card that's given up is in no plan, has no expected time or mark, and keeps its message from
  being delivered. It can't be read or answered, even late or from paper, until it's queued again.
- It stays given up until it's queued again, its wording is replaced, its station is dropped or its
  message is canceled. A new wording, or a station that's put back, gets a new card. If its station
  had been read it, that station is still chased.
- Queuing it again puts it in Queued with its words, urgency and age. If it was given up from Sent,
  it's marked "no answer".
- Neither step changes any other card.

It's only tested that the card leaves the board and the console, and that its message's sheet and
status say that it's given up.

### The record, and other tabs

No queue is stored. A message records its wordings and each reading of them, and its cards are
worked out from that record. Several tabs may work on it at once. These rules are proved:

- Drafting, discarding, queuing, correcting, canceling, recording a reading and answering each
  succeed just when they should, and change only the message named. A refusal changes nothing.
- Nothing else changes a message, apart from giving up, queuing again and opening or ending a
  contact.
- No step forgets a reading or a line of the log, changes a wording that has been queued, or revives
  a canceled message. That's why sending, correcting and canceling have no Undo.
- An answer is refused if its reading has changed since you saw it. So are giving up and queuing
  again, if the card's words or stage have. So is a station's form, if the station has, and you then
  have to open the form again.

It's only tested that if another tab changes a message that you're editing, **Go on with mine**
keeps that tab's change to each part that you left alone.

### Backups and saving

Opening a backup replaces the desk, after a warning that names the messages at risk. It's proved
that **the check behind it finds just the messages of which the backup may lose anything:**

- That includes a message's stations, urgency or deadline, an answer, a "no answer", a giving up and
  a draft. It also finds a message if one of its stations has another call sign in the backup, since
  that may be another station.
- The desk can't always tell which is newer. So a newer backup's message passes only if it differs
  by what can't be undone: queuing, canceling, or a later wording, reading or "no answer".
- For a message that passes, the backup queues no replaced or canceled wording, and forgets no
  station that was read it.

These are only tested:

- The warning names what the check found, or names ten and counts the rest. On the practice desk it
  names none. If another tab changes that list while the question is open, you're asked again.
- If the saved desk can't be read, the page says so, shows the practice desk and saves nothing.
  Opening a backup or starting over moves the unreadable text to the storage key `desk.unread`.
- A tab that can't save says so. It doesn't see other tabs' changes meanwhile, so work in it alone.

A saved desk or a backup is checked each time that it's read. It's refused if a message or the
contact names a station that it doesn't have, if it has a reading of a wording that it doesn't have,
or if it has given up a card that is a follow-up or wouldn't otherwise be in Queued. Otherwise its
record is believed, and its log isn't checked.

### What's proved of the page

These hold for any code that's added later, too:

- The page writes to storage in two ways only. Starting over and opening a backup replace the whole
  desk, and only after you've said yes. No other change loses a message, a station or a reading,
  changes a queued wording or revives a canceled message.
- Each function that changes a message asks the desk for that change to that message, and changes
  no other message. Saving a draft doesn't queue it.
- The functions behind Acknowledged, Repeat and Needs a repeat each ask for their own answer.
- Only the Cancel dialog cancels. Only the Give up button gives up a card, and only a station's row
  on the sheet queues one again.
- Only a card's buttons, Mark sent's question, the console, the keys and an Undo can record a
  reading or an answer, apart from the practice desk's sample traffic. Only that question can record
  a reading of replaced words.
- No change to the desk panics, and nor does working out the lanes or their plans. The exception is
  a count of more words than a browser can hold.

### Where the proofs stop

- They stop at the record. A station was "sent" a wording only if that reading was recorded on this
  desk, so overhearing another station's contact isn't tracked.
- No claim sees what `save_change` and `replace_desk` give to Stet's storage, or what the browser
  does with it. The page's claims also take Stet's experimental page runtime on trust.
- No claim says that the page gives the rules the right time, or the card, reading or station as you
  saw it.
- No claim says what's drawn, counted, offered or logged, or that a button or a key acts only when
  pressed and does what its label says. Nor does one say which answer Undo puts back.
- Times are proved for whatever words Stet's `unicode.words` finds, and for dates before the year
  10000. A claim says nothing of a call that panics.

The tests cover the page, its saving and its log. They include the walk-through above, a model of
stations that know only the words that they hear, generated desks that are worked through to check
each expected time, two tabs at work on one message, and desks of 500 messages.

## Limits

These can lose work:

- The page can't be reloaded without the site that serves it.
- The browser's storage has no lock. If two tabs save within a few milliseconds, one change is lost
  without a warning, and it may be a reading or a correction.
- You may open a backup that's behind the desk, and the rules then hold only of what it has. It can
  queue a replaced wording again, forget who heard it, and use a message's number twice. Its warning
  says nothing of the log, the contact on the air or a station's schedule.
- A half-filled form isn't saved. The browser asks before you leave it, but a phone may not, and a
  crash loses it.
- The browser's storage holds about 3,500 messages of 25 words to three stations, and somewhat fewer
  with deadlines.

These can make the times wrong:

- Each station's expected times are worked out alone, even where contacts overlap. You can be on the
  air with only one, so a card may be later than it says, and be marked only as its contact slips
  by.
- Words are counted by their spaces, so spelling a name out, or a language that has no spaces, takes
  longer than is allowed for.
- Mark sent during that station's contact starts a live reading, unless another is under way.
- A station that has stood down is still offered and counted on while it has a lane.

These are on the screen and in the log:

- The Undo notice can cover Issue correction or Queue message.
- Searching Messages doesn't find "#6", or a status as its row shows it.
- A reading's time has no day, except in the log.
- The log runs backward within a minute when it's sorted oldest first. It shows present call signs,
  and omits a deadline that changed along with anything else. A spreadsheet may garble its accents.
- A message's words run in the direction of their first letter, so one in Arabic that begins with a
  Latin name runs from the left, and may read out of order. A sender or a call sign never reorders
  the words around it. The downloaded log's direction is up to the program that opens it.

## The code

    stet test       # runs the tests
    stet prove      # proves the claims
    stet release    # writes the site to site/dist

`site/src/rules/` has the rules and their claims, with no page in them.

| Subject | Files |
|-|-|
| A message and its cards, which are the place to begin | `message.stet`, `cards.stet` |
| What each operation has to leave of a message | `outcomes.stet` |
| The desk, what it does to messages, and its contacts | `desk.stet`, `traffic.stet`, `contact.stet` |
| The board, and the plans and times that follow the clock | `lanes.stet`, `plan.stet`, `forecast.stet` |
| What a backup would lose | `backup.stet` |
| The two forms | `entries.stet`, `station_entries.stet` |

In `site/src/`, `state.stet` saves the desk, and it and `app.stet` have the page's claims. The other
files are the views, with their styles and tests. `pages.tests` has the steps that the tests share.

The page uses Stet's look, data table, diff view, dialogs, tabs, toasts, tooltips, shortcuts, file
button and icons. It leaves out three parts that might seem to fit:

- extra/sortable, since the rules set a queue's order, and a card can't change lanes.
- extra/undo, since going back to an earlier desk would forget a reading or revive a wording.
- MultiSelect, since a net has few stations, and each checkbox shows that station's reading time.
