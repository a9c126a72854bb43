// The desk's log. It's a record for people to read, and no rule depends on it.
import ./cards { is_delivered }
import ./effects { effects_of }
import ./message { Answer, Content, Message, StationId }

pub table Event    | label: Str {
  queued           | "Queued"
  corrected        | "Corrected"
  rerouted         | "Urgency or stations changed"
  rescheduled      | "Deadline changed"
  canceled         | "Canceled"
  withdrawn        | "Unsent copy withdrawn"
  follow_up_queued | "Follow-up queued"
  sent             | "Sent"
  acknowledged     | "Acknowledged"
  unanswered       | "Answer taken back"
  repeat_queued    | "Repeat queued"
  given_up         | "Given up"
  queued_again     | "Queued again"
  delivered        | "Delivered"
  on_air           | "Contact opened"
  off_air          | "Signed off"
}

pub data Entry {
  at: Moment,
  event: Event,
  number: Int? = none,
  station: StationId? = none,
  content: Content? = none,
}

pub table event_for(answer: Answer) -> Event {
  :awaited      => :unanswered
  :acknowledged => :acknowledged
  :needs_repeat => :repeat_queued
}

// The entries for a change to a released message, and for what it did at each station.
pub fn entries_for_change(
  before: Message,
  after: Message,
  number: Int,
  station_count: Size,
  at: Moment,
) -> List<Entry> {
  var entries: List<Entry> = [headline(before, after, number, at)]
  for effect in effects_of(before, after, number, station_count) {
    station = effect.station
    if effect.withdraws {
      entries.push(Entry {
        at,
        event: :withdrawn,
        number,
        station,
        content: before.due_to(station),
      })
    }

    if effect.queues is some(purpose) {
      event: Event = if purpose == :original { :queued } else { :follow_up_queued }
      entries.push(Entry { at, event, number, station, content: after.due_to(station) })
    }
  }

  if is_delivered(after) and not is_delivered(before) {
    entries.push(Entry { at, event: :delivered, number })
  }

  entries
}

fn headline(before: Message, after: Message, number: Int, at: Moment) -> Entry {
  if after.phase == :canceled { return Entry { at, event: :canceled, number } }
  if after.current() != before.current() {
    return Entry { at, event: :corrected, number, content: :wording(after.current()) }
  }

  is_deadline_alone = after.needed_by != before.needed_by
    and after.urgency == before.urgency
    and after.to == before.to
  Entry { at, event: if is_deadline_alone { :rescheduled } else { :rerouted }, number }
}
