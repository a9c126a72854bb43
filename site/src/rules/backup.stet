// What would be lost if a backup replaced the desk.
import ./desk { Desk }
import ./message { Message, Reading, StationId }

// Putting `kept` in place of `known` loses nothing. It differs only by what can't be undone, and so
// can't be the older of the two: queuing, canceling, and a later wording, reading or lapse.
spec fn loses_nothing(known: Message, kept: Message) -> Bool {
  // This names every part, so one that's added to Message doesn't compile until it's judged here.
  Message {
    phase,
    urgency,
    to,
    wordings,
    readings,
    filed_at,
    needed_by,
    replaced_deadlines,
    replaced_urgencies,
    given_up,
  } = known

  was_queued = phase == :draft and kept.phase is :released | :canceled
  was_canceled = phase == :released and kept.phase == :canceled

  has_each_wording = wordings.is_prefix_of(kept.wordings) and every index in 0..wordings.size - 1 {
    kept.replaced_deadlines.get(index) == replaced_deadlines.get(index)
      and kept.replaced_urgencies.get(index) == replaced_urgencies.get(index)
  }

  has_each_reading = every i, reading in readings {
    kept.readings.get(i) == reading
      or kept.readings.get(i) == (Reading { ..reading, has_lapsed: true })
  }

  (kept.phase == phase or was_queued or was_canceled)
    and (kept.filed_at == filed_at or was_queued)
    and has_each_wording
    and has_each_reading
    and kept.urgency == urgency
    and kept.to == to
    and kept.needed_by == needed_by
    and kept.given_up == given_up
}

// Returns the numbers of the messages to name in the warning about a backup.
pub fn forgotten_by(desk: Desk, backup: Desk) -> List<Int> {
  // It's just those of which the backup may lose anything. A message knows a station only by its
  // place, where another desk may have another station.
  claim every i, known in desk.messages {
    is_safe = backup.messages.get(i) is some(kept)
      and loses_nothing(known, kept)
      and every id in 0..desk.stations.size {
        if known.to.has(id) or known.readings.any(reading => reading.station == id) {
          backup.stations.get(id)?.call_sign == desk.stations[id].call_sign
        }
      }

    result.has(i + 1) == not is_safe
  }

  // For any other, the backup queues no words that have been replaced or canceled here, and it
  // knows of each station that has been read the message.
  claim every i, known in desk.messages {
    if known.phase is :released | :canceled and not result.has(i + 1) {
      backup.messages.get(i) is some(kept)
        and known.readings.all(heard => kept.last_read_to(heard.station) is not none)
        and every station: StationId {
          if kept.queued_for(station) is some(:wording(index)) {
            known.phase == :released and index >= known.wordings.size - 1
          }
        }
    }
  }

  var numbers = List<Int>()
  for i, known in desk.messages {
    is_kept = backup.messages.get(i) is some(kept)
      and is_kept_in(known, kept)
      and known.to.all(id => has_same_call_sign(desk, backup, id))
      and known.readings.all(reading => has_same_call_sign(desk, backup, reading.station))
    if not is_kept { numbers.push(i + 1) }
  }

  numbers
}

fn has_same_call_sign(desk: Desk, backup: Desk, id: StationId) -> Bool {
  backup.stations.get(id)?.call_sign == desk.stations[id].call_sign
}

// Whether `other` has all of `known`. If they differ in anything that can be changed back,
// such as an answer, there's no telling which is the newer, so that counts as a loss.
fn is_kept_in(known: Message, other: Message) -> Bool {
  claim result == loses_nothing(known, other)

  has_its_place = match (known.phase, other.phase) {
    (:draft, :released | :canceled) => true
    (:released, :canceled) => known.filed_at == other.filed_at
    else => (known.phase, known.filed_at) == (other.phase, other.filed_at)
  }

  if not has_its_place or not other.wordings.starts_with(known.wordings) { return false }
  for index in 0..known.current() {
    if other.replaced_deadlines.get(index) != known.replaced_deadlines.get(index) { return false }
    if other.replaced_urgencies.get(index) != known.replaced_urgencies.get(index) { return false }
  }

  for i, reading in known.readings {
    kept = other.readings.get(i) else return false
    if kept != (Reading { ..reading, has_lapsed: reading.has_lapsed or kept.has_lapsed }) {
      return false
    }
  }

  (known.urgency, known.needed_by) == (other.urgency, other.needed_by)
    and known.to == other.to
    and known.given_up == other.given_up
}
