// When a message is needed. None means that it has no deadline, which is later than any other.
import time
import ./station { is_on_the_calendar }

pub spec fn is_no_later(deadline: Moment?, other: Moment?) -> Bool {
  if other is some(limit) { deadline is some(at) and at <= limit }
}

pub fn earliest(deadline: Moment?, other: Moment?) -> Moment? {
  claim is_no_later(result, deadline) and is_no_later(result, other)
  claim result == deadline or result == other

  at = deadline else return other
  min(at, other else at)
}

// Returns the first moment after `now` at which it is this time in UTC.
pub fn next_occurrence(of_day: time.TimeOfDay, now: Moment) -> Moment {
  claim if is_on_the_calendar(now) {
    0s < result - now <= 24h
      and result.micros().floor_mod(86_400_000_000) == of_day.ms_since_midnight() * 1000
  }

  today = now.round_down(24h) + 1ms * of_day.ms_since_midnight()
  if today > now { today } else { today + 24h }
}

test "a time that has just come is tomorrow's" {
  nine = Moment.from_seconds(9 * 3600)
  of_day = time.time_of_day(nine)
  expect [-9h, -1ms, 0s, 15h - 1ms].map(it => next_occurrence(of_day, nine + it) - nine)
    == [0s, 0s, 24h, 24h]
}
