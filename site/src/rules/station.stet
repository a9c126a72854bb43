// A receiving station, and when it listens.
import json { Json }
import time

// Each of these divides a day, so a station's contacts fall at the same times every day.
pub table Interval | minutes: Int | label: Str {
  quarter_hourly   | 15           | "Every 15 minutes"
  half_hourly      | 30           | "Every 30 minutes"
  hourly           | 60           | "Every hour"
  two_hourly       | 120          | "Every 2 hours"
  three_hourly     | 180          | "Every 3 hours"
  six_hourly       | 360          | "Every 6 hours"
  twice_daily      | 720          | "Every 12 hours"
  daily            | 1440         | "Once a day"
}

pub type Minutes = Int where 1 <= it <= 1440, "Give a whole number of minutes, from 1 to 1440."

// Words a minute, at which the station can write down what it hears.
pub type Pace = Int where 5 <= it <= 300, "Give a pace from 5 to 300 words a minute."

// `at` is the time of any one contact, in UTC.
pub data Schedule { at: time.TimeOfDay, interval: Interval, minutes: Minutes }
  where minutes <= interval.minutes

pub data Station {
  call_sign: Text,
  place: Text,
  schedule: Schedule,
  pace: Pace,
  // A station that has stood down is offered no new messages, but still gets its follow-ups.
  has_stood_down: Bool = false,
}

pub Station is Json

pub fn Schedule.seconds(self) -> Int { @minutes * 60 }
pub fn Schedule.length(self) -> Duration { 1m * @minutes }

// A Moment ends in the year 20237, where there is no next contact. The claims stop at 10000.
pub spec fn is_on_the_calendar(moment: Moment) -> Bool { moment.seconds().abs() < 253_402_300_800 }

// Whether a contact begins at this second.
pub spec fn Schedule.begins_at(self, second: Int) -> Bool {
  (second - @at.hour * 3600 - @at.minute * 60).floor_mod(@interval.minutes * 60) == 0
}

spec fn Schedule.is_over(self, start: Int, now: Moment, last_called_at: Moment?) -> Bool {
  start + @minutes * 60 <= now.seconds()
    or (last_called_at is some(at) and start <= at.seconds() and at <= now)
}

// The next contact isn't over, and the one before it is, so none is skipped.
pub spec fn Schedule.is_next(self, start: Int, now: Moment, last_called_at: Moment?) -> Bool {
  @begins_at(start)
    and not @is_over(start, now, last_called_at)
    and @is_over(start - @interval.minutes * 60, now, last_called_at)
}

// Returns the start of the first contact that begins after `moment`.
pub fn Schedule.start_after(self, moment: Moment) -> Moment {
  claim if is_on_the_calendar(moment) {
    @begins_at(result.seconds())
      and 0 < result.seconds() - moment.seconds() <= @interval.minutes * 60
  }

  period = @interval.minutes * 60
  offset = @at.hour * 3600 + @at.minute * 60
  since_last = (moment.seconds() - offset).floor_mod(period)
  Moment.from_seconds(moment.seconds()) + 1s * (period - since_last)
}

// Returns the second at which the first contact begins, from this one on.
pub fn Schedule.start_from(self, second: Int) -> Int {
  claim @begins_at(result) and 0 <= result - second < @interval.minutes * 60

  second + (@at.hour * 3600 + @at.minute * 60 - second).floor_mod(@interval.minutes * 60)
}

// Returns the start of the contact that is under way, or else of the next one. A contact is over,
// even if it has time left, once the operator has signed off from a call that was opened in it.
pub fn Schedule.next_start(self, now: Moment, last_called_at: Moment?) -> Moment {
  claim if is_on_the_calendar(now) { @is_next(result.seconds(), now, last_called_at) }

  start = @start_after(now - @length())
  if last_called_at is some(at) and start <= at <= now { @start_after(at) } else { start }
}

// Returns the start of each contact that falls, at least in part, between two moments.
pub fn Schedule.starts_between(self, from: Moment, until: Moment) -> List<Moment> {
  var starts = List<Moment>(), start = @start_after(from - @length())
  while start < until {
    starts.push(start)
    start = @start_after(start)
  }

  starts
}
