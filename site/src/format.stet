// How times are written. A radio net keeps UTC, so that every station's clock agrees.
import time
import ./rules/clock { write_clock }

pub fn clock(at: Moment) -> Text { write_clock(time.time_of_day(at)) }

pub fn day_and_clock(at: Moment) -> Text { "{time.date(at)} {clock(at)}" }

// A time that isn't today shows its day.
pub fn clock_seen_from(at: Moment, today: time.Date) -> Text {
  match time.days_between(today, time.date(at)) {
    0 => clock(at)
    1 => "{clock(at)} tomorrow"
    -1 => "{clock(at)} yesterday"
    else => day_and_clock(at)
  }
}

pub fn minutes_and_seconds(seconds: Int) -> Text { "{seconds / 60}:{(seconds % 60).zero_pad(2)}" }

pub fn countdown(seconds: Int) -> Text {
  if seconds < 3600 { return minutes_and_seconds(seconds) }
  "{seconds / 3600}h {(seconds / 60 % 60).zero_pad(2)}m"
}

expect countdown(3599) == "59:59" and countdown(7500) == "2h 05m"
expect clock(Moment.from_seconds(9 * 3600 + 5 * 60 + 59)) == "09:05"
expect minutes_and_seconds(65) == "1:05"

test "a time says which day it is on, unless that is today" {
  midnight = Moment.from_seconds(10 * 86_400)
  shown = [-25h, -1ms, 0s, 24h - 1ms, 24h, 48h].map(
    it => clock_seen_from(midnight + it, time.date(midnight))
  )
  expect shown == [
    "1970-01-09 23:00", "23:59 yesterday", "00:00", "23:59", "00:00 tomorrow", "1970-01-13 00:00",
  ]
}
