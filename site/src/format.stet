// How times are written. A radio net keeps UTC, so that every station's clock agrees.
import time

pub fn clock(at: Moment) -> Text {
  of_day = time.time_of_day(at)
  "{of_day.hour.zero_pad(2)}:{of_day.minute.zero_pad(2)}"
}

pub fn day_and_clock(at: Moment) -> Text { "{time.date(at)} {clock(at)}" }

pub fn minutes_and_seconds(seconds: Int) -> Text { "{seconds / 60}:{(seconds % 60).zero_pad(2)}" }

pub fn countdown(seconds: Int) -> Text {
  if seconds < 3600 { return minutes_and_seconds(seconds) }
  "{seconds / 3600}h {(seconds / 60 % 60).zero_pad(2)}m"
}

expect countdown(3599) == "59:59" and countdown(7500) == "2h 05m"
expect clock(Moment.from_seconds(9 * 3600 + 5 * 60 + 59)) == "09:05"
expect minutes_and_seconds(65) == "1:05"
