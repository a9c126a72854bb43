// A time of day as the operator types and reads it.
import time
import unicode

pub const how_to_type = "24-hour time, as 1230 or 12:30"

spec fn spells(text: Str, hour: Int, minute: Int) -> Bool {
  (text.size == 4 or (text.size == 5 and text[2] == ':'))
    and text[0] == '0' + hour / 10
    and text[1] == '0' + hour % 10
    and text[text.size - 2] == '0' + minute / 10
    and text[text.size - 1] == '0' + minute % 10
}

pub fn read_clock(typed: Str) -> time.TimeOfDay? {
  // It takes each 24-hour time as 1230 or 12:30, gives just that time, and takes nothing else.
  claim every hour in 0..24 {
    every minute in 0..60 {
      spells(unicode.trim(typed), hour, minute)
        == (result?.hour == hour and result?.minute == minute)
    }
  }

  claim if result is some(it) { it.second == 0 and it.ms == 0 }

  match unicode.trim(typed).bytes {
    [h1, h2, m1, m2] | [h1, h2, ':', m1, m2] =>
      time.TimeOfDay.of(try two_digits(h1, h2), try two_digits(m1, m2), 0)
    else => none
  }
}

fn two_digits(tens: u8, ones: u8) -> Int? {
  Int(try tens.to_digit(10)) * 10 + try ones.to_digit(10)
}

pub fn write_clock(of_day: time.TimeOfDay) -> Text {
  "{of_day.hour.zero_pad(2)}:{of_day.minute.zero_pad(2)}"
}

test "a time is four digits, with or without a colon" {
  expect read_clock(each("1230", "12:30", " 1230 ")) == time.TimeOfDay.of(12, 30, 0)
}

test "nothing else is a time" {
  expect read_clock(each("", "12", "930", "9:30", "1:230", "12:30:00")) is none
  expect read_clock(each("2400", "2460", "1260", "12.30", "+130", "1230 PM")) is none
}
