import ./helpers { noon, station }

test "the next contact is the one under way, until it ends" {
  schedule = station("Kestrel", minute: 10).schedule
  expect schedule.next_start(noon, none) == noon + 10m
  expect schedule.next_start(noon + 10m, none) == noon + 10m
  expect schedule.next_start(noon + 12m - 1ms, none) == noon + 10m
  expect schedule.next_start(noon + 12m, none) == noon + 40m
}

test "a call that was opened in a contact uses it up, but one that was opened early doesn't" {
  schedule = station("Kestrel", minute: 10).schedule
  expect schedule.next_start(noon + 11m, noon + 11m) == noon + 40m
  expect schedule.next_start(noon + 9m, noon + 9m) == noon + 10m
}

test "a last call that a wrong clock put in the future hides no contact" {
  schedule = station("Kestrel", minute: 10).schedule
  expect schedule.next_start(noon, noon + 48h) == noon + 10m
}

test "a stretch of time has the contact that was under way as it began" {
  schedule = station("Kestrel", minute: 10).schedule
  expect schedule.starts_between(noon + 11m, noon + 70m) == [noon + 10m, noon + 40m]
}

test "a contact can run over midnight" {
  at = time.TimeOfDay { hour: 23, minute: 58, second: 0, ms: 0 }
  schedule = Schedule { at, interval: :daily, minutes: 5 }
  expect schedule.next_start(noon + 12h + 1m, none) == noon + 12h - 2m
  expect schedule.next_start(noon + 12h + 3m, none) == noon + 36h - 2m
}

test "the start agrees with stepping through the contacts" (schedule: Schedule, seconds: u16) {
  now = noon + 1s * Int(seconds)
  var found = noon - 72h + 1h * schedule.at.hour - 12h + 1m * schedule.at.minute
  while found + schedule.length() <= now { found += 1m * schedule.interval.minutes }
  expect schedule.next_start(now, none) == found
}
