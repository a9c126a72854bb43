// What has been typed in a station's form so far, which may not yet make a Station.
import unicode
import ./clock { how_to_type, read_clock, write_clock }
import ./message { StationId }
import ./script { tidy }
import ./station { Interval, Minutes, Pace, Schedule, Station }

pub data StationEntries {
  call_sign: Text = "",
  place: Text = "",
  at: Text = "00:00",
  interval: Interval = :hourly,
  minutes: Minutes? = 3,
  pace: Pace? = 40,
  has_stood_down: Bool = false,
}

// Why the entries make no station, in a sentence for the operator.
pub data Problem { text: Text }

pub fn StationEntries.from_station(station: Station) -> StationEntries {
  Station { call_sign, place, schedule, pace, has_stood_down } = copy station
  Schedule { at, interval, minutes } = schedule
  StationEntries { call_sign, place, at: write_clock(at), interval, minutes, pace, has_stood_down }
}

// `stations` are the desk's, among which this one has the place `own`, unless it's new.
pub fn StationEntries.station(self, stations: [Station], own: StationId?) -> Station {
  call_sign = tidy(@call_sign)
  if call_sign.is_empty() { fail Problem { text: "Give the station a call sign." } }
  for id, other in stations {
    if own != id and unicode.name_key(other.call_sign) == unicode.name_key(call_sign) {
      fail Problem { text: "Another station has that call sign." }
    }
  }

  at = read_clock(@at) else fail Problem { text: "Type the time of one contact in {how_to_type}." }
  minutes = @minutes else fail Problem { text: "Say how many minutes a contact lasts." }
  pace = @pace else fail Problem { text: "Say how many words a minute the station can copy." }
  if minutes > @interval.minutes {
    fail Problem { text: "A contact has to end before the next begins." }
  }

  schedule = Schedule { at, interval: @interval, minutes }
  Station { call_sign, place: tidy(@place), schedule, pace, has_stood_down: @has_stood_down }
}
