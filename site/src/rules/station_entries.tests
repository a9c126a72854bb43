import ./helpers { three_stations }

test "a station's own entries give it back, but its call sign is taken for any other" {
  stations = three_stations().stations
  entries = StationEntries.from_station(stations[1])
  expect entries.station(stations, 1) == stations[1]
  expect entries.station(stations, each<StationId?>(none, 0, 2)) fails Problem {
    text: "Another station has that call sign.",
  }
}
