// The form for adding a station or changing one.
import unicode
import widgets/dialog
import ./direction { isolated }
import ./format
import ./leaving { AskBeforeLeaving, may_discard_typing }
import ./panels
import ./rules/clock { how_to_type, read_clock }
import ./rules/message { StationId }
import ./rules/script { tidy }
import ./rules/station { Interval, Minutes, Pace, Schedule, Station }
import ./state
import ./time_field { TimeField }

data Entries {
  call_sign: Text = "",
  place: Text = "",
  at: Text = "00:00",
  interval: Interval = :hourly,
  minutes: Minutes? = 3,
  pace: Pace? = 40,
  has_stood_down: Bool = false,
}

data Problem { text: Text }

fn Entries.from_station(station: Station) -> Entries {
  Station { call_sign, place, schedule, pace, has_stood_down } = copy station
  Schedule { at, interval, minutes } = schedule
  Entries { call_sign, place, at: format.time_of_day(at), interval, minutes, pace, has_stood_down }
}

fn Entries.station(self, taken: [Text]) -> Station {
  call_sign = tidy(@call_sign)
  if call_sign.is_empty() { fail Problem { text: "Give the station a call sign." } }
  if taken.any(other => unicode.name_key(other) == unicode.name_key(call_sign)) {
    fail Problem { text: "Another station has that call sign." }
  }

  at = read_clock(@at) else fail Problem { text: "Type the time of one contact in {how_to_type}." }
  minutes = @minutes else fail Problem { text: "Say how many minutes a contact lasts." }
  pace = @pace else fail Problem { text: "Say how many words a minute the station can copy." }
  if minutes > @interval.minutes {
    fail Problem { text: "A contact has to end before the next begins." }
  }

  schedule = Schedule { at, interval: @interval, minutes }
  Station { call_sign, place: tidy(@place), schedule, pace, has_stood_down: @has_stood_down }
}

// `id` is none for a new station.
pub view StationDialog(id: StationId?) {
  var seen: Station? = if id is some(known) { state.desk.stations.get(known) } else { none }
  live at_first = if @seen is some(station) { Entries.from_station(station) } else { Entries {} }
  var entries = @at_first
  var problem: Text? = none
  live title = if @seen is some(station) {
    "Edit {isolated(station.call_sign)}"
  } else {
    "New station"
  }

  fn save() {
    var taken = state.desk.stations.map(station => station.call_sign)
    if id is some(own) and own < taken.size { _ = taken.remove(own) }
    station = @entries.station(taken) catch refusal {
      @problem = refusal.text
      return
    }

    is_saved = if id is some(known) and @seen is some(seen) {
      state.change_station(known, seen, station)
    } else {
      state.add_station(station)
    }

    if is_saved { panels.close_station() }
  }

  action leave() {
    skip if running

    if @entries == @at_first or await may_discard_typing() { panels.close_station() }
  }

  if @entries != @at_first { <AskBeforeLeaving/> }
  <dialog.AlertDialog aria-label={@title} on.close={leave()}>
    <form on.submit={save()} on.input={@problem = none}>
      <h2>{@title}</h2>
      <div class="pairs">
        <label>"Call sign" <input autofocus dir="auto" value={edit @entries.call_sign}/></label>
        <label>"Place" <input placeholder="Optional" value={edit @entries.place}/></label>
        <label>
          "One contact is at (UTC)" <TimeField text={@entries.at} on.type={@entries.at = value}/>
        </label>
        <label>
          "It repeats"
          <select value={edit @entries.interval}>
            for interval in Interval.all { <option value={interval.name}>{interval.label}</option> }
          </select>
        </label>
        <label>
          "Minutes in a contact" <input inputmode="numeric" value={edit @entries.minutes}/>
        </label>
        <label>
          "Words copied a minute" <input inputmode="numeric" value={edit @entries.pace}/>
        </label>
      </div>
      if id is not none {
        <label>
          <input type="checkbox" aria-label="Stood down" checked={edit @entries.has_stood_down}/>
          "Stood down"
          <small>"It's offered no new messages, and its lane goes once it's owed nothing."</small>
        </label>
      }
      if @problem is some(text) { <p class="alert danger" role="alert">{text}</p> }
      <footer>
        <button type="button" class="ghost" on.click={leave()}>"Close"</button>
        <button class="primary">"Save station"</button>
      </footer>
    </form>
  </dialog.AlertDialog>
}
