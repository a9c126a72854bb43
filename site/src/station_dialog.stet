// The form for adding a station or changing one.
import widgets/dialog
import ./direction { isolated }
import ./leaving { AskBeforeLeaving, may_discard_typing }
import ./panels
import ./rules/message { StationId }
import ./rules/station { Interval, Station }
import ./rules/station_entries { StationEntries }
import ./state
import ./time_field { TimeField }

// `id` is none for a new station.
pub view StationDialog(id: StationId?) {
  var seen: Station? = if id is some(known) { state.desk.stations.get(known) } else { none }
  live at_first = if @seen is some(station) {
    StationEntries.from_station(station)
  } else {
    StationEntries {}
  }

  var entries = @at_first
  var problem: Text? = none
  live title = if @seen is some(station) {
    "Edit {isolated(station.call_sign)}"
  } else {
    "New station"
  }

  fn save() {
    station = @entries.station(state.desk.stations, id) catch refusal {
      @problem = refusal.text
      return
    }

    is_saved = if id is some(known) and @seen is some(seen) {
      state.change_station(known, seen, station)
    } else {
      state.add_station(station)
    }

    if is_saved { panels.close_station() }
  }

  action leave() {
    skip if running

    if @entries == @at_first or await may_discard_typing() { panels.close_station() }
  }

  if @entries != @at_first { <AskBeforeLeaving/> }
  <dialog.AlertDialog aria-label={@title} on.close={leave()}>
    <form on.submit={save()} on.input={@problem = none}>
      <h2>{@title}</h2>
      <div class="pairs">
        <label>"Call sign" <input autofocus dir="auto" value={edit @entries.call_sign}/></label>
        <label>"Place" <input placeholder="Optional" value={edit @entries.place}/></label>
        <label>
          "One contact is at (UTC)" <TimeField text={@entries.at} on.type={@entries.at = value}/>
        </label>
        <label>
          "It repeats"
          <select value={edit @entries.interval}>
            for interval in Interval.all { <option value={interval.name}>{interval.label}</option> }
          </select>
        </label>
        <label>
          "Minutes in a contact" <input inputmode="numeric" value={edit @entries.minutes}/>
        </label>
        <label>
          "Words copied a minute" <input inputmode="numeric" value={edit @entries.pace}/>
        </label>
      </div>
      if id is not none {
        <label>
          <input type="checkbox" aria-label="Stood down" checked={edit @entries.has_stood_down}/>
          "Stood down"
          <small>"It's offered no new messages, and its lane goes once it's owed nothing."</small>
        </label>
      }
      if @problem is some(text) { <p class="alert danger" role="alert">{text}</p> }
      <footer>
        <button type="button" class="ghost" on.click={leave()}>"Close"</button>
        <button class="primary">"Save station"</button>
      </footer>
    </form>
  </dialog.AlertDialog>
}
