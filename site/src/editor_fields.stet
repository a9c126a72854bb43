// The fields of the editor.
import ./format
import ./rules/cards { card_for }
import ./rules/clock { how_to_type }
import ./rules/entries { Entries, NeededBy, no_deadline }
import ./rules/message { Message, StationId }
import ./rules/script { seconds_for, word_count }
import ./rules/station { Station }
import ./rules/urgency { Urgency }
import ./state
import ./time_field { TimeField }
import ./timetable
import ./timing { Deadline }

// A station that has stood down is offered only if it's chosen, or was `addressed` already.
pub view Fields(edit entries: Entries, number: Int, preview: Message?, addressed: [StationId]) {
  <div class="words">
    <label>
      "Words to read" <textarea autofocus dir="auto" value={edit @entries.text}></textarea>
    </label>
    <small id="word-count">{word_count(@entries.text).with_noun("word", "words")}</small>
  </div>
  <label>
    "From" <input dir="auto" placeholder="Optional, such as Water team" value={edit @entries.from}/>
  </label>
  <UrgencyChoice urgency={edit @entries.urgency}/>
  <DeadlineField needed_by={edit @entries.needed_by}/>
  <fieldset class="choices">
    <legend>"Stations"</legend>
    for id, station in state.desk.stations key id {
      if station.has_stood_down and not addressed.has(id) and not @entries.to.has(id) { continue }
      seconds = if preview is some(message) { time_at(message, number, id, station) } else { none }
      <StationChoice id={id} station={station} seconds={seconds} to={edit @entries.to}/>
    }
  </fieldset>
}

fn time_at(message: Message, number: Int, id: StationId, station: Station) -> Int? {
  if not message.to.has(id) { return none }
  seconds_for(try card_for(message, number, id), message, station.pace)
}

view UrgencyChoice(edit urgency: Urgency) {
  <fieldset class="choices">
    <legend>"Urgency"</legend>
    for choice in Urgency.all {
      <label class="choice" data-urgency={choice.name}>
        <input
          type="radio"
          name="urgency"
          aria-label={choice.label}
          checked={@urgency == choice}
          on.change={@urgency = choice}
        />
        <b>{choice.label}</b>
        <small>{choice.meaning}</small>
      </label>
    }
  </fieldset>
}

view DeadlineField(edit needed_by: NeededBy) {
  live text: Text = match @needed_by {
    :kept(at) => format.clock(at)
    :typed(typed) => typed
  }

  <div class="deadline">
    <label>
      "Needed by (UTC)"
      <TimeField
        aria-describedby="deadline-meaning"
        text={@text}
        on.type={@needed_by = :typed(value)}
      />
    </label>
    <button
      type="button"
      class="ghost"
      aria-label="Clear the deadline"
      on.click={@needed_by = no_deadline}
    >
      "Clear"
    </button>
    <small id="deadline-meaning">
      if @needed_by.moment(timetable.now) is some(at) {
        <Deadline at={at}/>
      } else if @needed_by.is_blank() {
        "No deadline"
      } else {
        {how_to_type}
      }
    </small>
  </div>
}

view StationChoice(id: StationId, station: Station, seconds: Int?, edit to: List<StationId>) {
  fn choose(is_chosen: Bool) {
    @to.retain(other => other != id)
    if is_chosen { @to.push(id) }
    @to.sort()
  }

  <label class="choice station">
    <input
      type="checkbox"
      aria-label="To {station.call_sign}"
      checked={@to.has(id)}
      on.change={choose(checked)}
    />
    <b class="call-sign">{station.call_sign}</b>
    match seconds {
      some(length) if length > station.schedule.seconds() => <small class="warning">
        "{format.minutes_and_seconds(length)}, longer than its contact"
      </small>
      some(length) => <small>"{format.minutes_and_seconds(length)} to read"</small>
      none => <small>{station.place}</small>
    }
  </label>
}
