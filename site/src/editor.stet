// The form for writing a message.
import widgets/dialog
import widgets/toasts
import ./format
import ./panels { Job }
import ./rules/cards { card_for }
import ./rules/message { Form, Message, StationId }
import ./rules/script { seconds_for, tidy, word_count }
import ./rules/station { Station }
import ./rules/urgency { Urgency }
import ./state

// What has been typed so far, which may not yet make a Form.
data Entries {
  from: Text = "",
  text: Text = "",
  urgency: Urgency = :routine,
  to: List<StationId> = [],
}

fn Entries.of_job(job: Job) -> Entries {
  :revise(_, seen) = job else return Entries {}
  Entries {
    from: seen.wording().from,
    text: seen.wording().text,
    urgency: seen.urgency,
    to: seen.to,
  }
}

fn Entries.problem(self) -> Text? {
  if word_count(@text) == 0 { return "Write the words that are to be read." }
  if @to.is_empty() { return "Choose at least one station." }
  none
}

fn Entries.form(self) -> Form? {
  if @problem() is not none { return none }
  Form { from: tidy(@from), text: tidy(@text), urgency: @urgency, to: @to.sorted() }
}

// The message as it would be once it's saved.
fn preview_of(job: Job, form: Form) -> Message? {
  :revise(_, seen) = job else return Message.draft(form, Moment.epoch())
  var message = copy seen
  message.revise(form) catch _ { return none }
  message
}

pub view Editor(job: Job) {
  var entries = Entries.of_job(job)
  var has_tried = false
  live number = if job is :revise(known, _) { known } else { state.desk.messages.size + 1 }
  live preview = if @entries.form() is some(form) { preview_of(job, form) } else { none }
  live title = if job is :write { "New message" } else { "Edit draft #{@number}" }

  fn save(releases: Bool) {
    @has_tried = true
    form = @entries.form() else return
    notice = if releases { "#{@number} is queued." } else { "#{@number} is saved as a draft." }
    is_saved = match job {
      :write => state.write(form, releases)
      :revise(known, seen) => state.revise(known, seen, form, releases)
    }

    if not is_saved { return }
    toasts.show(notice)
    panels.close_editor()
  }

  action leave() {
    skip if running

    if @entries == Entries.of_job(job)
        or await dialog.confirm(
          "Discard what you've typed?",
          accept: "Discard",
          decline: "Keep writing",
        ) {
      panels.close_editor()
    }
  }

  <dialog.Dialog class="editor" aria-label={@title} on.close={leave()}>
    <form on.submit={save(false)}>
      <h2>{@title}</h2>
      <div class="words">
        <label>"Words to read" <textarea autofocus value={edit @entries.text}></textarea></label>
        <small id="word-count">{word_count(@entries.text).with_noun("word", "words")}</small>
      </div>
      <label>
        "From" <input placeholder="Optional, such as Water team" value={edit @entries.from}/>
      </label>
      <UrgencyChoice urgency={edit @entries.urgency}/>
      <fieldset class="choices">
        <legend>"Stations"</legend>
        for id, station in state.desk.stations key id {
          if station.has_stood_down and not Entries.of_job(job).to.has(id) { continue }
          seconds = if @preview is some(message) {
            time_at(message, @number, id, station)
          } else {
            none
          }
          <StationChoice id={id} station={station} seconds={seconds} to={edit @entries.to}/>
        }
      </fieldset>
      if @has_tried and @entries.problem() is some(problem) {
        <p class="alert danger" role="alert">{problem}</p>
      }
      <footer>
        <button type="button" class="ghost" on.click={leave()}>"Close"</button>
        <button>"Save draft"</button>
        <button type="button" class="primary" on.click={save(true)}>"Queue message"</button>
      </footer>
    </form>
  </dialog.Dialog>
}

fn time_at(message: Message, number: Int, id: StationId, station: Station) -> Int? {
  if not message.to.has(id) { return none }
  seconds_for(try card_for(message, number, id), message, station.pace)
}

view UrgencyChoice(edit urgency: Urgency) {
  <fieldset class="choices">
    <legend>"Urgency"</legend>
    for choice in Urgency.all {
      <label class="choice" data-urgency={choice.name}>
        <input
          type="radio"
          name="urgency"
          aria-label={choice.label}
          checked={@urgency == choice}
          on.change={@urgency = choice}
        />
        <b>{choice.label}</b>
        <small>{choice.meaning}</small>
      </label>
    }
  </fieldset>
}

view StationChoice(id: StationId, station: Station, seconds: Int?, edit to: List<StationId>) {
  fn choose(is_chosen: Bool) {
    @to.retain(other => other != id)
    if is_chosen { @to.push(id) }
    @to.sort()
  }

  <label class="choice station">
    <input
      type="checkbox"
      aria-label="To {station.call_sign}"
      checked={@to.has(id)}
      on.change={choose(checked)}
    />
    <b class="call-sign">{station.call_sign}</b>
    match seconds {
      some(length) if length > station.schedule.seconds() => <small class="warning">
        "{format.minutes_and_seconds(length)}, longer than its contact"
      </small>
      some(length) => <small>"{format.minutes_and_seconds(length)} to read"</small>
      none => <small>{station.place}</small>
    }
  </label>
}
