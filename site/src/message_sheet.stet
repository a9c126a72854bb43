// All about one message: its words, and what each station has been read.
import icons { Icon }
import widgets/dialog
import widgets/toasts
import ./badges { ProgressBadge, UrgencyBadge }
import ./cancel_dialog { CancelDialog }
import ./changes { WordingChange }
import ./direction { Name }
import ./format
import ./panels
import ./rules/cards { card_for }
import ./rules/message { Message, Reading, StationId }
import ./rules/progress { progress_of }
import ./rules/script { word_count }
import ./state
import ./timetable
import ./timing { Deadline, Timing }

pub view MessageSheet(number: Int) {
  message = state.desk.message(number) else return
  wording = message.wording()

  <dialog.Sheet
    side={:right}
    class="message"
    aria-label="Message #{number}"
    on.close={panels.close_message()}
  >
    <header>
      <h2>"Message " <span class="serial">"#{number}"</span></h2>
      <UrgencyBadge urgency={message.urgency}/>
      <button class="ghost icon end" aria-label="Close message" on.click={panels.close_message()}>
        <Icon name={icons.x}/>
      </button>
    </header>
    <p><ProgressBadge progress={progress_of(message, number, state.desk.stations.size)}/></p>
    <figure
      data-urgency={message.urgency.name}
      class.void={message.phase is :canceled | :discarded}
    >
      <blockquote dir="auto">{wording.text}</blockquote>
      <figcaption>
        if not wording.from.is_empty() { "From " <Name name={wording.from}/> " · " }
        "{word_count(wording.text).with_noun("word", "words")} · {format.day_and_clock(message.filed_at)} UTC"
        if message.needed_by is some(at) { " · " <Deadline at={at}/> }
      </figcaption>
    </figure>
    <div class="row"><Buttons number={number} message={message}/></div>
    <h3>"Stations"</h3>
    <ul class="trails">
      for id, station in state.desk.stations key id {
        <Trail number={number} message={message} id={id} call_sign={station.call_sign}/>
      }
    </ul>
    for index in reverse 1..message.wordings.size {
      <h3>"From wording {index} to wording {index + 1}"</h3>
      <WordingChange before={message.wordings[index - 1]} after={message.wordings[index]}/>
    }
  </dialog.Sheet>
}

view Buttons(number: Int, message: Message) {
  var is_canceling = false

  if @is_canceling {
    <CancelDialog number={number} message={message} on.close={@is_canceling = false}/>
  }
  match message.phase {
    :draft => {
      <button class="primary" on.click={panels.revise_message(number)}>"Edit draft"</button>
      <button on.click={discard(number)}>"Discard draft"</button>
    }
    :discarded => <button on.click={state.set_discarded(number, false)}>"Bring back"</button>
    :released => {
      <button class="primary" on.click={panels.revise_message(number)}>"Correct"</button>
      <button on.click={@is_canceling = true}>"Cancel message"</button>
    }
    :canceled => {}
  }
}

action discard(number: Int) {
  overlap if running

  if not state.set_discarded(number, true) { return }
  panels.close_message()
  if await toasts.show_with_button("Draft #{number} is discarded.", "Undo") {
    state.set_discarded(number, false)
  }
}

// Each reading to one station, oldest first, and then what is still to be read.
view Trail(number: Int, message: Message, id: StationId, call_sign: Str) {
  card = card_for(message, number, id) else return
  readings = message.readings.filter(reading => reading.station == id)

  <li id="trail-{id}" tabindex="-1">
    <b class="call-sign">{call_sign}</b>
    <ol>
      for i, reading in readings key i {
        <li data-answer={reading.answer.name} class.outdated={reading.content != card.content}>
          <b>{reading.content.label()}</b>
          <small>{outcome_of(reading)}</small>
        </li>
      }
      if card.stage is :drafted | :queued {
        <li class="pending" class.chasing={card.purpose != :original}>
          <b>{card.content.label()}</b>
          <small>
            if card.purpose == :correction { "Correction queued" } else { {card.stage.label} }
          </small>
        </li>
      }
      if message.given_up.get(id) is some(at) {
        <li class="pending">
          <b>{card.content.label()}</b>
          <small>"Given up {format.clock_seen_from(at, timetable.today)}"</small>
        </li>
      }
    </ol>
    <Timing card={card}/>
    if card.stage == :given_up {
      <button
        class="small"
        aria-label="Queue again: #{number} to {call_sign}"
        on.click={state.queue_again(card, message)}
      >
        "Queue again"
      </button>
    }
  </li>
}

fn outcome_of(reading: Reading) -> Text {
  answer = match reading.answer {
    :awaited => "no answer"
    :acknowledged => "acknowledged"
    :needs_repeat => "repeat needed"
  }

  "Read {format.clock(reading.at)}, {answer}"
}
