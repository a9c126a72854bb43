// One card on the board, with the buttons that move it on.
import widgets/relative_time { RelativeTime }
import ./badges { NoAnswerBadge, PurposeBadge, UrgencyBadge }
import ./format
import ./give_up { GiveUp }
import ./panels
import ./rules/cards { Card }
import ./rules/script { script_for }
import ./state
import ./timing { Timing }

// `seconds` is the reading time of a card that's queued.
pub view CardView(card: Card, seconds: Int? = none) {
  message = state.desk.message(card.number) else return
  last = message.last_read_to(card.station)
  is_read = card.stage is :sent | :acknowledged

  <li
    id="card-{card.number}-{card.station}"
    class="slip"
    tabindex="-1"
    data-urgency={card.urgency.name}
    data-stage={card.stage.name}
    class.chasing={card.purpose != :original}
  >
    <header>
      <button
        class="plain serial"
        aria-label="Open #{card.number}"
        on.click={panels.show_message(card.number)}
      >
        "#{card.number}"
      </button>
      if card.stage != :acknowledged { <UrgencyBadge urgency={card.urgency}/> }
      <PurposeBadge purpose={card.purpose}/>
      <NoAnswerBadge card={card}/>
      if is_read and last is some(reading) {
        <span class="read-at">"read {format.clock(reading.at)}"</span>
      }
    </header>
    <p class="text" dir="auto">{script_for(card, message).body}</p>
    <Timing card={card}/>
    <GiveUp card={card} label="Give up: #{card.number} to {state.call_sign(card.station)}"/>
    <footer>
      if not is_read {
        <small>
          if seconds is some(length) {
            <b class="length">{format.minutes_and_seconds(length)}</b> " · "
          }
          if last?.content == card.content and not card.got_no_answer {
            "repeat"
          } else {
            <RelativeTime at={card.filed_at} is_past={true}/>
          }
        </small>
      }
      <Moves card={card}/>
    </footer>
  </li>
}

view Moves(card: Card) {
  call_sign = state.call_sign(card.station)

  match card.stage {
    :drafted => <Move
      card={card}
      label="Queue #{card.number} for all its stations"
      on.move={state.release(card.number)}
    >
      "Queue"
    </Move>
    :queued => <Move
      card={card}
      label="Mark sent: #{card.number} to {call_sign}"
      on.move={mark_sent(card)}
    >
      "Mark sent"
    </Move>
    :sent | :acknowledged => <Move
      card={card}
      is_minor={true}
      label="Repeat #{card.number} to {call_sign}"
      on.move={state.repeat_from_board(card)}
    >
      "Repeat"
    </Move>
    :given_up => {}
  }
  if card.awaits_answer() {
    <Move
      card={card}
      label="Acknowledged: #{card.number} by {call_sign}"
      on.move={state.acknowledge(card)}
    >
      "Acknowledged"
    </Move>
  }
}

// The operator's paper may have any wording that the message has had.
fn mark_sent(card: Card) {
  if card.content is :wording(index) and index > 0 {
    panels.ask_which_wording(card)
  } else {
    state.send(card)
  }
}

// The focus follows a card to its new pile.
pub fn focus_on(card: Card) { Window.focus("card-{card.number}-{card.station}") }

view Move(card: Card, label: Str, is_minor: Bool = false, on.move, children: view()) {
  fn press() {
    on.move()
    if panels.question is none { focus_on(card) }
  }

  <button class="small" class.ghost={is_minor} aria-label={label} on.click={press()}>
    children()
  </button>
}
