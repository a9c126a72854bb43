// The console during a contact. It takes the operator through the plan, a card at a time.
import ./badges { NoAnswerBadge, PurposeBadge, UrgencyBadge }
import ./direction { Name }
import ./format
import ./gauge { Gauge }
import ./give_up { GiveUp }
import ./prompter { Prompter }
import ./rules/airtime { Turn }
import ./rules/cards { Card }
import ./rules/desk { Contact, OnAir }
import ./rules/lanes { Lane, lane_for }
import ./rules/offer { also_listening }
import ./rules/plan { Plan }
import ./rules/script { script_for }
import ./state
import ./timetable
import ./timing { Timing }

pub view OnAirConsole(contact: Contact) {
  live lane = lane_for(state.desk, contact.station)
  live plan = timetable.plan_of(@lane)
  live left = @plan.seconds - @plan.gone

  <section id="on-air" class="console dark on-air" aria-label="On the air" tabindex="-1">
    <header>
      <div>
        <p class="eyebrow lamp">"On the air"</p>
        <h2>
          <span class="call-sign">{@lane.station.call_sign}</span>" "
          <small>{@lane.station.place}</small>
        </h2>
      </div>
      <p class="countdown" class.overtime={@left < 0}>
        <span class="eyebrow">
          if @left < 0 { "Over time by" } else { "Time left" }
        </span>
        <b>{format.countdown(@left.abs())}</b>
      </p>
    </header>
    <div class="stage">
      if contact.reading is some(reading) {
        <Reading lane={@lane} reading={reading}/>
      } else {
        <UpNext plan={@plan} left={@left}/>
      }
    </div>
    <div class="order">
      <Gauge plan={@plan} is_large={true}/>
      <RunningOrder lane={@lane} queue={@plan.queue} is_reading={contact.reading is not none}/>
      <button on.click={state.sign_off()}>"Sign off"</button>
    </div>
    // This comes last, so that it can't move the script or a button in the middle of a reading.
    <AlsoListening/>
  </section>
}

view AlsoListening() {
  live stations = also_listening(state.desk, timetable.outlooks, timetable.now)

  if not @stations.is_empty() {
    <p class="also-listening" role="alert">
      "Listening now, with an Emergency, at-risk or overdue card:"
      for id in @stations {
        " " <b class="call-sign"><Name name={state.call_sign(id)}/></b>
      }
    </p>
  }
}

view Reading(lane: Lane, reading: OnAir) {
  if lane.card_on_air(reading) is some(card) and state.desk.message(card.number) is some(message) {
    <Prompter
      key={reading.since}
      card={card}
      message={message}
      pace={lane.station.pace}
      since={reading.since}
    />
    <div class="row">
      <Timing card={card}/>
      <button class="primary" aria-keyshortcuts="A" on.click={state.acknowledge(card)}>
        "They acknowledged"
      </button>
      <button aria-keyshortcuts="X" on.click={state.move_on()}>"No answer"</button>
      <button aria-keyshortcuts="P" on.click={state.repeat_on_air(card)}>"Needs a repeat"</button>
    </div>
  } else {
    <div class="stop" role="alert">
      <h3>"Stop reading"</h3>
      <p>
        "#{reading.number} changed while you were reading it. "
        <Name name={lane.station.call_sign}/>
        " may have heard part of it, so a follow-up is queued."
      </p>
    </div>
    <div class="row">
      <button class="primary" aria-keyshortcuts="X" on.click={state.move_on()}>"Go on"</button>
    </div>
  }
}

view UpNext(plan: Plan, left: Int) {
  if plan.planned().first() is some(item)
      and state.desk.message(item.card.number) is some(message) {
    <div class="up-next">
      <p class="row">
        <span class="eyebrow">"Up next"</span>
        <Title card={item.card}/>
      </p>
      <Timing card={item.card}/>
      <p class="preview" dir="auto">{script_for(item.card, message).body}</p>
    </div>
    <div class="row">
      <button class="primary" aria-keyshortcuts="R" on.click={state.send(item.card)}>
        "Start reading #{item.card.number}"
      </button>
      if item.seconds > left {
        <small class="warning">
          "It takes {format.minutes_and_seconds(item.seconds)}, which is more than is left."
        </small>
      } else {
        <small class="muted">"It counts as sent from the moment you start."</small>
      }
    </div>
  } else {
    <p class="preview">
      if plan.queue.is_empty() {
        "Nothing is left to read."
      } else {
        "That's all that fits in this contact."
      }
    </p>
  }
}

// The rest of the queue, which may be read out of turn, and the cards that still need an answer.
view RunningOrder(lane: Lane, queue: [Turn], is_reading: Bool) {
  <ul aria-label="Running order">
    for turn in queue key turn.item.card.number {
      card = turn.item.card
      <li class.later={not turn.is_planned}>
        <Title card={card}/>
        <small>
          if not turn.is_planned { "no room, " } {format.minutes_and_seconds(turn.item.seconds)}
        </small>
        <button
          class="small"
          aria-label="Read #{card.number} now"
          disabled={is_reading}
          on.click={state.send(card)}
        >
          "Read"
        </button>
        if card.got_no_answer { <LateAnswer card={card}/> }
        <Times card={card}/>
      </li>
    }
    for card in lane.at_stage(:sent) key card.number {
      if state.desk.is_on_air(card.number, lane.id) { continue }
      <li class="unanswered">
        <Title card={card}/>
        <small>"no answer yet"</small>
        <LateAnswer card={card}/>
        <Times card={card}/>
      </li>
    }
  </ul>
}

view Times(card: Card) {
  <div class="times">
    <Timing card={card}/>
    <GiveUp card={card} label="Give up #{card.number} now"/>
  </div>
}

view LateAnswer(card: Card) {
  <button
    class="small"
    aria-label="Acknowledged #{card.number} now"
    on.click={state.acknowledge(card)}
  >
    "Acknowledged"
  </button>
}

view Title(card: Card) {
  <span class="serial">"#{card.number}"</span>
  <UrgencyBadge urgency={card.urgency}/>
  <PurposeBadge purpose={card.purpose}/>
  <NoAnswerBadge card={card}/>
}
