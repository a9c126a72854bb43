// The board has a lane for each station, and a column for each stage.
import icons { Icon }
import ./card { CardView }
import ./direction { Name }
import ./format
import ./gauge { Gauge }
import ./panels
import ./rules/cards { Stage }
import ./rules/lanes { Lane }
import ./rules/plan { Plan }
import ./state
import ./timetable

const acknowledged_shown = 2

pub view Board() {
  <div class="board">
    <div class="stages" aria-hidden="true">
      <span>"Station"</span>
      for stage in Stage.all {
        if stage == :given_up { continue }
        <span>{stage.label} <b>"{state.lanes.sum(lane => lane.at_stage(stage).size)}"</b></span>
      }
    </div>
    for lane in state.lanes { <LaneView lane={lane}/> }
    <footer class="row">
      <button on.click={panels.add_station()}><Icon name={icons.plus}/>"Add station"</button>
      for id, station in state.desk.stations key id {
        if state.lanes.any(lane => lane.id == id) { continue }
        <button class="ghost" on.click={panels.change_station(id)}>
          <span><Name name={station.call_sign}/>" (stood down)"</span>
        </button>
      }
    </footer>
  </div>
}

view LaneView(lane: Lane) {
  live plan = timetable.plan_of(lane)

  <section class="lane" id="lane-{lane.id}" aria-label={lane.station.call_sign} tabindex="-1">
    <header>
      <h3 class="call-sign">{lane.station.call_sign}</h3>
      <p class="muted">{lane.station.place}</p>
      if lane.station.has_stood_down { <p class="warning">"Stood down"</p> }
      <p class="contact-time">
        if state.desk.contact?.station == lane.id {
          <b class="danger">"On the air"</b>
        } else {
          "Next contact "<b>{format.clock(timetable.next_start(lane))}</b>
        }
      </p>
      <Gauge plan={@plan}/>
      <div class="tools">
        <button
          class="small"
          aria-label="Call {lane.station.call_sign} now"
          disabled={state.desk.contact is not none}
          on.click={panels.go_on_air(lane.id)}
        >
          <Icon name={icons.mic}/>"Call now"
        </button>
        <button
          class="small ghost icon"
          aria-label="Edit {lane.station.call_sign}"
          data-tip="Edit station"
          on.click={panels.change_station(lane.id)}
        >
          <Icon name={icons.settings_2}/>
        </button>
      </div>
    </header>
    <Pile lane={lane} stage={:drafted}/>
    <Queue plan={@plan}/>
    <Pile lane={lane} stage={:sent}/>
    <Acknowledged lane={lane}/>
  </section>
}

view Pile(lane: Lane, stage: Stage) {
  cards = lane.at_stage(stage)

  <div class="pile {stage.name}" class.bare={cards.is_empty()}>
    <h4>{stage.label}</h4>
    <ul>
      for card in cards key card.number { <CardView card={card}/> }
    </ul>
  </div>
}

// A card in Sent may hold a place in the plan, but it stays in its own pile.
view Queue(plan: Plan) {
  planned = plan.planned().filter(item => item.card.stage == :queued)
  waiting = plan.waiting().filter(item => item.card.stage == :queued)

  <div class="pile queued">
    <h4>"Queued"</h4>
    if planned.is_empty() and waiting.is_empty() { <p class="aside">"Nothing to read"</p> }
    <ol class="planned">
      for item in planned key item.card.number {
        <CardView card={item.card} seconds={item.seconds}/>
      }
    </ol>
    if not waiting.is_empty() {
      <p class="cut">"Waiting for a later contact"</p>
      <ol class="waiting">
        for item in waiting key item.card.number {
          <CardView card={item.card} seconds={item.seconds}/>
        }
      </ol>
    }
  </div>
}

// These pile up without end, so only the newest are shown at first.
view Acknowledged(lane: Lane) {
  var shows_all = false
  live cards = lane.at_stage(:acknowledged).reversed()
  live shown = if @shows_all { @cards.size } else { min(@cards.size, acknowledged_shown) }

  <div class="pile acknowledged" class.bare={@cards.is_empty()}>
    <h4>"Acknowledged"</h4>
    <ul>
      for card in @cards[..@shown] key card.number { <CardView card={card}/> }
    </ul>
    if @cards.size > acknowledged_shown {
      <button class="link small" on.click={@shows_all = not @shows_all}>
        if @shows_all { "Show fewer" } else { "Show {@cards.size - @shown} more" }
      </button>
    }
  </div>
}
