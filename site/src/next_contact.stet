// The console between contacts: who listens next, and what they will be read.
import icons { Icon }
import ./dial { Dial }
import ./format
import ./gauge { Gauge }
import ./panels
import ./rules/lanes { Lane }
import ./timetable
import ./timing { Timing }

pub view NextContact(lane: Lane) {
  live start = timetable.next_start(lane)
  live wait = timetable.seconds_until(@start)

  <section class="console dark next" aria-label="Next contact">
    <div class="summary">
      <header>
        <div>
          <p class="eyebrow">"Next contact, {format.clock(@start)} UTC"</p>
          <h2>
            <span class="call-sign">{lane.station.call_sign}</span>" "
            <small>{lane.station.place}</small>
          </h2>
        </div>
        <p class="countdown">
          <span class="eyebrow">
            if @wait > 0 { "Starts in" } else { "Listening for" }
          </span>
          <b>
            {format.countdown(
              if @wait > 0 { @wait } else { @wait + lane.station.schedule.seconds() }
            )}
          </b>
        </p>
      </header>
      <Gauge plan={timetable.plan_of(lane)} is_large={true}/>
      <button class="primary" on.click={panels.go_on_air(lane.id)}>
        <Icon name={icons.mic}/>"Go on air"
      </button>
    </div>
    <Dial/>
    <Deadlines lane={lane}/>
  </section>
}

view Deadlines(lane: Lane) {
  cards = lane.line.map(item => item.card).filter(card => card.needed_by is not none)

  if not cards.is_empty() {
    <ul aria-label="Cards that have a deadline">
      for card in cards key card.number {
        <li><span class="serial">"#{card.number}"</span><Timing card={card}/></li>
      }
    </ul>
  }
}
