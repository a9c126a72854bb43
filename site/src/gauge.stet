// A bar as long as a contact, with a block for each card that's planned for it.
import ./format
import ./rules/lanes { Lane }

pub view Gauge(lane: Lane, is_large: Bool = false) {
  length = lane.station.schedule.seconds()
  planned = lane.planned()
  filled = planned.sum(item => item.seconds)
  waiting = lane.waiting()
  emergencies = waiting.count(item => item.card.urgency == :emergency)

  <div class="gauge" class.large={is_large}>
    <div class="bar" aria-hidden="true">
      for item in planned key item.card.number {
        <span
          data-urgency={item.card.urgency.name}
          class.chasing={item.card.purpose != :original}
          style.width="{100.0 * F64(item.seconds) / F64(max(length, filled))}%"
        >
          if is_large { "#{item.card.number}" }
        </span>
      }
    </div>
    <p>
      "{format.minutes_and_seconds(filled)} of {format.minutes_and_seconds(length)} filled"
      if is_large and not waiting.is_empty() { ", {waiting.size} left for later" }
    </p>
    if filled > length {
      <p class="warning">"Runs over by {format.minutes_and_seconds(filled - length)}"</p>
    }
    if emergencies > 0 {
      <p class="danger">"No room for {emergencies.with_noun("emergency", "emergencies")}"</p>
    }
  </div>
}
