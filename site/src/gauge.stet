// A bar as long as a contact, with a block for each card that's planned for it.
import ./format
import ./rules/plan { Plan }

pub view Gauge(plan: Plan, is_large: Bool = false) {
  length = plan.seconds
  spent = plan.gone + plan.remainder
  planned = plan.planned()
  filled = plan.filled()
  waiting = plan.waiting()
  emergencies = waiting.count(item => item.card.urgency == :emergency)

  <div class="gauge" class.large={is_large}>
    <div class="bar" aria-hidden="true">
      if spent > 0 {
        <span class="spent" style.width="{percent(spent, max(length, filled))}%"></span>
      }
      for item in planned key item.card.number {
        <span
          data-urgency={item.card.urgency.name}
          class.chasing={item.card.purpose != :original}
          style.width="{percent(item.seconds, max(length, filled))}%"
        >
          if is_large { "#{item.card.number}" }
        </span>
      }
    </div>
    <p>
      "{format.minutes_and_seconds(filled)} of {format.minutes_and_seconds(length)} filled"
      if is_large and not waiting.is_empty() { ", {waiting.size} left for later" }
    </p>
    if filled > length {
      <p class="warning">"Runs over by {format.minutes_and_seconds(filled - length)}"</p>
    }
    if emergencies > 0 {
      <p class="danger">"No room for {emergencies.with_noun("emergency", "emergencies")}"</p>
    }
  </div>
}

fn percent(part: Int, whole: Int) -> F64 { 100.0 * F64(part) / F64(whole) }
