// Shows a change to a message: which words differ, and who has to be told.
import extra/diff_view
import extra/prose_diff
import ./direction { runs_from_right }
import ./rules/effects { effects_of }
import ./rules/message { Message, StationId, Wording }
import ./state

pub view WordingChange(before: Wording, after: Wording) {
  <diff_view.ProseRows class="wording-change" rows={compared(before, after)} whole_text={true}/>
}

// A row runs in one direction, so wordings that run opposite ways can't share one.
fn compared(before: Wording, after: Wording) -> List<prose_diff.Row> {
  (removed, added) = (paragraphs(before, after), paragraphs(after, before))
  if runs_from_right(before.text) == runs_from_right(after.text) {
    prose_diff.compare(removed, added)
  } else {
    prose_diff.compare(removed, []) + prose_diff.compare([], added)
  }
}

// The sender is shown only if that is one of the things that changed.
fn paragraphs(wording: Wording, other: Wording) -> List<prose_diff.Paragraph> {
  shows_sender = wording.from != other.from and not wording.from.is_empty()
  prose_diff.from_text(
    if shows_sender { "From {wording.from}\n{wording.text}" } else { wording.text }
  )
}

pub view Effects(number: Int, before: Message, after: Message) {
  effects = effects_of(before, after, number, state.desk.stations.size)

  <ul class="effects" aria-label="What this will do">
    for effect in effects key effect.station {
      <li>
        <b class="call-sign">{state.call_sign(effect.station)}</b>
        <span class="muted">{standing(before, effect.station)}</span>
        <span class="effect" class.chasing={effect.queues is some(:correction | :cancellation)}>
          {effect.text()}
        </span>
      </li>
    }
    if effects.is_empty() {
      <li class="muted">"No station has to be told anything new."</li>
    }
  </ul>
}

fn standing(message: Message, station: StationId) -> Str {
  last = message.last_read_to(station) else return "Hasn't heard it"
  if last.content == :cancellation { return "Was told to disregard it" }
  if last.answer == :acknowledged { "Acknowledged it" } else { "May have heard it" }
}
