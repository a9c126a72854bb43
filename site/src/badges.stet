// The small labels that say what a card is, wherever it's shown.
import ./rules/cards { Card, Purpose }
import ./rules/forecast { Mark }
import ./rules/progress { Progress }
import ./rules/urgency { Urgency }

pub view UrgencyBadge(urgency: Urgency) {
  <span class="urgency" data-urgency={urgency.name}>{urgency.label}</span>
}

pub view PurposeBadge(purpose: Purpose) {
  match purpose {
    :original => {}
    :correction => <span class="follow-up">"Correction"</span>
    :cancellation => <span class="follow-up">"Cancellation"</span>
  }
}

pub view NoAnswerBadge(card: Card) {
  if card.got_no_answer { <span class="no-answer">"no answer"</span> }
}

pub view MarkBadge(mark: Mark) {
  <span class="mark" data-mark={mark.name}>{mark.label}</span>
}

pub view ProgressBadge(progress: Progress) {
  <span
    class="badge progress"
    class.success={progress.status == :delivered}
    class.warning={progress.chasing > 0}
  >
    {progress.summary()}
  </span>
}
