// How far a message has got, over all its stations.
import ./cards { card_for, is_delivered, may_be_misled }
import ./message { Message }

pub table Status | label: Str {
  draft          | "Draft"
  discarded      | "Discarded"
  under_way      | "Under way"
  delivered      | "Delivered"
  canceled       | "Canceled"
}

// `chasing` counts the follow-ups that haven't been acknowledged.
pub data Progress { status: Status, intended: Int, acknowledged: Int, given_up: Int, chasing: Int }

pub fn progress_of(message: Message, number: Int, station_count: Size) -> Progress {
  claim never panics
  claim (result.status == :delivered) == is_delivered(message)

  // It shows a follow-up as open for just as long as some station hasn't acknowledged its own.
  claim (result.chasing > 0) == any id in 0..station_count {
    may_be_misled(message, id) and card_for(message, number, id)?.stage != :acknowledged
  }

  cards = List.filled_by(station_count, id => id).filter_map(id => card_for(message, number, id))
  intended = cards.filter(card => card.content != :cancellation)

  Progress {
    status: match message.phase {
      :draft => :draft
      :discarded => :discarded
      :released => if is_delivered(message) { :delivered } else { :under_way }
      :canceled => :canceled
    },
    intended: intended.size,
    acknowledged: intended.count(card => card.stage == :acknowledged),
    given_up: intended.count(card => card.stage == :given_up),
    chasing: cards.count(card => card.purpose != :original and card.stage != :acknowledged),
  }
}

pub fn Progress.summary(self) -> Text {
  var text = if @status == :under_way {
    "{@acknowledged} of {@intended} acknowledged"
  } else {
    "{@status.label}"
  }

  if @given_up > 0 { text.add(", {@given_up} given up") }
  if @chasing > 0 {
    text.add(", {@chasing.with_noun("follow-up", "follow-ups")} open")
  }

  text
}
