// How urgent a message is. These are the four precedences of amateur relief traffic.
import json { Json }

// The lower the rank, the sooner a message is read.
pub table Urgency | rank: Int | label: Str  | meaning: Str {
  emergency       | 0         | "Emergency" | "Life is at risk"
  priority        | 1         | "Priority"  | "It can't wait long"
  welfare         | 2         | "Welfare"   | "News of a person"
  routine         | 3         | "Routine"   | "It can wait"
}

// The claims about a queue's order go by rank, so they rest on this.
claim Urgency.emergency.rank < Urgency.priority.rank < Urgency.welfare.rank < Urgency.routine.rank

pub Urgency is Json

pub fn higher(urgency: Urgency, other: Urgency) -> Urgency {
  claim result.rank == min(urgency.rank, other.rank)

  if other.rank < urgency.rank { other } else { urgency }
}
