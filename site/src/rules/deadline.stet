// When a message is needed. None means that it has no deadline, which is later than any other.

pub spec fn is_no_later(deadline: Moment?, other: Moment?) -> Bool {
  if other is some(limit) { deadline is some(at) and at <= limit }
}

pub fn earliest(deadline: Moment?, other: Moment?) -> Moment? {
  claim is_no_later(result, deadline) and is_no_later(result, other)
  claim result == deadline or result == other

  at = deadline else return other
  min(at, other else at)
}
