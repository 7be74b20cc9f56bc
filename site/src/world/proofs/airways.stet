// Why a planner's turn, which may give several orders at the end of a minute, breaks no promise.
part of airways

// A change of plans takes no time, and is one way for the airways to continue.
pub proof fn replanning_continues(before: Airways, after: Airways, airline: Airline) {
  require is_replanned_by(before, after, airline)
  claim airways_continue(before, after)

  // One airline's fleet is rearranged, and the other's stays as it is.
  (was, now) = (before.market.fleet(airline), after.market.fleet(airline))
  rearranging_continues(was, now, before.next_id, before.now)
  other = before.market.fleet(airline.other())
  rearranging_continues(other, other, before.next_id, before.now)
}

pub proof fn replan_twice(before: Airways, between: Airways, after: Airways, airline: Airline) {
  require is_replanned_by(before, between, airline) and is_replanned_by(between, after, airline)
  claim is_replanned_by(before, after, airline)

  (first, last) = (before.market.fleet(airline), after.market.fleet(airline))
  middle = between.market.fleet(airline)
  rearrange_twice(first, middle, last, before.next_id, between.next_id, before.now)
}

pub proof fn continue_and_replan(
  before: Airways,
  between: Airways,
  after: Airways,
  airline: Airline,
) {
  require airways_continue(before, between) and is_replanned_by(between, after, airline)
  claim airways_continue(before, after)

  (first, last) = (before.market.fleet(airline), after.market.fleet(airline))
  middle = between.market.fleet(airline)
  continue_and_rearrange(
    first, middle, last, before.next_id, between.next_id, before.now, between.now,
  )
}
