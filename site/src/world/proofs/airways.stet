// Why a planner's turn, which may give several orders at the end of a minute, breaks no promise.
part of airways

// A change of plans takes no time, and is one way for the airways to go on.
pub proof fn replan_and_follow(before: Airways, after: Airways, airline: Airline) {
  require is_replanned_by(before, after, airline)
  claim follow(before, after)

  // One airline's fleet is rearranged, and the other's stays as it is.
  (was, now) = (before.market.fleet(airline), after.market.fleet(airline))
  rearrange_and_go_on(was, now, before.next_id, before.now)
  other = before.market.fleet(airline.other())
  rearrange_and_go_on(other, other, before.next_id, before.now)
}

pub proof fn replan_twice(before: Airways, between: Airways, after: Airways, airline: Airline) {
  require is_replanned_by(before, between, airline) and is_replanned_by(between, after, airline)
  claim is_replanned_by(before, after, airline)

  (first, last) = (before.market.fleet(airline), after.market.fleet(airline))
  middle = between.market.fleet(airline)
  rearrange_twice(first, middle, last, before.next_id, between.next_id, before.now)
}

pub proof fn follow_and_replan(
  before: Airways,
  between: Airways,
  after: Airways,
  airline: Airline,
) {
  require follow(before, between) and is_replanned_by(between, after, airline)
  claim follow(before, after)

  (first, last) = (before.market.fleet(airline), after.market.fleet(airline))
  middle = between.market.fleet(airline)
  go_on_and_rearrange(first, middle, last, before.next_id, between.next_id, before.now, between.now)
}
