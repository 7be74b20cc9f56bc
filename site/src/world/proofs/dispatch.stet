// Why a trade, or the end of a swap, leaves the rest of the fleet sound.
part of dispatch

// An idle plane has no route and no flights, so nothing that's true of those changes when it goes.
pub proof fn trade_harms_nothing(
  before: [Plane],
  after: [Plane],
  atlas: Atlas,
  id: Int,
  now: Minute,
) {
  require has_lost_idle_planes(before, after)
  claim are_rearranged(before, after, id, now)
  claim if is_running_evenly(before, atlas, now) { is_running_evenly(after, atlas, now) }
  claim if settle_in_time(before, now) { settle_in_time(after, now) }
  claim if keep_to_the_map(before, atlas) { keep_to_the_map(after, atlas) }
  claim if have_ids_below(before, id) { have_ids_below(after, id) }
}
