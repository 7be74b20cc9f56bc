// Who wants to go where.
import random { Rng }
import ../rules/basics { CityId, Minute, city_count, day }
import ../rules/trips { Wish }
import ./atlas { Atlas }

pub const travelers_a_minute = 9

// A festival makes trips to its city this many times as popular.
const festival_draw = 7.0

// Both lists have an entry for each origin and destination. `daily` is how many travelers to
// expect, and `running_totals` adds those up, for picking a pair at random.
pub type Demand { pub readonly festival: CityId?, daily: List<F64>, running_totals: List<F64> }

pub fn Demand.new(atlas: Atlas, festival: CityId? = none) -> Demand {
  pulls = List.filled_by(city_count * city_count, pair => {
    (from, to) = (pair / city_count, pair % city_count)
    pull(atlas, from, to) * if to == festival { festival_draw } else { 1.0 }
  })

  var total = 0.0
  for each in pulls { total += each }

  daily = pulls.map(each => each / total * F64(travelers_a_minute * day))
  var running_totals = daily
  for pair in 1..daily.size { running_totals[pair] += running_totals[pair - 1] }

  Demand { festival, daily, running_totals }
}

// Large cities draw more travelers, and far ones fewer. Close neighbors mostly go by road.
fn pull(atlas: Atlas, from: CityId, to: CityId) -> F64 {
  distance = F64(atlas.distance(from, to))
  people = F64(atlas.cities[from].population * atlas.cities[to].population)
  people * min(distance / 30.0, 1.0) / (1.0 + distance / 90.0)
}

pub fn Demand.daily_between(self, from: CityId, to: CityId) -> F64 {
  @daily[from * city_count + to]
}

pub fn Demand.next_wish(self, atlas: Atlas, now: Minute, edit rng: Rng) -> Wish {
  // They can leave at once, and will wait four hours more than one and a half direct flights.
  claim result.ready == now
  claim result.deadline == now + 4 * 60 + atlas.flight_minutes(result.from, result.to) * 3 / 2

  ticket = rng.float() * @running_totals[@running_totals.size - 1]
  pair = @running_totals.partition_point(total => total <= ticket)
  (from, to) = (pair / city_count, pair % city_count)
  Wish { from, to, ready: now, deadline: now + atlas.patience(from, to) }
}
