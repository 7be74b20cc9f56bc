// Planes that flew nose to tail would save nobody any waiting, so they take turns. A turn is a
// minute at which to leave a route's low end, and comes again with each round trip, or `cycle`.
import ../rules/basics { CityId, Minute, Route }

// The soonest that a plane could leave each end of the route.
pub data Readiness { low: Minute, high: Minute }

pub fn Readiness.soonest(self) -> Minute { min(@low, @high) }

// Where and when a plane first takes its turn. It keeps that turn just by shuttling from then on.
pub data Start { city: CityId, departs: Minute }

// Gives each plane one of a set of evenly spaced turns, timed to keep the planes waiting least.
pub fn starts(route: Route, cycle: Int, planes: [Readiness]) -> List<Start> {
  first = planes.first() else return []

  // Shifting the turns by more than a gap would only bring the same ones around again.
  choices = List.filled_by(
    cycle.ceil_div(planes.size),
    shift => share_out(route, cycle, planes, even_turns(cycle, planes.size, first.low + shift)),
  )

  choices.min_by(choice => choice.sum(start => start.departs)) else panic("a cycle takes time")
}

fn even_turns(cycle: Int, planes: Int, first: Minute) -> List<Minute> {
  List.filled_by(planes, k => first + k * cycle / planes)
}

// The route isn't settled until its last plane has started, so the last to be ready chooses first.
fn share_out(
  route: Route,
  cycle: Int,
  planes: [Readiness],
  take turns: List<Minute>,
) -> List<Start> {
  var chosen = List.filled(planes.size, Start { city: route.low, departs: 0 })
  for k in List.filled_by(planes.size, k => k).sorted_by(k => -planes[k].soonest()) {
    turns.sort_by(turn => -start_of(route, cycle, planes[k], turn).departs)
    turn = turns.pop() else panic("there's a turn for each plane")
    chosen[k] = start_of(route, cycle, planes[k], turn)
  }

  chosen
}

// A turn comes to the high end half a cycle after the low one.
fn start_of(route: Route, cycle: Int, ready: Readiness, turn: Minute) -> Start {
  from_low = ready.low + (turn - ready.low).floor_mod(cycle)
  from_high = ready.high + (turn + cycle / 2 - ready.high).floor_mod(cycle)
  Start {
    city: if from_low <= from_high { route.low } else { route.high },
    departs: min(from_low, from_high),
  }
}
