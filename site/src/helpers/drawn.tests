// The orders that generated tests draw.
import ../rules/basics { Airline, Route }
import ../rules/kinds { Kind }
import ../world/airways { Airways }

// Each test gives its own ranges for the place and the wait. It keeps to few places, so that orders
// meet on a route, and leaves out by a `where` the steps that it has no use for.
pub type Step<Place, Minutes> =
  | add(Place, Kind)
  | take_off(Place, Kind)
  | swap(Place, Kind)
  | wait(Minutes)
  | new_jet
  | autopilot(Bool)

// Gives a step's order on the route that its place stands for. Returns false if that's refused.
pub fn obey<Place, Minutes>(
  edit airways: Airways,
  airline: Airline,
  route: Route,
  step: Step<Place, Minutes>,
) -> ignorable Bool {
  match step {
    :add(_, kind) => airways.add_plane(airline, route, kind)
    :take_off(_, kind) => airways.remove_plane(airline, route, kind)
    :swap(_, kind) => airways.swap_planes(airline, route, kind)
    else => panic("that's no order for a route")
  }
}
