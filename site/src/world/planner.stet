// Decides where an airline's next planes should go. It runs the rival, and the player's autopilot.
// It takes whichever moves the estimate likes best, be they spokes or direct flights, and weighs
// each jet against the two commuters that it's worth.
import ../rules/basics { Airline, CityId, Route, city_count }
import ../rules/kinds { Kind, Mix }
import ./airways { Airways }
import ./estimate { Estimator }
import ./network { changed }

// Moving a jet wastes hours, so it has to bring this many more travelers a day. A commuter has to
// bring half as many.
const worth_moving = 40.0

// The score is a race, so a traveler who's taken from the other airline is worth this much extra.
const rivalry = 0.75

// For each kind, this many of the best routes are tried in combination with other moves.
const shortlisted = 6

// A plane is only removed so that it can be traded, once it has landed.
pub type Move = add(Kind, Route) | remove(Kind, Route) | transfer(Kind, from: Route, to: Route)

// Some moves, the network that they'd make, and what the estimate thinks of that.
data Plan { moves: List<Move> = [], routes: Map<Route, Mix>, worth: F64 }

// `today` counts each swap that's under way as done, and `flying` has just the planes that are
// there.
type Planner { estimator: Estimator, today: Plan, flying: Map<Route, Mix>, shortlist: List<Route> }

// Puts a spare jet to work, or up to two commuters. There are no moves if nothing is spare, or if
// the best use is a trade that has to wait for planes to land.
pub fn use_spares(airways: Airways, airline: Airline) -> List<Move> {
  spare = airways.spare_planes(airline)
  if spare.total() == 0 { return [] }

  planner = Planner.new(airways, airline)
  commuter = planner.adding(planner.today, :commuter)
  if spare == Mix { commuters: 1 } { return commuter.moves }

  (jet, pair) = (planner.adding(planner.today, :jet), planner.adding(commuter, :commuter))
  kind: Kind = if jet.worth >= pair.worth { :jet } else { :commuter }
  if airways.can_add_from(airline, kind) != airways.now { return [] }
  if kind == :jet { return jet.moves }

  // After an odd commuter, the next would take another trade.
  if spare.commuters == 1 { commuter.moves } else { pair.moves }
}

// Moves the weakest plane, or takes planes off to trade them, if that's worth the trouble.
pub fn rearrange(airways: Airways, airline: Airline) -> List<Move> {
  planner = Planner.new(airways, airline)
  options = planner.rearrangements()
  chosen =
    best(options.filter(plan => plan.worth >= planner.today.worth + plan.trouble())) else return []
  if chosen.moves is [:remove(kind, from), :add(_, to)] { return [:transfer(kind, from, to)] }
  chosen.moves.filter(move => move is :remove(_, _))
}

fn Planner.new(airways: Airways, airline: Airline) -> Planner {
  routes = network.after_swaps(airways, airline)
  estimator = Estimator.new(airways, airline, rivalry: rivalry)
  tried = candidates(routes).map(route => (route, estimator.with_each_kind(routes, route)))
  var shortlist = Set<Route>()
  for kind in Kind.all {
    ranked = tried.sorted_by(each => -each.1[Int(kind)].to_int_clamped())
    for each in ranked[..shortlisted] { shortlist.add(each.0) }
  }

  today = Plan { worth: estimator.travelers(routes), routes }
  Planner { estimator, today, flying: airways.routes(airline), shortlist: shortlist.into_list() }
}

// Each gives up as much as it puts back.
fn Planner.rearrangements(self) -> List<Plan> {
  var found = List<Plan>()
  if @removing(@today, :jet) is some(less) {
    found.push(@adding(less, :jet))
    found.push(@adding(@adding(less, :commuter), :commuter))
  }

  if @removing(@today, :commuter) is some(less) {
    found.push(@adding(less, :commuter))
    if @removing(less, :commuter) is some(least) { found.push(@adding(least, :jet)) }
  }

  // A jet that flies half empty may have a route that one commuter could keep open.
  downsized = @able_to_lose(@today, :jet)
    .map(route => @after(@after(@today, route, :jet, -1), route, :commuter, 1))
  if best(downsized) is some(smaller) { found.push(@adding(smaller, :commuter)) }

  found
}

// The plan, with one more plane wherever it does most good. That may be a route that lost one.
fn Planner.adding(self, plan: Plan, kind: Kind) -> Plan {
  left = plan.moves.filter_map(move => if move is :remove(_, route) { route } else { none })
  best((@shortlist + left).map(route => @after(plan, route, kind, 1)))
    else panic("the shortlist is never empty")
}

// The plan, without whichever plane of this kind would be missed least.
fn Planner.removing(self, plan: Plan, kind: Kind) -> Plan? {
  best(@able_to_lose(plan, kind).map(route => @after(plan, route, kind, -1)))
}

// `planes` is 1 or -1.
fn Planner.after(self, plan: Plan, route: Route, kind: Kind, planes: Int) -> Plan {
  move: Move = if planes > 0 { :add(kind, route) } else { :remove(kind, route) }
  routes = changed(plan.routes, route, kind, planes)
  Plan { moves: plan.moves + [move], worth: @estimator.travelers(routes), routes }
}

// The routes that have a plane of this kind left to take off. A swap's can't be until it has come.
fn Planner.able_to_lose(self, plan: Plan, kind: Kind) -> List<Route> {
  @flying
    .filter(
      (route, planes) => planes.count(kind) > plan.moves.count(move => move == :remove(kind, route))
    )
    .keys()
}

// How much the plan has to bring, for the planes that it takes off.
fn Plan.trouble(self) -> F64 {
  halves = @moves.sum(move => if move is :remove(kind, _) { kind.halves } else { 0 })
  worth_moving * F64(halves) / 2.0
}

fn best(plans: [Plan]) -> Plan? { plans.max_by(plan => plan.worth.to_int_clamped()) }

// The best place for a jet that has to fly from `hub`.
pub fn best_spoke(airways: Airways, airline: Airline, hub: CityId) -> Route? {
  estimator = Estimator.new(airways, airline)
  routes = airways.routes(airline)
  spokes = List.filled_by(city_count, city => Route.between(hub, city)).filter_map(spoke => spoke)
  spokes.max_by(route => estimator.travelers(changed(copy routes, route, :jet, 1)).to_int_clamped())
}

// Trying all 780 pairs would stall the page. This keeps the routes that are flown already, any from
// the three busiest airports, and any between the eight largest cities.
fn candidates(routes: Map<Route, Mix>) -> List<Route> {
  var busiest: List<CityId> = List.filled_by(city_count, city => city)
  busiest.sort_by(city => -routes.count((route, _) => route.touches(city)))

  var found = List<Route>()
  for high in 0..city_count {
    for low in 0..high {
      route = Route { low, high }
      if high < 8 or routes.has(route) or busiest[..3].any(hub => route.touches(hub)) {
        found.push(route)
      }
    }
  }

  found
}
