// The page's forecast of what an order would bring in the next 24 hours. It's nearer the truth than
// estimate.stet, but too slow for the planners.
import ../rules/basics { Airline, Route, day }
import ../rules/kinds { Kind, Mix }
import ./airways { Airways }
import ./atlas { Atlas }
import ./demand { Demand }
import ./flows { Flow, add_along, room_on_fullest_leg, room_on_links }
import ./market_view { MarketView }
import ./network { changed, swapped }
import ./paths { Link, Path, links_of }

// In looking for a detour, a link that has no room counts as this much slower.
const full_link_minutes = 400.0

// What orders are measured against. `routes` counts each swap that's under way as done, and
// `flying` has just the planes that are there.
pub type Forecast {
  atlas: Atlas,
  routes: Map<Route, Mix>,
  flying: Map<Route, Mix>,
  spells: List<Spell>,
}

// A share of the next 24 hours in which the demand stays the same, and the travelers a day at that
// rate. Each is forecast by itself, since a festival's crowd can't use the seats that fly after it.
data Spell { share: F64, market: MarketView, travelers: F64 }

// The gain from adding a plane of this kind to a route, from taking one off, and from swapping this
// kind for the other. It's none where the route hasn't the planes for that.
pub data Prospect { kind: Kind, adding: Int, removing: Int?, swapping: Int? }

// A festival ends at midnight, and one that hasn't begun isn't foreseen.
pub fn Forecast.new(airways: Airways, airline: Airline) -> Forecast {
  routes = network.after_swaps(airways, airline)
  after_festival = if airways.festival() is none { 0 } else { airways.now % day }
  today = MarketView.new(airways.demand, airways, airline)
  var spells: List<Spell> = [Spell(day - after_festival, today, airways.atlas, routes)]
  if after_festival > 0 {
    ordinary = MarketView.new(Demand.new(airways.atlas), airways, airline)
    spells.push(Spell(after_festival, ordinary, airways.atlas, routes))
  }

  Forecast { atlas: airways.atlas, routes, flying: airways.routes(airline), spells }
}

fn Spell.new(
  minutes: Int,
  take market: MarketView,
  atlas: Atlas,
  routes: Map<Route, Mix>,
) -> Spell {
  Spell { share: F64(minutes) / F64(day), travelers: carried(market, atlas, routes), market }
}

// How many more travelers the airline might carry, with more or fewer planes of a kind on this
// route. It's below zero for a loss.
pub fn Forecast.gain(self, route: Route, kind: Kind, planes: Int = 1) -> Int {
  @gain_from(changed(copy @routes, route, kind, planes))
}

// There's one for each kind.
pub fn Forecast.prospects(self, route: Route) -> List<Prospect> {
  flying = @flying.get(route) else Mix {}
  Kind.all.map(kind => Prospect {
    kind,
    adding: @gain(route, kind),
    removing: if flying.count(kind) > 0 { @gain(route, kind, planes: -1) } else { none },
    swapping: if flying.count(kind) >= kind.per_trade() {
      @gain_from(swapped(copy @routes, route, kind))
    } else {
      none
    },
  })
}

fn Forecast.gain_from(self, routes: Map<Route, Mix>) -> Int {
  change =
    @spells.sum(spell => spell.share * (carried(spell.market, @atlas, routes) - spell.travelers))
  change.round().to_int_clamped()
}

// The travelers a day that the routes would carry. Those who find the quickest way full try
// another, as when a commuter opens a shortcut that's too small for them all.
fn carried(market: MarketView, atlas: Atlas, routes: Map<Route, Mix>) -> F64 {
  links = links_of(atlas, routes)
  quickest = flows.across(links, (pair, minutes) => market.takers(pair, minutes))
  rooms = room_on_links(links, quickest)
  crowded = List.filled_by(links.size, id => Link {
    ..links[id],
    minutes: links[id].minutes + full_link_minutes * (1.0 - rooms[id]),
  })

  // Both networks join the same pairs of cities, so their flows are in the same order. Only the
  // paths of the crowded one are wanted, since its minutes aren't real.
  var detours = List<Flow>()
  for k, other in flows.across(crowded, (_, _) => 0.0) {
    (first, minutes) = (quickest[k].path, other.path.minutes_on(links))
    if minutes <= first.minutes_on(links) { continue }
    turned_away = 1.0 - room_on_fullest_leg(first, rooms)
    detours.push(Flow { ..other, travelers: market.takers(other.pair, minutes) * turned_away })
  }

  seated(links, quickest + detours)
}

// How many of these travelers get a seat on every leg. Someone who's turned away from one leg takes
// no seat on the others, which leaves more room there. A few rounds are enough for that to settle.
fn seated(links: [Link], trips: [Flow]) -> F64 {
  var rooms = List.filled(links.size, 1.0)
  for _ in 0..4 {
    var aboard = List.filled(links.size, 0.0)
    for flow in trips {
      add_along(edit aboard, flow.path, flow.travelers * room_on_every_leg(flow.path, rooms))
    }

    rooms = List.filled_by(links.size, id => links[id].room_for(aboard[id] / rooms[id]))
  }

  trips.sum(flow => flow.travelers * room_on_every_leg(flow.path, rooms))
}

fn room_on_every_leg(path: Path, rooms: [F64]) -> F64 {
  before = path.before else return rooms[path.link]
  rooms[path.link] * room_on_every_leg(before, rooms)
}
