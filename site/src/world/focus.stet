// A route or a city that the player is looking into, and what the journal says about it.
import ../rules/basics { CityId, Route, city_count }
import ../rules/market { Tally }
import ./journal { Journal, Journey }
import ./traffic { Service }

pub type Focus = service(Service) | city(CityId)

// A city's journeys are those that start there, or change planes there.
pub fn Focus.includes(self, journey: Journey) -> Bool {
  match self {
    :service(service) => journey.airline == service.airline and journey.flies(service.route)
    :city(city) => journey.hops.any(hop => hop.from == city)
  }
}

// Every service that one of its journeys uses.
pub fn Focus.services(self, journal: Journal) -> Set<Service> {
  var found = Set<Service>()
  if self is :service(service) { found.add(service) }
  for journey in journal.journeys {
    if journey.airline is some(airline) and @includes(journey) {
      for hop in journey.hops { found.add(Service { airline, route: hop.route() }) }
    }
  }

  found
}

// Another route that some of a route's travelers take, before it or after it.
pub data Feed { service: Service, travelers: Int }

// The busiest come first. The journal remembers routes that have closed, so this keeps to those
// that are still `flown`.
pub fn feeds(journal: Journal, flown: [Service], service: Service) -> List<Feed> {
  var counts = Map<Route, Int>()
  for journey in journal.journeys {
    if not Focus.service(service).includes(journey) { continue }
    for hop in journey.hops {
      if hop.route() != service.route { counts.get_or_insert(hop.route(), 0) += 1 }
    }
  }

  found = counts.map((route, travelers) => Feed {
    service: Service { airline: service.airline, route },
    travelers,
  })

  found.filter(feed => flown.has(feed.service)).sorted_by(feed => -feed.travelers)
}

// The people of one city who wanted to go to another, and what they did about it.
pub data Want { to: CityId, tally: Tally }

// Those with the most travelers that the player didn't carry come first, after any that are `held`.
// Those are listed even if nobody has wanted them.
pub fn wants(journal: Journal, from: CityId, held: [CityId] = []) -> List<Want> {
  var found = List.filled_by(city_count, to => Want { to, tally: Tally() })
  for journey in journal.journeys {
    if journey.wish.from == from { found[journey.wish.to].tally.count(journey.airline) }
  }

  found.retain(want => want.tally.travelers > 0 or held.has(want.to))
  found.sorted_by(want => (not held.has(want.to), want.tally.with_player - want.tally.travelers))
}

// Puts the wants in rows. One that's `shown` already keeps its row, and the others fill the gaps.
pub fn in_rows(chosen: [Want], shown: [CityId]) -> List<Want> {
  claim is_permutation(result, chosen)

  var rows: List<Want> = chosen
  for row, city in shown {
    if row < rows.size and rows.find_where(want => want.to == city) is some(at) {
      rows.swap(row, at)
    }
  }

  rows
}
