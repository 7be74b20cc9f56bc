import ../helpers/games { route }
import ../rules/basics { Airline }
import ../rules/trips { Wish }
import ./journal { Hop }

fn journey(airline: Airline?, stops: [CityId]) -> Journey {
  wish = Wish { from: stops[0], to: stops[stops.size - 1], ready: 0, deadline: 0 }
  legs = if airline is none { 0 } else { stops.size - 1 }
  hops = List.filled_by(legs, k => Hop {
    plane: k,
    from: stops[k],
    to: stops[k + 1],
    departs: 0,
    arrives: 0,
    seat: 0,
  })

  Journey { id: 0, wish, airline, hops }
}

fn a_few_journeys() -> Journal {
  var journal = Journal()
  itineraries: List<List<CityId>> = [[7, 0], [7, 0, 1], [2, 0, 7], [7, 0, 2, 3], [1, 0, 2]]
  for stops in itineraries { journal.add_journey(journey(:player, stops)) }

  journal.add_journey(journey(:rival, [7, 0, 4]))
  for _ in 0..2 { journal.add_journey(journey(none, [7, 9])) }
  journal
}

fn their_services() -> List<Service> {
  routes = [route(0, 1), route(0, 2), route(0, 4), route(0, 7), route(2, 3)]
  Airline.all.flat_map(airline => routes.map(each => Service { airline, route: each }))
}

test "a route feeds each other route that its own travelers take, in either direction" {
  found =
    feeds(a_few_journeys(), their_services(), Service { airline: :player, route: route(0, 7) })
  expect found.map(feed => (feed.service.route, feed.travelers))
    == [(route(0, 2), 2), (route(0, 1), 1), (route(2, 3), 1)]
}

test "a route that nobody has flown feeds nothing" {
  expect feeds(a_few_journeys(), their_services(), Service { airline: :rival, route: route(0, 1) })
    .is_empty()
}

test "a city's wants begin with those that the player is missing" {
  found = wants(a_few_journeys(), 7)
  expect found.map(want => want.to) == [9, 4, 0, 1, 3]
  expect found[0].tally.stayed_home == 2 and found[1].tally.with_rival == 1
}

test "a city's journeys are those that start or change there" {
  trip = journey(:player, [7, 0, 1])
  expect [7, 0, 1, 2].map(city => Focus.city(city).includes(trip)) == [true, true, false, false]
}

test "a want that's shown keeps its row, and a new one takes the row of one that has gone" {
  chosen = wants(a_few_journeys(), 7)
  expect in_rows(chosen, []) == chosen
  expect in_rows(chosen, [3, 20, 9, 0, 4]).map(want => want.to) == [3, 1, 9, 0, 4]
}
