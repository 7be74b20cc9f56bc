const route = Route { low: 0, high: 1 }
const elsewhere = Route { low: 2, high: 3 }

test "a plane shuttles along its route, and is on sale for ten hours ahead" {
  atlas = Atlas.new(1)
  var fleet = List<Plane>()
  expect assign(edit fleet, atlas, route, :jet, 1, 0, 0)
  for k, flight in fleet[0].flights {
    expect (flight.from, flight.to) == (k % 2, 1 - k % 2)
    expect flight.departs == k * (atlas.flight_minutes(0, 1) + 30)
  }

  expect fleet[0].next_free().1 >= 600
}

test "an airline can't fly more planes than it's allowed" {
  atlas = Atlas.new(1)
  var fleet = List<Plane>()
  expect [0, 1, 2].map(id => assign(edit fleet, atlas, route, :jet, 2, id, 0))
    == [true, true, false]
  expect spares.of(fleet, 2) == Mix {} and routes(fleet).get(route) == Mix { jets: 2 }

  expect not withdraw(edit fleet, atlas, elsewhere, :jet, 0)
  expect withdraw(edit fleet, atlas, route, :jet, 0)
  expect spares.of(fleet, 2) == Mix { jets: 1 } and routes(fleet).get(route) == Mix { jets: 1 }
}

test "four planes on a route are evenly spaced" {
  atlas = Atlas.new(1)
  var fleet = List<Plane>()
  for k in 0..4 { expect assign(edit fleet, atlas, route, :jet, 4, k, k * 7) }

  flights = fleet.flat_map(plane => plane.flights).filter(flight => flight.from == 0)
  times = flights.map(flight => flight.departs).filter(time => 30 < time < 600).sorted()
  expect times.size >= 4
  for k in 1..times.size {
    expect (times[k] - times[k - 1] - timetable.round_trip(atlas, route) / 4).abs() <= 1
  }
}

test "a plane that changes routes flies to the new one, empty" {
  atlas = Atlas.new(1)
  var fleet = List<Plane>()
  expect assign(edit fleet, atlas, route, :jet, 1, 0, 0)
  expect withdraw(edit fleet, atlas, route, :jet, 10)
  expect assign(edit fleet, atlas, elsewhere, :jet, 1, 1, 10)

  (ferry, first) = (fleet[0].flights[1], fleet[0].flights[2])
  expect ferry.from == 1 and ferry.seats == 0
  expect Route.between(first.from, first.to) == elsewhere and first.seats == 24
}
