// It flies from city 0 to 1, back to 0, and on to 2.
fn shuttle() -> Plane {
  var plane = Plane.new(0, :jet, 0, 100)
  for to in [1, 0, 2] { plane.schedule(to, 0, 60, true) }
  plane
}

test "flights follow one another, with a turnaround between them" {
  legs = shuttle().flights.map(flight => (flight.from, flight.to, flight.departs, flight.arrives))
  expect legs == [(0, 1, 100, 160), (1, 0, 190, 250), (0, 2, 280, 340)]
}

test "a flight waits for the time that's asked for" {
  var plane = shuttle()
  plane.schedule(5, 1000, 45, false)
  expect plane.flights[3] == Flight { from: 2, to: 5, departs: 1000, arrives: 1045, seats: 0 }
}

test "a plane lands at the minute that it arrives" {
  var plane = shuttle()
  expect plane.land(159) is none
  expect plane.land(160)?.to == 1
  expect plane.city == 1 and plane.flights.size == 2
}

test "a plane that stands down still flies the seats that it has sold" {
  var plane = shuttle()
  plane.sell_seat(1)
  plane.stand_down(0)
  expect plane.flights.map(flight => flight.sold) == [0, 1]
}

test "an empty plane that stands down finishes the flight that it's on" {
  var plane = shuttle()
  plane.stand_down(100)
  expect plane.next_free() == (1, 190)
}

test "a jet has 24 seats for sale, and a commuter has 10" {
  seats = Kind.all.map(kind => {
    var plane = Plane.new(0, kind, 0, 100)
    plane.schedule(1, 0, 60, true)
    plane.flights[0].seats
  })

  expect seats == [24, 10]
}
