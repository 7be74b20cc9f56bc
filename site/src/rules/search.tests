// A plane with a single flight.
pub fn flying(
  from: basics.CityId,
  to: basics.CityId,
  departs: Minute,
  arrives: Minute,
  sold: Int = 0,
) -> Plane {
  var plane = Plane.new(0, :jet, from, departs)
  plane.schedule(to, departs, arrives - departs, true)
  for _ in 0..sold { plane.sell_seat(0) }
  plane
}

const wish = Wish { from: 0, to: 9, ready: 100, deadline: 600 }

fn planes_taken(planes: [Plane]) -> List<Int> {
  trip = quickest(planes, wish) else return []
  trip.legs.map(leg => leg.plane)
}

test "a connection beats a direct flight that arrives later" {
  planes = [flying(0, 9, 300, 400), flying(5, 9, 220, 399), flying(0, 5, 100, 200)]
  expect planes_taken(planes) == [2, 1]
  expect quickest(planes, wish)?.arrives == 399
}

test "a direct flight wins a tie with a connection" {
  expect planes_taken([flying(0, 5, 100, 200), flying(5, 9, 220, 400), flying(0, 9, 300, 400)])
    == [2]
}

test "one change wins a tie with two, though the longer trip is at the gate first" {
  detour = [flying(0, 1, 100, 130), flying(1, 5, 150, 180)]
  expect planes_taken(detour + [flying(0, 5, 200, 280), flying(5, 9, 300, 400)]) == [2, 3]
}

test "a change of planes takes twenty minutes" {
  expect planes_taken([flying(0, 5, 100, 200), flying(5, 9, 219, 300)]) == []
}

test "a full second leg rules out the whole trip" {
  (first, later) = (flying(0, 5, 100, 200), flying(0, 9, 450, 550))
  expect planes_taken([first, flying(5, 9, 220, 300, sold: 23), later]) == [0, 1]
  expect planes_taken([first, flying(5, 9, 220, 300, sold: 24), later]) == [2]
}

test "nobody takes a flight that has left, or one that arrives too late" {
  expect planes_taken([flying(0, 9, 99, 200), flying(0, 9, 500, 601)]) == []
  expect planes_taken([flying(0, 9, 500, 600)]) == [0]
  expect planes_taken([]) == []
}

test "a trip has two changes at most" {
  start = [flying(0, 1, 100, 130), flying(1, 2, 150, 180)]
  expect planes_taken(start + [flying(2, 9, 200, 230)]) == [0, 1, 2]
  expect planes_taken(start + [flying(2, 3, 200, 230), flying(3, 9, 250, 280)]) == []
}
