import ../helpers/games { one_flight }

const wish = Wish { from: 0, to: 9, ready: 100, deadline: 600 }

fn planes_taken(planes: [Plane]) -> List<Int> {
  trip = quickest(planes, wish) else return []
  trip.legs.map(leg => leg.plane)
}

test "a connection beats a direct flight that arrives later" {
  planes = [one_flight(0, 9, 300, 400), one_flight(5, 9, 220, 399), one_flight(0, 5, 100, 200)]
  expect planes_taken(planes) == [2, 1]
  expect quickest(planes, wish)?.arrives == 399
}

test "a direct flight wins a tie with a connection" {
  expect planes_taken([
    one_flight(0, 5, 100, 200), one_flight(5, 9, 220, 400), one_flight(0, 9, 300, 400),
  ]) == [2]
}

test "one change wins a tie with two, though the longer trip is at the gate first" {
  detour = [one_flight(0, 1, 100, 130), one_flight(1, 5, 150, 180)]
  expect planes_taken(detour + [one_flight(0, 5, 200, 280), one_flight(5, 9, 300, 400)]) == [2, 3]
}

test "a change of planes takes twenty minutes" {
  expect planes_taken([one_flight(0, 5, 100, 200), one_flight(5, 9, 219, 300)]) == []
}

test "a full second leg rules out the whole trip" {
  (first, later) = (one_flight(0, 5, 100, 200), one_flight(0, 9, 450, 550))
  expect planes_taken([first, one_flight(5, 9, 220, 300, sold: 23), later]) == [0, 1]
  expect planes_taken([first, one_flight(5, 9, 220, 300, sold: 24), later]) == [2]
}

test "nobody takes a flight that has left, or one that arrives too late" {
  expect planes_taken([one_flight(0, 9, 99, 200), one_flight(0, 9, 500, 601)]) == []
  expect planes_taken([one_flight(0, 9, 500, 600)]) == [0]
  expect planes_taken([]) == []
}

test "a trip has two changes at most" {
  start = [one_flight(0, 1, 100, 130), one_flight(1, 2, 150, 180)]
  expect planes_taken(start + [one_flight(2, 9, 200, 230)]) == [0, 1, 2]
  expect planes_taken(start + [one_flight(2, 3, 200, 230), one_flight(3, 9, 250, 280)]) == []
}
