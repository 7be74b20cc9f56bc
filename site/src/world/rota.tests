const route = Route { low: 0, high: 1 }

// Each plane is at the low end, and is ready at one of these times.
fn departures(cycle: Int, times: [Minute]) -> List<Minute> {
  planes = times.map(time => Readiness { low: time, high: time + cycle / 2 })
  starts(route, cycle, planes).map(start => start.departs)
}

test "planes wait no longer than even spacing needs" {
  expect departures(300, []) == []
  expect departures(300, [1234]) == [1234]
  expect departures(300, [510, 10, 110]) == [510, 10, 110]

  // A plane that's a little early waits for the others, and they wait for one that's a little late.
  expect departures(300, [0, 100, 190]) == [0, 100, 200]
  expect departures(300, [0, 100, 210]) == [10, 110, 210]
}

test "of two planes that want the same turn, the later to be ready has it" {
  expect departures(300, [0, 600]) == [150, 600]
}

type HalfCycle = Int where 50 <= it <= 320
type Time = Int where 0 <= it <= 2000
type Times = List<(Time, Time)> where it.size <= 30

test "each plane starts once it's ready, and within a round trip" (half: HalfCycle, times: Times) {
  planes = times.map(each => Readiness { low: each.0, high: each.1 })
  found = starts(route, 2 * half, planes)
  expect found.size == planes.size
  for k, start in found {
    ready = if start.city == route.low { planes[k].low } else { planes[k].high }
    expect ready <= start.departs < min(planes[k].low, planes[k].high) + 2 * half
  }
}
