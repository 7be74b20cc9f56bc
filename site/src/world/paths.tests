import random
import ../helpers/games { route }

fn link(a: CityId, b: CityId, minutes: F64) -> Link {
  Link { route: route(a, b), minutes, seats: 100.0 }
}

fn legs_of(path: Path) -> List<Int> {
  before = path.before else return [path.link]
  legs_of(before) + [path.link]
}

test "a trip of three legs is found, though there's a quicker way to its first stop" {
  links = [
    link(0, 1, 30.0), link(1, 2, 30.0), link(0, 2, 200.0), link(2, 3, 30.0), link(3, 4, 30.0),
  ]
  path = quickest_from(0, gates_of(links))[4] else panic("there's no way")
  expect path.minutes == 300.0 and legs_of(path) == [2, 3, 4]
}

// Tries every string of links, and returns the minutes of the quickest that gets there.
fn by_every_way(links: [Link], from: CityId, to: CityId, legs: Int) -> F64? {
  if legs == 0 { return none }
  times = links.filter(each => each.route.touches(from)).filter_map(first => {
    stop = first.route.other_end(from)
    if stop == to { return first.minutes }
    first.minutes + 20.0 + try by_every_way(links, stop, to, legs - 1)
  })

  times.min()
}

test "on any network, the paths that are found are the quickest that have three legs at most" (
  seed: u16,
) {
  var rng = random.new(seed), links = List<Link>()
  for _ in 0..12 {
    (a, b) = (rng.below(8), rng.below(8))
    if a != b { links.push(link(a, b, F64(20 + rng.below(400)))) }
  }

  paths = quickest_from(0, gates_of(links))
  for to in 1..8 {
    expect paths[to]?.minutes == by_every_way(links, 0, to, 3)
    path = paths[to] else continue
    expect path.minutes == legs_of(path).sum(id => links[id].minutes + 20.0) - 20.0
  }
}
