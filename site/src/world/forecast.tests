import ./airways { route }

fn link(a: CityId, b: CityId, minutes: F64) -> Link {
  Link { route: route(a, b), minutes, seats: 100.0 }
}

test "a trip of three legs is found, though there's a quicker way to its first stop" {
  links = [
    link(0, 1, 30.0), link(1, 2, 30.0), link(0, 2, 200.0), link(2, 3, 30.0), link(3, 4, 30.0),
  ]
  expect paths_from(0, links)[4] == Path { minutes: 300.0, links: [2, 3, 4] }
}
