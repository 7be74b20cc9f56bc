import ../helpers/games { route, run_for, small_hub }
import ../rules/basics { hour }

test "a hub's figures agree with each other, and with the market's own count" {
  var airways = small_hub()
  run_for(edit airways, 20 * hour)
  traffic = Traffic.of(airways)
  expect traffic.everyone == airways.market.tally
  expect traffic.origins.sum(tally => tally.with_player) == airways.market.tally.with_player

  // Everyone who changes planes does so at the hub, and is on two of its spokes.
  spokes = [1, 2, 3, 4, 5].filter_map(city => traffic.services.get(Service {
    airline: :player,
    route: route(0, city),
  }))

  changes = traffic.handshakes[0]
  expect changes > 50 and traffic.handshakes.sum() == changes
  expect spokes.sum(usage => usage.connecting) == 2 * changes
  expect spokes.sum(usage => usage.travelers) == traffic.everyone.with_player + changes
}

test "a closed route is listed until its last sold flight has landed" {
  var airways = small_hub()
  service = Service { airline: :rival, route: route(1, 2) }
  run_for(edit airways, 5 * hour)
  airways.remove_plane(:rival, service.route, :jet)
  expect Traffic.of(airways).services.get(service)?.planes == Mix {}
  run_for(edit airways, 12 * hour)
  expect not Traffic.of(airways).services.has(service)
}

test "a route's load is the share of its seats that were sold" {
  expect Usage { sold: 18, seats: 48 }.percent_full() == 37
  expect Usage {}.percent_full() is none
}
