import ../helpers/games { route, run_for }
import ../rules/basics { day, hour }
import ./camera { Camera }

fn drawn(airways: Airways) -> List<Marker> {
  camera = Camera.fitting(vec2(760, 560))
  markers(airways, Set(), Stage { camera, seconds: 0, fraction: 0, spotlight: 0 })
}

test "a commuter is less than two thirds of the size of a jet that flies beside it" {
  var airways = Airways.new(1, 1)
  airways.add_plane(:player, route(0, 1), :commuter)
  airways.add_plane(:rival, route(0, 1), :jet)
  run_for(edit airways, hour)
  [jet, commuter] = drawn(airways) else panic("both are in the air")
  expect 5 < commuter.size < jet.size * 2 / 3
}

test "each of sixty commuters on one route is drawn, in its own place, whenever it's in the air" {
  var airways = Airways.new(1, 30), flown = Set<Int>()
  for _ in 0..60 { expect airways.add_plane(:player, route(0, 12), :commuter) }
  run_for(edit airways, day)
  for _ in 0..3 * hour {
    airways.step()
    flying =
      airways.market.player_fleet.filter(plane => plane.flights[0].is_in_the_air(airways.now))

    // Two that pass each other may be in one spot, but they're heading opposite ways.
    places = drawn(airways).map(marker => "{marker.at.x} {marker.at.y} {marker.heading.x > 0}")
    expect Set.of(places).size == flying.size
    for plane in flying { flown.add(plane.id) }
  }

  expect flown.size == 60
}
