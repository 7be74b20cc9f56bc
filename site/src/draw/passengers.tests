import ../helpers/games { run_for, small_hub }
import ../rules/basics { hour }

test "a plane to the hub trails a bead for each seat sold, in several destinations' colors" {
  var airways = small_hub()
  run_for(edit airways, 10 * hour)
  flights = airways.market.player_fleet.flat_map(plane => plane.flights)
  flight = flights.first_where(each => each.from == 2) else panic("none leaves city 2")
  aboard = beads(airways, Emphasis {}).filter(bead => {
    bead.arc == Arc.between(airways.atlas, :player, 2, 0)
      and bead.departs == F32(flight.departs - airways.now)
  })

  expect aboard.map(bead => bead.seat) == List.filled_by(flight.sold, seat => F32(seat))
  expect airways.atlas.cities.count(
    city => aboard.any(bead => bead.color == colors.of_hue(city.hue))
  ) >= 3
}
