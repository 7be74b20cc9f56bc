import ../helpers/games { route, run_for, small_hub }
import ../rules/basics { hour }

type Spoke = Int where 1 <= it <= 5
type Pause = Int where 0 <= it <= 16 * hour

test "touching a route lights just the others on the map that share a traveler with it" (
  closed: Spoke,
  opened: Spoke,
  pause: Pause,
) {
  set_time_limit(120s)
  var airways = small_hub()
  airways.add_plane(:player, route(opened, 6), :jet)
  run_for(edit airways, 6 * hour)
  airways.remove_plane(:player, route(0, closed), :jet)
  run_for(edit airways, pause)

  traffic = Traffic.of(airways)
  for touched, _ in traffic.services {
    theirs = airways.journal.journeys.into_list()
      .filter(each => each.airline == touched.airline and each.flies(touched.route))
    fed = traffic.services.keys().filter(other => {
      other.airline == touched.airline
        and other != touched
        and theirs.any(each => each.flies(other.route))
    })

    lines = lines_for(airways, traffic, Emphasis { focus: focus.Focus.service(touched) })
    gold = lines.filter(line => line.color == colors.gold * 0.6).map(line => line.arc)
    expect gold.size == fed.size and fed.all(other => gold.has(arc_of(airways.atlas, other)))
  }
}

test "a route that's waiting for a swap stays on the map, undashed, though it has sold no seat" {
  var airways = small_hub()
  airways.swap_planes(:player, route(0, 1), :jet)
  traffic = Traffic.of(airways)
  expect traffic.services.get(Service { airline: :player, route: route(0, 1) })?.planes.total() == 0
  lines = lines_for(airways, traffic, Emphasis {})
  expect lines.size == 6 and lines.all(line => line.dash == 0)
}
