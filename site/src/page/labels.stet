// The words and numbers that float over the canvas.
import ../draw/routes
import ../draw/towns
import ./forecasts { Gain }
import ./orders
import ./pointer
import ./route_figures
import ./session
import ./viewport
import ./words

pub view Labels() {
  <div class="labels" class.crowded={viewport.camera.scale < 4}>
    <CityNames/>
    <FeedCounts/>
    <SketchNote/>
  </div>
}

view CityNames() {
  live festival = session.game.airways.festival()

  for id, city in session.atlas.cities key id {
    at = viewport.camera.to_screen(city.at)
    <span
      class="city"
      class.large={id < 10 or id == @festival}
      class.festive={id == @festival}
      style.left="{at.x}px"
      style.top="{at.y + towns.radius(city, viewport.camera)}px"
    >
      if id == @festival { "{city.name} festival" } else { {city.name} }
    </span>
  }
}

view FeedCounts() {
  for k, feed in route_figures.feeds key k {
    at = viewport.camera.to_screen(routes.arc_of(session.atlas, feed.service).point(0.5))
    <span class="feed" style.left="{at.x}px" style.top="{at.y}px">"{feed.travelers}"</span>
  }
}

view SketchNote() {
  sketch = pointer.sketch else return
  route = sketch.route else return
  at = viewport.camera.to_screen(sketch.to)
  minutes = session.atlas.flight_minutes(route.low, route.high)

  // The note slides sideways as it nears an edge, so that it's never cut off.
  <div
    class="sketch"
    class.below={at.y < 90}
    style.left="{at.x}px"
    style.top="{at.y}px"
    style.translate="{-100 * at.x / viewport.camera.size.x}%"
  >
    <b>"{session.atlas.route_name(route)} · {words.duration(minutes)}"</b>
    <span>
      if orders.refusal(orders.chosen_kind) is some(refusal) {
        {refusal.reason}
      } else {
        <Gain route={route}/>
      }
    </span>
  </div>
}
