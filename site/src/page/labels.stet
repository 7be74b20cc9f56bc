// The words and numbers that float over the canvas.
import ../draw/routes
import ../draw/towns
import ./attention
import ./session
import ./viewport

pub view Labels() {
  <div class="labels" class.crowded={viewport.camera.scale < 4}>
    <CityNames/>
    <FeedCounts/>
  </div>
}

view CityNames() {
  for id, city in session.atlas.cities key id {
    at = viewport.camera.to_screen(city.at)
    <span
      class="city"
      class.large={id < 10}
      style.left="{at.x}px"
      style.top="{at.y + towns.radius(city, viewport.camera)}px"
    >
      {city.name}
    </span>
  }
}

view FeedCounts() {
  for k, feed in attention.feeds key k {
    at = viewport.camera.to_screen(routes.arc_of(session.atlas, feed.service).point(0.5))
    <span class="feed" style.left="{at.x}px" style.top="{at.y}px">"{feed.travelers}"</span>
  }
}
