// Cities, as the panel shows them and asks for them.
import widgets/combobox { Combobox }
import ../rules/basics { CityId, Route, city_count }
import ./forecasts { Gain }
import ./session
import ./words

// It's the same color as the city's disc on the map.
pub view Dot(city: CityId) {
  <i
    class="dot"
    style.background-color="oklch(0.76 0.17 {session.atlas.cities[city].hue * 360})"
  ></i>
}

pub view CityName(city: CityId) {
  <span class="city-name"><Dot city={city}/>{session.atlas.cities[city].name}</span>
}

// With this, the whole game can be played from the keyboard. Given a city to fly `from`, it offers
// the routes from there.
pub view CityPicker(label: Str, from: CityId? = none, on.pick: CityId) {
  var typed = ""
  live matches = cities_beginning(@typed).filter(city => city != from)

  <Combobox
    aria-label={label}
    placeholder={label}
    mode={:auto_highlight}
    no_options="There's no such city."
    text={@typed}
    options={@matches}
    on.input={@typed = value}
    on.pick={
      @typed = ""
      on.pick(value)
    }
  >
    view row(city) {
      <CityName city={city}/>
      if Route.between(from else city, city) is some(route) { <Outlook route={route}/> }
    }
  </Combobox>
}

// What a drag along the route would say.
view Outlook(route: Route) {
  minutes = session.atlas.flight_minutes(route.low, route.high)

  <small class="outlook">"{words.duration(minutes)} · " <Gain route={route}/></small>
}

fn cities_beginning(typed: Str) -> List<CityId> {
  names = session.atlas.cities.map(city => city.name.lower_ascii())
  ids: List<CityId> = List.filled_by(city_count, id => id)
  ids.filter(id => names[id].starts_with(typed.trim().lower_ascii())).sorted_by(id => names[id][..])
}
