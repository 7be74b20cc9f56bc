// Every forecast that the page shows: on a route's card, on a drag and in a city's list.
import ../rules/basics { Route, city_count }
import ../rules/kinds { Kind }
import ../world/forecast { Forecast, Prospect }
import ./attention
import ./figures
import ./orders
import ./session
import ./words

// A route's gain is worked out this often, from a forecast that's as old as the page's other
// figures. Together that has to be under two seconds.
const interval = 1200ms

// All that's on show shares this, since making it is over half the work. It comes with the edition
// of the figures that it's for.
var shared: (Int, Forecast)? = none

fn ask<T: Owned>(question: fn(Forecast) -> T) -> T {
  if @shared is some((edition, latest)) and edition == figures.edition { return question(latest) }

  fresh = Forecast.new(session.game.airways, :player)
  answer = question(fresh)
  @shared = (figures.edition, fresh)
  answer
}

// What each order would do to the route that's in view, if it's the player's.
pub var prospects: List<Prospect> = []

task follow_route {
  restart on attention.service, figures.edition

  @prospects = if attention.service is some(service) and service.airline == :player {
    ask(latest => latest.prospects(service.route))
  } else {
    []
  }
}

// What one more plane would bring to a route, if it's of the kind that the player has chosen.
pub view Gain(route: Route) {
  <GainByKind key={(route, orders.chosen_kind)} route={route} kind={orders.chosen_kind}/>
}

view GainByKind(route: Route, kind: Kind) {
  var travelers: Int? = none

  // The routes from one city each have a moment of their own in the interval, since to work out a
  // whole list at once would stall the page.
  task keep_fresh {
    var due = Clock.monotonic() + interval * ((route.low + route.high) % city_count) / city_count
    var edition: Int? = none
    loop {
      if replace(edit edition, figures.edition) != figures.edition {
        @travelers = ask(latest => latest.gain(route, kind))
      }

      now = Clock.monotonic()
      while due <= now { due += interval }
      await sleep(due - now)
    }
  }

  if @travelers is some(gain) { {words.gain(gain, kind)} }
}
