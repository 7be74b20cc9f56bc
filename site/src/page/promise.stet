// What the forecast says of one more plane, of the kind that the player has chosen.
import ../rules/basics { Route, city_count }
import ../rules/kinds { Kind }
import ../world/forecast { Forecast }
import ./figures
import ./orders
import ./session
import ./words

// A forecast is made this often, from a baseline that's as old as the page's other figures.
// Together that has to be under two seconds.
const interval = 1200ms

// All the forecasts on show share this, which is over half the work of making one. It comes with
// the edition of the figures that it's for.
var shared: (Int, Forecast)? = none

fn latest_gain(route: Route, kind: Kind) -> Int {
  if @shared is some((edition, baseline)) and edition == figures.edition {
    return baseline.gain(route, kind)
  }

  baseline = Forecast.new(session.game.airways, :player)
  @shared = (figures.edition, baseline)
  baseline.gain(route, kind)
}

pub view Promise(route: Route) {
  <Estimate key={(route, orders.chosen_kind)} route={route} kind={orders.chosen_kind}/>
}

view Estimate(route: Route, kind: Kind) {
  var travelers: Int? = none

  // The routes from one city each have a moment of their own in the interval, since to work out a
  // whole list at once would stall the page.
  task keep_fresh {
    var due = Clock.monotonic() + interval * ((route.low + route.high) % city_count) / city_count
    var edition: Int? = none
    loop {
      if replace(edit edition, figures.edition) != figures.edition {
        @travelers = latest_gain(route, kind)
      }

      now = Clock.monotonic()
      while due <= now { due += interval }
      await sleep(due - now)
    }
  }

  if @travelers is some(gain) { {words.promise(gain, kind)} }
}
