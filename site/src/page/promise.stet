// What the forecast says of one more plane, of the kind that the player has chosen.
import ../rules/basics { Route }
import ../rules/kinds { Kind }
import ../world/forecast
import ./session
import ./words

pub view Promise(route: Route) {
  <Estimate key={(route, session.chosen_kind)} route={route} kind={session.chosen_kind}/>
}

// The game changes at every frame, so the forecast is made just once, as this appears.
view Estimate(route: Route, kind: Kind) {
  var travelers = forecast.gain(session.game.airways, :player, route, kind)

  {words.promise(@travelers, kind)}
}
