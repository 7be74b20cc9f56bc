// What the journal says about the route that's in view. The journal changes at every frame, so
// these aren't live values, and are worked out only as often as the other figures are.
import ../world/cabin { Cabin }
import ../world/focus { Feed }
import ./attention
import ./figures
import ./session

pub var feeds: List<Feed> = []
pub var cabin: Cabin? = none

task follow_route {
  restart on attention.service, figures.edition

  some(service) = copy attention.service else {
    (@feeds, @cabin) = ([], none)
    return
  }

  airways = session.game.airways
  @feeds = focus.feeds(airways.journal, figures.traffic.services.keys(), service)
  @cabin = Cabin.of(airways, service)
}
