// The lines under the ribbons, and those that the spotlight adds.
import shading { Vec2 }
import ../rules/basics { CityId, Route }
import ../world/airways { Airways }
import ../world/atlas { Atlas }
import ../world/focus
import ../world/traffic { Service, Traffic }
import ./arc { Arc }
import ./colors
import ./lines { Line }
import ./stage { Emphasis, Shine }

pub const wants_shown = 6

const only_spotlit = Shine { usual: 0, spotlit: 1 }

pub fn arc_of(atlas: Atlas, service: Service) -> Arc {
  Arc.between(atlas, service.airline, service.route.low, service.route.high)
}

pub fn lines_for(airways: Airways, traffic: Traffic, emphasis: Emphasis) -> List<Line> {
  // A route that has lost its last plane is dashed until its sold flights have been flown.
  flown = traffic.services.map((service, usage) => Line {
    arc: arc_of(airways.atlas, service),
    color: colors.livery(service.airline),
    shine: Shine { usual: if service.airline == :player { 0.3 } else { 0.6 }, spotlit: 0.03 },
    dash: if usage.is_closing() { 6.0 } else { 0.0 },
  })

  flown + match emphasis.focus {
    some(:service(service)) => feed_lines(airways, traffic, service)
    some(:city(city)) => want_lines(airways, city)
    none => []
  }
}

// The more travelers a route hands to another, the wider that one's gold line is.
fn feed_lines(airways: Airways, traffic: Traffic, service: Service) -> List<Line> {
  touched = Line {
    arc: arc_of(airways.atlas, service),
    color: colors.livery(service.airline) * 1.5,
    shine: only_spotlit,
    width: 2.5,
  }

  fed = focus.feeds(airways.journal, traffic.services.keys(), service).map(feed => Line {
    arc: arc_of(airways.atlas, feed.service),
    color: colors.gold * 0.6,
    shine: only_spotlit,
    width: 0.5 + F32(feed.travelers).sqrt() * 0.3,
  })

  fed + [touched]
}

// Straight, dashed lines lead to where the city's people would like the player to take them.
fn want_lines(airways: Airways, city: CityId) -> List<Line> {
  cities = airways.atlas.cities
  wants = focus.wants(airways.journal, city)
  wants[..min(wants.size, wants_shown)].map(want => Line {
    arc: Arc { from: cities[city].at, to: cities[want.to].at, bulge: Vec2.zero() },
    color: colors.of_hue(cities[want.to].hue) * 0.8,
    shine: only_spotlit,
    width: 0.6 + F32(want.tally.travelers - want.tally.with_player).sqrt() * 0.25,
    dash: 9,
  })
}

// A route that the player is dragging out. It has no `route` until it reaches a second city.
pub data Sketch { from: Vec2, to: Vec2, route: Route? }

pub fn Sketch.line(self) -> Line {
  arc = Arc.bowed(@from, @to, :player)
  Line { arc, color: colors.gold * 2, width: 2.5, dash: if @route is none { 10.0 } else { 0.0 } }
}
