// Who would fly with an airline, given what the other one offers. The planners' estimate and the
// page's forecast both start from this.
import ../rules/basics { Airline, city_count }
import ./airways { Airways }
import ./demand { Demand }
import ./flows { room_on_fullest_leg, room_on_links }
import ./paths { links_of }

// There's an entry for each pair of cities. Someone who leaves an empty seat with the other airline
// counts as one traveler, plus `rivalry`.
pub type MarketView { pairs: List<Pair>, rivalry: F64 }

// `wishes` is for a day, both ways. `threat` is the other airline's offer.
data Pair { wishes: F64, patience: F64, threat: Threat? = none }

// `willing` is the share of travelers for whom it's quick enough, and `room` is the share of those
// that find a seat on it.
data Threat { minutes: F64, willing: F64, room: F64 }

pub fn MarketView.new(
  demand: Demand,
  airways: Airways,
  airline: Airline,
  rivalry: F64 = 0.0,
) -> MarketView {
  var market = MarketView {
    pairs: List.filled_by(city_count * city_count, pair => {
      (from, to) = (pair / city_count, pair % city_count)
      Pair {
        wishes: demand.daily_between(from, to) + demand.daily_between(to, from),
        patience: F64(airways.atlas.patience(from, to)),
      }
    }),
    rivalry,
  }

  // No pair has a threat yet, so these are what the other airline would carry if it were alone.
  links = links_of(airways.atlas, airways.routes(airline.other()))
  theirs = flows.across(links, (pair, minutes) => market.takers(pair, minutes))
  rooms = room_on_links(links, theirs)
  for flow in theirs {
    edit pair = market.pairs[flow.pair]
    (minutes, room) = (flow.path.minutes, room_on_fullest_leg(flow.path, rooms))
    pair.threat = Threat { minutes, willing: chance_of_beating(minutes, pair.patience), room }
  }

  market
}

// The pair's travelers a day who would take a trip of this length. It loses those for whom it's too
// slow, and those who find a quicker seat with the other airline.
pub fn MarketView.takers(self, pair: Int, minutes: F64) -> F64 {
  Pair { wishes, patience, threat } = @pairs[pair]
  willing = chance_of_beating(minutes, patience)
  other = threat else return wishes * willing
  beaten = chance_of_beating(other.minutes, min(minutes, patience))

  // These would have found a seat with the other airline, and nobody else will fill it.
  taken = (other.willing - beaten) * other.room * other.room
  wishes * (willing * (1.0 - other.room * beaten + @rivalry * taken))
}

// Waits vary, so a trip that's slower on average is still sometimes the quicker.
fn chance_of_beating(minutes: F64, other: F64) -> F64 {
  1.0 / (1.0 + ((minutes - other) / 50.0).exp())
}
