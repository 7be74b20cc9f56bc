// Where travelers meet the two airlines. Each traveler takes a trip or stays home, and is counted.
import ./basics { Airline }
import ./continuity { are_booked_up }
import ./plane { Plane }
import ./search
import ./trips { Leg, Trip, Wish, arrival, flight_of, is_offered }

pub data Booking { airline: Airline, trip: Trip }

pub type Tally {
  pub readonly travelers: Int = 0,
  pub readonly with_player: Int = 0,
  pub readonly with_rival: Int = 0,
  pub readonly stayed_home: Int = 0,
}
  claim @travelers == @with_player + @with_rival + @stayed_home

pub fn Tally.new() -> Tally { Tally {} }

// `choice` is the airline that the traveler flew with, or none if they stayed home.
pub fn Tally.count(edit self, choice: Airline?) {
  @travelers += 1
  match choice {
    some(:player) => @with_player += 1
    some(:rival) => @with_rival += 1
    none => @stayed_home += 1
  }
}

pub fn Tally.carried_by(self, airline: Airline) -> Int {
  claim match airline {
    :player => result == @with_player
    :rival => result == @with_rival
  }

  if airline == :player { @with_player } else { @with_rival }
}

pub type Market {
  pub readonly player_fleet: List<Plane> = [],
  pub readonly rival_fleet: List<Plane> = [],
  pub readonly tally: Tally = Tally {},
}

pub fn Market.new() -> Market { Market {} }

pub fn Market.fleet(self, airline: Airline) -> read List<Plane> {
  claim match airline {
    :player => result == @player_fleet
    :rival => result == @rival_fleet
  }

  if airline == :player { @player_fleet } else { @rival_fleet }
}

// package.stet lets only the airways call this, since their claims cover each change to a fleet.
pub fn Market.fleet_to_change(self, airline: Airline) -> edit List<Plane> {
  if airline == :player { @player_fleet } else { @rival_fleet }
}

// Books the quickest trip that either airline has room on, or returns none if the traveler stays
// home.
pub fn Market.serve(edit self, wish: Wish, favorite: Airline) -> Booking? {
  // The trip was on offer, with room on every leg.
  claim if result is some(booking) {
    is_offered((old self).fleet(booking.airline), wish, booking.trip.legs)
      and booking.trip.arrives == arrival((old self).fleet(booking.airline), booking.trip.legs)
  }

  // Nobody stays home, or arrives later, while either airline offers something better.
  claim every airline: Airline {
    every legs: [Leg] {
      if is_offered((old self).fleet(airline), wish, legs) {
        result is some(booking) and booking.trip.arrives <= arrival((old self).fleet(airline), legs)
      }
    }
  }

  // A tie goes to the favorite, and then to that airline's trip with the fewest changes.
  claim every airline: Airline {
    every legs: [Leg] {
      if result is some(booking)
          and is_offered((old self).fleet(airline), wish, legs)
          and booking.trip.arrives == arrival((old self).fleet(airline), legs) {
        (airline != favorite or booking.airline == favorite)
          and (airline != booking.airline or booking.trip.legs.size <= legs.size)
      }
    }
  }

  // The traveler holds one seat on each leg, and no other seat is sold.
  claim every airline: Airline {
    if result is some(booking) and booking.airline == airline {
      has_sold((old self).fleet(airline), @fleet(airline), booking.trip.legs)
    } else {
      @fleet(airline) == (old self).fleet(airline)
    }
  }

  // No seat is sold on a flight that has left, or that lands too late for them.
  claim if result is some(booking) {
    every leg in booking.trip.legs {
      flight = flight_of((old self).fleet(booking.airline), leg)
      wish.ready <= flight.departs and flight.arrives <= wish.deadline
    }
  }

  // They're counted once, under what they did.
  claim @tally.travelers == old @tally.travelers + 1
  claim @tally.with_player == old @tally.with_player + one_if(result?.airline == :player)
  claim @tally.with_rival == old @tally.with_rival + one_if(result?.airline == :rival)
  claim @tally.stayed_home == old @tally.stayed_home + one_if(result is none)

  choice = @choose(wish, favorite)
  if choice is some(booking) {
    board(edit @fleet_to_change(booking.airline), wish, booking.trip.legs)
  }

  @tally.count(choice?.airline)
  choice
}

fn Market.choose(self, wish: Wish, favorite: Airline) -> Booking? {
  first = search.quickest(@fleet(favorite), wish)
  second = search.quickest(@fleet(favorite.other()), wish)
  if second is some(trip)
      and (first is none or first is some(other) and trip.arrives < other.arrives) {
    return Booking { airline: favorite.other(), trip }
  }

  Booking { airline: favorite, trip: try first }
}

fn board(edit planes: List<Plane>, wish: Wish, legs: [Leg]) {
  proved require is_offered(planes, wish, legs)
  claim has_sold(old planes, planes, legs)

  // Each leg leaves after the one before it, so no flight is asked for two seats.
  prove every later in 0..legs.size {
    every earlier in 0..later { legs[earlier] != legs[later] }
  }

  for k, leg in legs {
    invariant has_sold(old planes, planes, legs[..k])

    planes[leg.plane].sell_seat(leg.flight)
  }
}

// The planes are the same as before, but for one more seat that's sold on each of these legs.
pub spec fn has_sold(before: [Plane], after: [Plane], legs: [Leg]) -> Bool {
  are_booked_up(before, after) and every p in 0..before.size {
    every f in 0..before[p].flights.size {
      after[p].flights[f].sold
        == before[p].flights[f].sold + one_if(legs.has(Leg { plane: p, flight: f }))
    }
  }
}

spec fn one_if(condition: Bool) -> Int {
  if condition { 1 } else { 0 }
}
