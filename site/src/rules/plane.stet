// A plane and its flights. Only this file can change them, so the claims here hold whatever the
// player or the rival does.
import ./basics { CityId, Minute, Route }
import ./kinds { Kind }

// A plane stays on the ground for at least this many minutes between flights.
pub const turnaround = 30

// A flight that only takes a plane to its new route has no seats for sale.
pub data Flight {
  from: CityId,
  to: CityId,
  departs: Minute,
  arrives: Minute,
  seats: Int,
  sold: Int = 0,
} where departs < arrives and 0 <= sold <= seats

pub fn Flight.has_room(self) -> Bool {
  claim result == (@sold != @seats)

  @sold < @seats
}

pub fn Flight.is_in_the_air(self, now: Minute) -> Bool { @departs <= now < @arrives }

// No two of an airline's planes ever have the same `id`. `city` and `landed` say where and when the
// plane last came down, and `flights` are those that it has yet to finish. It has no `route` while
// it's spare, or once it has been `swapped_from` one and is only waiting to leave the fleet.
pub type Plane {
  pub readonly id: Int,
  pub readonly kind: Kind,
  pub readonly city: CityId,
  pub readonly landed: Minute,
  pub readonly flights: List<Flight> = [],
  pub readonly route: Route? = none,
  pub readonly swapped_from: Route? = none,
}
  // A plane that has been swapped is never put to work again.
  claim @route is none or @swapped_from is none
  // A flight has all of the plane's own seats for sale, or none.
  claim every flight in @flights { flight.seats == @kind.seats or flight.seats == 0 }
  // Each flight leaves from where the plane last came down.
  claim every k, flight in @flights {
    flight.from == if k == 0 { @city } else { @flights[k - 1].to }
  }
  // It leaves only once every earlier flight is over, and the plane has been turned around.
  claim every flight in @flights { @landed + turnaround <= flight.departs }
  claim every later in 0..@flights.size {
    every earlier in 0..later {
      @flights[earlier].arrives + turnaround <= @flights[later].departs
    }
  }

// A new plane, which is ready to leave `city` at once.
pub fn Plane.new(id: Int, kind: Kind, city: CityId, now: Minute) -> Plane {
  Plane { id, kind, city, landed: now - turnaround }
}

pub fn Plane.is_spare(self) -> Bool { @route is none and @swapped_from is none }

pub fn Plane.put_on(edit self, route: Route) {
  proved require @swapped_from is none

  @route = route
}

// Where and when the plane could begin another flight.
pub fn Plane.next_free(self) -> (CityId, Minute) {
  last = @flights.last() else return (@city, @landed + turnaround)
  (last.to, last.arrives + turnaround)
}

// Adds a flight after all the others, which leaves at `earliest` or as soon after that as it can.
pub fn Plane.schedule(edit self, to: CityId, earliest: Minute, minutes: Int, is_for_sale: Bool) {
  require minutes > 0
  claim @flights.size == old @flights.size + 1 and @flights[..@flights.size - 1] == old @flights
  claim @city == old @city and @landed == old @landed

  (from, free) = @next_free()
  departs = max(earliest, free)
  seats = if is_for_sale { @kind.seats } else { 0 }
  @flights.push(Flight { from, to, departs, arrives: departs + minutes, seats })
}

pub fn Plane.sell_seat(edit self, index: Int) {
  proved require 0 <= index < @flights.size and @flights[index].has_room()
  claim @flights.size == old @flights.size
  claim every k, flight in old @flights {
    @flights[k] == if k == index { Flight { ..flight, sold: flight.sold + 1 } } else { flight }
  }

  claim @city == old @city and @landed == old @landed and @route == old @route

  @flights[index].sold += 1
}

// Ends the plane's first flight if it has arrived, and returns it.
pub fn Plane.land(edit self, now: Minute) -> Flight? {
  claim match result {
    some(flight) =>
      flight.arrives <= now and old @flights == [flight] + @flights and @city == flight.to
    none => identical(self, old self)
  }

  flight = copy try @flights.first()
  if flight.arrives > now { return none }
  _ = @flights.remove(0)
  (@city, @landed) = (flight.to, flight.arrives)
  flight
}

// Takes the plane off its route, and cancels as many of its last flights as nobody needs.
pub fn Plane.stand_down(edit self, now: Minute) {
  // Nobody loses a seat that they hold, and no plane vanishes from the sky.
  claim every k, flight in old @flights {
    if flight.sold > 0 or flight.departs <= now { k < @flights.size }
  }

  claim @flights.size <= old @flights.size and @flights == (old @flights)[..@flights.size]
  claim @city == old @city and @route is none

  last_needed = @flights.find_last_where(flight => flight.sold > 0 or flight.departs <= now)
  @flights.truncate((last_needed else -1) + 1)
  @route = none
}

// Takes the plane off its route in the same way, but for good.
pub fn Plane.swap_out(edit self, now: Minute) {
  route = copy @route
  @stand_down(now)
  @swapped_from = route
}

// Whoever looks up at any minute sees a plane on one flight at most, and never overloaded.
pub proof fn is_never_in_two_places(plane: Plane, now: Minute) {
  claim every i, one in plane.flights {
    every j, other in plane.flights {
      if one.is_in_the_air(now) and other.is_in_the_air(now) { i == j }
    }
  }

  claim every flight in plane.flights {
    flight.sold <= if plane.kind == :jet { 24 } else { 10 }
  }
}
