// What it is for a route to gain or lose a plane. The dispatcher and the airways are proved against
// these definitions.
import ../../rules/basics { Minute, Route }
import ../../rules/continuity { are_replanned }
import ../../rules/kinds { Kind }
import ../../rules/plane { Plane }
import ../atlas { Atlas }
import ./shuttle { free_at, owed, rejoin }
import ./trading { has_spent, is_traded_from, spare }

pub spec fn planes_on(fleet: [Plane], route: Route, kind: Kind) -> Int {
  fleet.count(plane => plane.route == route and plane.kind == kind)
}

// The route has this many more planes of this kind, and as many of the other as it had.
spec fn differs_by(before: [Plane], after: [Plane], route: Route, kind: Kind, planes: Int) -> Bool {
  planes_on(after, route, kind) == planes_on(before, route, kind) + planes
    and planes_on(after, route, kind.other()) == planes_on(before, route, kind.other())
}

// The plane came from the spares. Only if there was none of its kind did any plane leave the fleet,
// and `kept` has those that stayed.
pub spec fn is_assigned(
  before: [Plane],
  after: [Plane],
  atlas: Atlas,
  route: Route,
  kind: Kind,
  allowance: Int,
  now: Minute,
) -> Bool {
  has_spent(before, after, allowance, kind)
    and if spare(before, allowance, kind) > 0 {
      is_put_to_work(before, after, atlas, route, kind, now)
    } else {
      any kept: [Plane] {
        is_traded_from(before, kept, kind.other())
          and is_put_to_work(kept, after, atlas, route, kind, now)
      }
    }
}

pub spec fn is_put_to_work(
  before: [Plane],
  after: [Plane],
  atlas: Atlas,
  route: Route,
  kind: Kind,
  now: Minute,
) -> Bool {
  has_gained(before, after, route, kind)
    and are_replanned(before, after, now)
    and rejoin(before, after, atlas, route, now)
}

// The route has one more plane, which is of this kind, and was spare or is delivered to one of its
// ends. No plane that's elsewhere has changed in any way.
spec fn has_gained(before: [Plane], after: [Plane], route: Route, kind: Kind) -> Bool {
  differs_by(before, after, route, kind, 1)
    and before.size <= after.size
    and every k, plane in after {
      if plane.route == route {
        if k < before.size {
          before[k].route == route or before[k].route is none and plane.kind == kind
        } else {
          route.touches(plane.city) and plane.kind == kind
        }
      } else {
        k < before.size and plane == before[k]
      }
    }
}

// The route has one plane fewer, which is of this kind and is now spare. No plane that was
// elsewhere has changed in any way.
pub spec fn has_lost(
  before: [Plane],
  after: [Plane],
  route: Route,
  kind: Kind,
  now: Minute,
) -> Bool {
  differs_by(before, after, route, kind, -1)
    and after.size == before.size
    and every k, plane in before {
      if plane.route == route {
        after[k].route == route or plane.kind == kind and is_let_go(plane, after[k], before, now)
      } else {
        after[k] == plane
      }
    }
}

// The plane is spare, and has only the flights that it must finish. No other plane of its kind on
// its route would have been free any sooner.
spec fn is_let_go(before: Plane, after: Plane, fleet: [Plane], now: Minute) -> Bool {
  after.is_spare()
    and after.flights == before.flights[..owed(before, now)]
    and every other in fleet {
      if other.route == before.route and other.kind == before.kind {
        free_at(before, now) <= free_at(other, now)
      }
    }
}
