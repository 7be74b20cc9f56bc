// Why a swap that takes several steps still touches just one route.
part of swaps

proof fn touch_twice(before: [Plane], between: [Plane], after: [Plane], route: Route) {
  require touches_only(before, between, route) and touches_only(between, after, route)
  claim touches_only(before, after, route)
}
