// The bridges that a convoy has to cross, taken together.
pub module

import ./bridges { Bridge, Crossing, Verdict }
import ./trucks { Axle, Axles, Burden, Truck }
import ./units { Length, Percent }

// A route whose bridges were left out by mistake would clear every truck.
pub type Route = List<Bridge> where it.size > 0, "must have at least one bridge"

// One loaded truck on one route.
pub data Trip {
  axles: Axles,
  crossings: List<Crossing>,  // one for each bridge, in the route's order
  verdict: Verdict,           // for the whole route
}

// The trip has this truck's axle loads, and every bridge was judged on those.
pub spec fn Trip.is_of(self, truck: Truck, route: Route) -> Bool {
  @axles == truck.axles()
    and @verdict == route_verdict(route, @axles, truck.width_m)
    and @crossings.size == route.size
    and every at, bridge in route { @crossings[at] == bridge.judge(@axles, truck.width_m) }
}

pub spec fn route_allows(route: [Bridge], axles: [Axle], width_m: Length, goal: Verdict) -> Bool {
  every bridge in route { bridge.allows(axles, width_m, goal) }
}

// With this burden the truck stands on all its axles, and every bridge's limits allow the goal.
pub spec fn may_carry(truck: Truck, burden: Burden, route: [Bridge], goal: Verdict) -> Bool {
  opaque
  any axles: Axles {
    truck.rests_on(axles, burden) and route_allows(route, axles, truck.width_m, goal)
  }
}

// Only one set of axles bears a burden, so those decide.
pub proof fn axles_decide(
  truck: Truck,
  burden: Burden,
  axles: Axles,
  route: [Bridge],
  goal: Verdict,
) {
  require truck.rests_on(axles, burden)
  claim may_carry(truck, burden, route, goal) == route_allows(route, axles, truck.width_m, goal)
}

// This is none if the truck would tip.
pub fn judge_trip(truck: Truck, route: Route) -> Trip? {
  claim if result is some(trip) { trip.is_of(truck, route) } else { truck.axles() is none }
  claim every goal: Verdict {
    (result is some(trip) and trip.verdict.meets(goal))
      == may_carry(truck, truck.burden(), route, goal)
  } by {
    if result is some(trip) { axles_decide(truck, truck.burden(), trip.axles, route, goal) }
  }

  axles = try truck.axles()
  crossings = route.map(bridge => bridge.judge(axles, truck.width_m))
  verdict = route_verdict(route, axles, truck.width_m)
  Trip { axles, crossings, verdict }
}

// Steering never changes a verdict, an axle load or a bending figure.
pub proof fn steering_changes_no_trip(truck: Truck, least_front_percent: Percent, route: Route) {
  claim judge_trip(Truck { ..truck, least_front_percent }, route) == judge_trip(truck, route)
}

// A truck's verdict for a route is its worst on any of the bridges.
pub fn route_verdict(route: Route, axles: Axles, width_m: Length) -> Verdict {
  claim if route.any(bridge => bridge.rating is none) { result == :do_not_cross }
  claim (result == :do_not_cross)
    == any bridge in route { bridge.judge(axles, width_m).verdict == :do_not_cross }
  claim (result == :cross_normally)
    == every bridge in route { bridge.judge(axles, width_m).verdict == :cross_normally }
  claim every goal: Verdict {
    result.meets(goal) == route_allows(route, axles, width_m, goal)
  }

  var verdict = Verdict.cross_normally
  for bridge in route {
    match bridge.judge(axles, width_m).verdict {
      :cross_normally => {}
      :cross_alone => verdict = :cross_alone
      :do_not_cross => return :do_not_cross
    }
  }

  verdict
}
