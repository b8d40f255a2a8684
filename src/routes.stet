// The bridges that a convoy has to cross, taken together.
import ./bridges { Bridge, Crossing, Verdict }
import ./trucks { Axles, Truck }
import ./units { Length }

// A route whose bridges were left out by mistake would clear every truck.
pub type Route = List<Bridge> where it.size > 0, "must have at least one bridge"

// One loaded truck on one route.
pub data Trip {
  axles: Axles,
  crossings: List<Crossing>,  // one for each bridge, in the route's order
  verdict: Verdict,           // for the whole route
}

// The trip has this truck's axle loads, and every bridge was judged on those.
pub spec fn Trip.is_of(self, truck: Truck, route: Route) -> Bool {
  @axles == truck.axles()
    and @verdict == route_verdict(route, @axles, truck.width_m)
    and @crossings.size == route.size
    and every at, bridge in route { @crossings[at] == bridge.judge(@axles, truck.width_m) }
}

// This is none if the truck would tip.
pub fn judge_trip(truck: Truck, route: Route) -> Trip? {
  claim if result is some(trip) { trip.is_of(truck, route) } else { truck.axles() is none }

  axles = try truck.axles()
  crossings = route.map(bridge => bridge.judge(axles, truck.width_m))
  verdict = route_verdict(route, axles, truck.width_m)
  Trip { axles, crossings, verdict }
}

// A truck's verdict for a route is its worst on any of the bridges.
pub fn route_verdict(route: Route, axles: Axles, width_m: Length) -> Verdict {
  claim if route.any(bridge => bridge.rating is none) { result == :do_not_cross }
  claim (result == :do_not_cross)
    == any bridge in route { bridge.judge(axles, width_m).verdict == :do_not_cross }
  claim (result == :cross_normally)
    == every bridge in route { bridge.judge(axles, width_m).verdict == :cross_normally }

  var verdict = Verdict.cross_normally
  for bridge in route {
    match bridge.judge(axles, width_m).verdict {
      :cross_normally => {}
      :cross_alone => verdict = :cross_alone
      :do_not_cross => return :do_not_cross
    }
  }

  verdict
}
