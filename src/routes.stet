// The bridges that a convoy has to cross, taken together.
import ./bridges { Bridge, Verdict }
import ./trucks { Axles }
import ./units { Length }

// A route whose bridges were left out by mistake would clear every truck.
pub type Route = List<Bridge> where it.size > 0, "must have at least one bridge"

// A truck's verdict for a route is its worst on any of the bridges.
pub fn route_verdict(route: Route, axles: Axles, width_m: Length) -> Verdict {
  claim if route.any(bridge => bridge.rating is none) { result == :do_not_cross }
  claim (result == :do_not_cross)
    == any bridge in route { bridge.judge(axles, width_m).verdict == :do_not_cross }
  claim (result == :cross_normally)
    == every bridge in route { bridge.judge(axles, width_m).verdict == :cross_normally }

  var verdict = Verdict.cross_normally
  for bridge in route {
    match bridge.judge(axles, width_m).verdict {
      :cross_normally => {}
      :cross_alone => verdict = :cross_alone
      :do_not_cross => return :do_not_cross
    }
  }

  verdict
}
