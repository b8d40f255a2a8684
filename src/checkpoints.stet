// Judges a truck at one bridge of a route, for whoever waves trucks onto it.
pub module

import ./bridges { Bridge, Rating, Verdict }
import ./clearance { Advice, Clearance, WouldTip, advise, assess, default_search_steps }
import ./routes { Route }
import ./trucks { Axles, Truck }
import ./units { Length }
import ./unloading { Unloading, check_unloading }

// A route, as it's seen from one of its bridges.
pub data Checkpoint {
  spans: Route,          // that bridge's entries, in the route's order
  others: List<Bridge>,  // the rest of the route
}

pub data LocalClearance {
  clearance: Clearance,  // its verdicts, goals and trips are those of the spans
  // The goals that have no unloading only because of the other bridges.
  blocked: List<Verdict>,
}

// The worst verdict that another bridge may give once cargo has come off.
data Demand { bridge: read Bridge, verdict: Verdict }

pub fn Checkpoint.name(self) -> Str { @spans[0].name }

// The advice is for crossing this bridge, but it's checked on every bridge of the route, since
// removing overhanging cargo makes the far axles heavier.
pub fn assess_at(
  truck: Truck,
  checkpoint: Checkpoint,
  search_steps: Size = default_search_steps,
) -> LocalClearance fails WouldTip {
  spans = checkpoint.spans
  here = assess(truck, spans, search_steps)
  if here.advice.all(advice => advice.unloading is none) {
    return LocalClearance { clearance: here, blocked: [] }
  }

  demands = checkpoint.others.map(bridge => demand_of(bridge, here.trip.axles, truck.width_m))
  var checked = here.advice.map(advice => suit_others(truck, spans, demands, advice, search_steps))
  if checked is [alone, normally] {
    checked = [alone.improved_by(normally.unloading), normally.improved_by(alone.unloading)]
  }

  var blocked = List<Verdict>()
  for at, advice in checked {
    if advice.unloading is none and here.advice[at].unloading is not none {
      blocked.push(advice.goal)
    }
  }

  LocalClearance { clearance: Clearance { ..here, advice: checked }, blocked }
}

// The other bridges' verdicts aren't shown, so none of them may be a refusal, or get worse.
fn demand_of(bridge: Bridge, axles: Axles, width_m: Length) -> Demand {
  is_normal = bridge.judge(axles, width_m).verdict == :cross_normally
  Demand { bridge, verdict: if is_normal { :cross_normally } else { :cross_alone } }
}

// Keeps the advice for the spans if it meets the demands, and otherwise searches again with them.
fn suit_others(
  truck: Truck,
  spans: Route,
  demands: [Demand],
  advice: Advice,
  search_steps: Size,
) -> Advice {
  first = advice.unloading else return advice
  if meets_all(first, demands) { return advice }

  route: Route = spans + demands.map(demand => demand.as_bridge())
  again = advise(truck, route, advice.goal, search_steps)
  found = again.unloading else return again
  offer = check_unloading(truck, found.removed, spans) else panic("the spans refused the load")
  if not meets_all(offer, demands) { panic("another bridge refused the load") }
  Advice { ..again, unloading: offer }
}

fn meets_all(offer: Unloading, demands: [Demand]) -> Bool {
  demands.all(demand => {
    demand.bridge.judge(offer.trip.axles, offer.lighter.width_m).verdict.meets(demand.verdict)
  })
}

// The search has one goal for all its bridges. So it's given this stand-in, which a load crosses
// normally if it meets the demand, and otherwise not at all.
fn Demand.as_bridge(self) -> Bridge {
  rating = @bridge.rating else return @bridge
  limits = if @verdict == :cross_normally { rating.normal } else { rating.alone else rating.normal }
  Bridge { ..@bridge, rating: limits.map(normal => Rating { normal }) }
}
