// Judges a truck at one bridge of a route, for whoever waves trucks onto it.
pub module

import ./bridges { Bridge, Rating, Verdict }
import ./clearance {
  Advice, Clearance, WouldTip, advise, assess, default_search_steps, pool_unloadings,
}
import ./names { Group, are_same, overlapping_groups }
import ./routes { Route, axles_decide, may_carry, route_allows, route_verdict }
import ./trucks { Axles, Truck }
import ./units { Length }
import ./unloading { check_unloading, is_enough }

part proofs/checkpoints

// A route, as it's seen from one of its bridges.
pub data Checkpoint {
  spans: Route,          // that bridge's entries, in the route's order
  others: List<Bridge>,  // the rest of the route
}

pub data LocalClearance {
  clearance: Clearance,  // its verdicts, goals and trips are those of the spans
  // The goals that have no unloading only because of the other bridges.
  blocked: List<Verdict>,
  // The other bridges that give the truck a worse verdict, in the route's order.
  elsewhere: List<Heading>,
}

// A bridge's name as its first span spells it, and a truck's worst verdict on its spans.
pub data Heading { name: Text, verdict: Verdict }

pub fn Checkpoint.name(self) -> Str { @spans[0].name }

// The advice is for crossing this bridge, but it's checked on every bridge of the route, since
// removing overhanging cargo makes the far axles heavier.
pub fn assess_at(
  truck: Truck,
  checkpoint: Checkpoint,
  search_steps: Size = default_search_steps,
) -> LocalClearance fails WouldTip {
  claim fails == truck.tips_under(truck.burden())

  // The other bridges change no verdict or figure at this one.
  claim if succeeds { result.clearance.trip.is_of(truck, checkpoint.spans) }
  claim if succeeds {
    every goal: Verdict {
      result.clearance.trip.verdict.meets(goal)
        == may_carry(truck, truck.burden(), checkpoint.spans, goal)
    }
  }

  // No span that's left out is worse than this bridge without being named, and none is named
  // falsely.
  claim if succeeds {
    trip = result.clearance.trip
    checkpoint.is_warned_by(result.elsewhere, trip.verdict, trip.axles, truck.width_m)
  }

  // There is advice for each verdict that's better than this bridge's, and for no other.
  claim if succeeds {
    result.clearance.advice.map(advice => advice.goal) == match result.clearance.trip.verdict {
      :cross_normally => []
      :cross_alone => [:cross_normally]
      :do_not_cross => [:cross_alone, :cross_normally]
    }
  }

  // A driver who follows any advice gets the promised crossing here and can steer. No bridge that
  // the report leaves out refuses the lighter truck, or stops letting it cross normally.
  claim if succeeds {
    every advice in result.clearance.advice {
      checkpoint.is_safe(advice, truck, result.clearance.trip.axles)
    }
  }

  // Unless the search ran out of steps, no such unloading is missed, and the one offered is the
  // least.
  claim if succeeds {
    every advice in result.clearance.advice {
      checkpoint.is_least(advice, truck, result.clearance.trip.axles)
    }
  }

  // This bridge isn't blamed for the others: a goal that isn't blocked, and has no unloading, would
  // have none if the route had no other bridge.
  claim if succeeds {
    every advice in result.clearance.advice {
      if advice.unloading is none and not result.blocked.has(advice.goal) {
        advice.is_least(truck, checkpoint.spans)
      }
    }
  }

  here = assess(truck, checkpoint.spans, search_steps)
  before = here.trip.axles
  rechecked = here.advice.map(advice => checkpoint.recheck(advice, truck, before, search_steps))
  prove every advice in rechecked {
    checkpoint.is_safe(advice, truck, before) and checkpoint.is_least(advice, truck, before)
  }

  checked = pool_unloadings(rechecked)
  var blocked = List<Verdict>()
  for at, advice in checked {
    if advice.unloading is none and here.advice[at].unloading is not none {
      blocked.push(advice.goal)
    }
  }

  elsewhere = checkpoint.worse_than(here.trip.verdict, before, truck.width_m)
  LocalClearance { clearance: Clearance { ..here, advice: checked }, blocked, elsewhere }
}

fn Checkpoint.worse_than(self, shown: Verdict, axles: Axles, width_m: Length) -> List<Heading> {
  claim @is_warned_by(result, shown, axles, width_m)

  // Comparing names takes far longer than judging spans, so it's only done if there's one to name.
  if not @others.any(span => span.refuses(axles, width_m, shown)) { return [] }

  overlapping_groups(@others.map(span => span.name))
    .map(group => @heading(group, axles, width_m))
    .filter(heading => not heading.verdict.meets(shown))
}

fn Checkpoint.heading(self, group: Group, axles: Axles, width_m: Length) -> Heading {
  claim result.name == group.name
  claim any at in group.positions { @others[at].judge(axles, width_m).verdict == result.verdict }
  claim every at in group.positions {
    @others[at].judge(axles, width_m).verdict.meets(result.verdict)
  }

  spans: Route = group.positions.map(at => @others[at])
  Heading { name: group.name, verdict: route_verdict(spans, axles, width_m) }
}

// Keeps the spans' advice if it suits the other bridges, and otherwise searches again with them.
fn Checkpoint.recheck(
  self,
  advice: Advice,
  truck: Truck,
  before: Axles,
  search_steps: Size,
) -> Advice {
  proved require advice.goal != :do_not_cross
  proved require advice.is_sound(truck, @spans) and advice.is_least(truck, @spans)
  proved require if advice.unloading is some(offer) { truck.steers_on(offer.trip.axles) }
  claim result.goal == advice.goal
  claim @is_safe(result, truck, before)
  claim @is_least(result, truck, before)
  claim if advice.unloading is none { result == advice }

  first = advice.unloading else return advice
  if @accepts(before, first.trip.axles, truck.width_m) { return advice }

  route = @search_route(before, truck.width_m)
  again = advise(truck, route, advice.goal, search_steps)
  prove every rival: List<Int> {
    if @is_enough(truck, rival, before, advice.goal) { is_enough(truck, rival, route, advice.goal) }
  } by {
    search_misses_nothing(self, route, truck, rival, before, advice.goal)
  }

  found = again.unloading else return again
  offer = check_unloading(truck, found.removed, @spans) else panic("the spans refused the load")
  if not offer.trip.verdict.meets(advice.goal)
      or not @accepts(before, offer.trip.axles, truck.width_m) {
    panic("the search's proposal missed its goal")
  }

  Advice { ..again, unloading: offer }
}

// The other bridges' verdicts aren't shown, so none of them may be a refusal, or get worse.
fn Checkpoint.accepts(self, before: Axles, after: Axles, width_m: Length) -> Bool {
  claim result == @suits_others(before, after, width_m)

  not @others.any(bridge => bridge.refuses(after, width_m, verdict_needed(bridge, before, width_m)))
}

fn verdict_needed(bridge: Bridge, before: Axles, width_m: Length) -> Verdict {
  if bridge.judge(before, width_m).verdict == :cross_normally {
    :cross_normally
  } else {
    :cross_alone
  }
}

fn Checkpoint.search_route(self, before: Axles, width_m: Length) -> Route {
  claim @is_searched_by(result, before, width_m)

  @spans + @others.map(bridge => stand_in(bridge, before, width_m))
}

// The search has one goal for all its bridges. So it's given this in place of another bridge, and
// a load that suits that one crosses this normally. Any other is refused.
fn stand_in(bridge: Bridge, before: Axles, width_m: Length) -> Bridge {
  claim every after: Axles {
    if is_suited(bridge, before, after, width_m) { result.allows(after, width_m, :cross_normally) }
  }

  limits = bridge.limits_for(verdict_needed(bridge, before, width_m))
  Bridge { ..bridge, rating: limits.map(normal => Rating { normal }) }
}
