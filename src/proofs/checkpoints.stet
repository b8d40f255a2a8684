// The terms of the claims on advice at one bridge, and why its second search misses nothing.
part of checkpoints

// The limits let the lighter truck cross, and normally if they did before it was unloaded.
pub spec fn is_suited(bridge: Bridge, before: Axles, after: Axles, width_m: Length) -> Bool {
  bridge.allows(after, width_m, :cross_alone)
    and if bridge.allows(before, width_m, :cross_normally) {
      bridge.allows(after, width_m, :cross_normally)
    }
}

pub spec fn Checkpoint.suits_others(self, before: Axles, after: Axles, width_m: Length) -> Bool {
  every bridge in @others { is_suited(bridge, before, after, width_m) }
}

pub spec fn Checkpoint.is_safe(self, advice: Advice, truck: Truck, before: Axles) -> Bool {
  advice.is_sound(truck, @spans)
    and if advice.unloading is some(offer) {
      truck.steers_on(offer.trip.axles) and @suits_others(before, offer.trip.axles, truck.width_m)
    }
}

// Like `Advice.is_least`, among the unloadings that suit the other bridges.
pub spec fn Checkpoint.is_least(self, advice: Advice, truck: Truck, before: Axles) -> Bool {
  every rival: List<Int> {
    if advice.is_search_complete and @is_enough(truck, rival, before, advice.goal) {
      advice.unloading is some(offer)
        and offer.lighter.burden().kg >= truck.burden_without(rival).kg
    }
  }
}

// Without these pieces the truck can steer, reaches the goal here, and suits the other bridges.
pub spec fn Checkpoint.is_enough(
  self,
  truck: Truck,
  removed: [Int],
  before: Axles,
  goal: Verdict,
) -> Bool {
  is_enough(truck, removed, @spans, goal) and any after: Axles {
    truck.rests_on(after, truck.burden_without(removed))
      and @suits_others(before, after, truck.width_m)
  }
}

// Each other span that is worse than `shown` is named, with its verdict or a worse one. And each
// warning has a worse verdict than `shown`, which a span of that name really gives.
pub spec fn Checkpoint.is_warned_by(
  self,
  warnings: [Heading],
  shown: Verdict,
  axles: Axles,
  width_m: Length,
) -> Bool {
  every span in @others {
    verdict = span.judge(axles, width_m).verdict
    verdict.meets(shown) or any warning in warnings {
      are_same(warning.name, span.name) and verdict.meets(warning.verdict)
    }
  }
    and every warning in warnings {
      not warning.verdict.meets(shown) and any span in @others {
        are_same(warning.name, span.name) and span.judge(axles, width_m).verdict == warning.verdict
      }
    }
}

// The route that the second search is given refuses no load that would do.
spec fn Checkpoint.is_searched_by(self, route: Route, before: Axles, width_m: Length) -> Bool {
  every after: Axles {
    every goal: Verdict {
      if route_allows(@spans, after, width_m, goal) and @suits_others(before, after, width_m) {
        route_allows(route, after, width_m, goal)
      }
    }
  }
}

proof fn search_misses_nothing(
  checkpoint: Checkpoint,
  route: Route,
  truck: Truck,
  rival: [Int],
  before: Axles,
  goal: Verdict,
) {
  require checkpoint.is_searched_by(route, before, truck.width_m)
  require checkpoint.is_enough(truck, rival, before, goal)
  claim is_enough(truck, rival, route, goal)

  spec burden = truck.burden_without(rival)
  prove every after: Axles {
    if truck.rests_on(after, burden) and checkpoint.suits_others(before, after, truck.width_m) {
      may_carry(truck, burden, route, goal)
    }
  } by {
    axles_decide(truck, burden, after, checkpoint.spans, goal)
  }
}
