// The library's entry point, which judges a loaded truck on a route.
pub module

import ./bridges { Verdict }
import ./routes { Route, Trip, judge_trip, may_carry }
import ./search
import ./trucks { Burden, Steering, Truck }
import ./unloading { Unloading, can_drive, check_unloading, is_enough, removing_nothing_keeps_all }

pub const default_search_steps = 1_000_000

pub data Clearance {
  trip: Trip,            // with all of the cargo
  steering: Steering,    // also with all of the cargo
  advice: List<Advice>,  // one for each better verdict, the nearest first
}

pub data Advice {
  goal: Verdict,
  unloading: Unloading?,
  // If the search ran out of steps, there may be an unloading, or a smaller one, that it missed.
  is_search_complete: Bool,
}

// The kind of crossing that a convoy is reloaded for. A better one will do too.
pub table Goal | verdict: Verdict {
  alone        | :cross_alone
  normally     | :cross_normally
}

// The cargo is so far outside the axles that it would lift one off the road.
pub data WouldTip {}

pub fn assess(truck: Truck, route: Route, search_steps: Size = default_search_steps) -> Clearance
    fails WouldTip {
  claim fails == (truck.axles() is none)
  claim if succeeds { result.trip.is_of(truck, route) }

  // The verdict is the best that the engineer's limits allow on every bridge.
  claim if succeeds {
    every goal: Verdict {
      result.trip.verdict.meets(goal) == may_carry(truck, truck.burden(), route, goal)
    }
  }

  // A truck's axle loads add up exactly to its total weight.
  claim if succeeds { result.trip.axles.sum(axle => axle.kg) == truck.total_kg() }

  // It says whether the truck can steer as it was entered, and by what figures.
  claim if succeeds {
    result.steering.can_steer() == truck.steers_on(result.trip.axles)
      and result.steering.front_kg == result.trip.axles[..truck.front_axles].sum(axle => axle.kg)
      and result.steering.total_kg == truck.total_kg()
      and result.steering.least_front_percent == truck.least_front_percent
  }

  // A route with an unrated bridge is never declared passable, with or without unloading.
  claim if succeeds and route.any(bridge => bridge.rating is none) {
    result.trip.verdict == :do_not_cross and result.advice.all(advice => advice.unloading is none)
  }

  // Every unloading that's offered has been checked against every bridge.
  claim if succeeds {
    every advice in result.advice { advice.is_sound(truck, route) }
  }

  // No advice leaves a truck with less than its least share of weight on the front group.
  claim if succeeds {
    every advice in result.advice {
      if advice.unloading is some(offer) { truck.steers_on(offer.trip.axles) }
    }
  }

  // There is advice for each better verdict, the nearest first, and for no other.
  claim if succeeds {
    result.advice.map(advice => advice.goal) == match result.trip.verdict {
      :cross_normally => []
      :cross_alone => [:cross_normally]
      :do_not_cross => [:cross_alone, :cross_normally]
    }
  }

  // The kilograms to remove are the difference between the two trucks' weights.
  claim if succeeds {
    every advice in result.advice {
      if advice.unloading is some(offer) {
        if offer.removed_kg() returns kg { kg == truck.burden().kg - offer.lighter.burden().kg }
      }
    }
  }

  // Unless the search ran out of steps, no unloading that reaches the goal and can steer is missed,
  // and the one offered is the least.
  claim if succeeds {
    every advice in result.advice { advice.is_least(truck, route) }
  }

  // Even if it did, an unloading is offered whenever the empty truck would reach the goal and
  // steer.
  claim if succeeds {
    every advice in result.advice { advice.has_fallback(truck, route) }
  }

  // And no advice asks for more than another that would reach the same goal.
  claim if succeeds {
    every advice in result.advice {
      every other in result.advice { advice.is_no_worse_than(other.unloading) }
    }
  }

  trip = judge_trip(truck, route) else fail WouldTip {}
  goals: List<Verdict> = match trip.verdict {
    :cross_normally => []
    :cross_alone => [:cross_normally]
    :do_not_cross => [:cross_alone, :cross_normally]
  }

  advice = pool_unloadings(goals.map(goal => advise(truck, route, goal, search_steps)))
  Clearance { trip, steering: truck.steering(trip.axles), advice }
}

// The least that a truck has to give up to reach the goal and steer, which may be nothing. Where
// `assess` has advice for that goal, this is the same.
pub fn least_unloading(truck: Truck, route: Route, goal: Goal, search_steps: Size) -> Advice {
  claim result.is_right_for_sheet(truck, route, goal)

  nothing = List.filled(truck.cargo.size, 0)
  proof removing_nothing_keeps_all(truck, nothing)
  as_it_is = check_unloading(truck, nothing, route)
  if as_it_is is some(offer) and offer.trip.verdict.meets(goal.verdict) {
    return Advice { goal: goal.verdict, unloading: offer, is_search_complete: true }
  }

  advice = advise(truck, route, goal.verdict, search_steps)
  if advice.is_search_complete { return advice }

  // `assess` doesn't look for a way to cross alone if the truck already may.
  if goal == :normally and judge_trip(truck, route)?.verdict == :cross_alone { return advice }
  other: Verdict = if goal == :alone { :cross_normally } else { :cross_alone }
  pool_unloadings([advice, advise(truck, route, other, search_steps)])[0]
}

// What a loading sheet needs of its advice: the three terms below, and that nothing comes off a
// truck that needs no unloading. Steering is left to the claim on the truck's final load.
pub spec fn Advice.is_right_for_sheet(self, truck: Truck, route: Route, goal: Goal) -> Bool {
  @goal == goal.verdict
    and @is_sound(truck, route)
    and @is_least(truck, route)
    and @has_fallback(truck, route)
    and if can_drive(truck, truck.burden(), route, @goal) {
      @unloading is some(offer) and every count in offer.removed { count == 0 }
    }
}

// Any unloading comes off this truck, was judged on every bridge, and reaches the goal.
pub spec fn Advice.is_sound(self, truck: Truck, route: Route) -> Bool {
  if @unloading is some(offer) {
    offer.comes_from(truck) and offer.clears(route) and offer.trip.verdict.meets(@goal)
  }
}

// If the search finished, no smaller unloading would do, and none at all if none is offered.
pub spec fn Advice.is_least(self, truck: Truck, route: Route) -> Bool {
  every rival: List<Int> {
    if @is_search_complete and is_enough(truck, rival, route, @goal) {
      @unloading is some(offer) and offer.lighter.burden().kg >= truck.burden_without(rival).kg
    }
  }
}

// An unloading is offered if the empty truck would do.
pub spec fn Advice.has_fallback(self, truck: Truck, route: Route) -> Bool {
  if can_drive(truck, Burden { kg: 0, kg_mm: 0 }, route, @goal) { @unloading is not none }
}

pub spec fn Advice.is_no_worse_than(self, other: Unloading?) -> Bool {
  if other is some(rival) and rival.trip.verdict.meets(@goal) {
    @unloading is some(offer) and offer.lighter.burden().kg >= rival.lighter.burden().kg
  }
}

internal fn advise(truck: Truck, route: Route, goal: Verdict, search_steps: Size) -> Advice {
  claim result.goal == goal and result.is_sound(truck, route) and result.is_least(truck, route)
  claim result.has_fallback(truck, route)
  claim if route.any(bridge => bridge.rating is none) { result.unloading is none }
  claim if result.unloading is some(offer) { truck.steers_on(offer.trip.axles) }

  proposal = search.propose(truck, route, goal, search_steps)
  var advice = Advice { goal, unloading: none, is_search_complete: proposal.is_complete }
  if proposal.removed is some(removed) {
    offer = check_unloading(truck, removed, route) else panic("the search proposed a refused load")
    if not offer.trip.verdict.meets(goal) { panic("the search's proposal missed its goal") }
    advice.unloading = offer
  }

  advice
}

// A search that ran out of steps may have missed what the search for the other goal found. So where
// there is advice for both goals, each takes the other's unloading if that will do and is less.
internal fn pool_unloadings(take advice: List<Advice>) -> List<Advice> {
  [first, second] = advice else return advice
  [first.improved_by(second.unloading), second.improved_by(first.unloading)]
}

fn Advice.improved_by(self, other: Unloading?) -> Advice {
  rival = other else return self
  if not rival.trip.verdict.meets(@goal) { return self }
  if @unloading is some(offer) and offer.lighter.total_kg() >= rival.lighter.total_kg() {
    return self
  }

  Advice { ..self, unloading: rival }
}
