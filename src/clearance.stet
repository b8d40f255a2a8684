// The library's entry point, which judges a loaded truck on a route.
import ./bridges { Crossing, Verdict }
import ./routes { Route, route_verdict }
import ./search
import ./trucks { Axles, Truck }
import ./unloading { Unloading, check_unloading }

pub const default_search_steps = 200_000

pub data Clearance {
  axles: Axles,
  crossings: List<Crossing>,  // one for each bridge, in the route's order
  verdict: Verdict,           // for the whole route
  advice: List<Advice>,       // one for each better verdict, the nearest first
}

pub data Advice {
  goal: Verdict,
  unloading: Unloading?,
  // If the search ran out of steps, there may be an unloading, or a smaller one, that it missed.
  is_search_complete: Bool,
}

// The cargo is so far outside the axles that it would lift one off the road.
pub data WouldTip {}

pub fn assess(truck: Truck, route: Route, search_steps: Size = default_search_steps) -> Clearance {
  claim fails == (truck.axles() is none)

  // A truck's axle loads add up exactly to its total weight.
  claim if succeeds {
    result.axles == truck.axles() and result.axles.sum(axle => axle.kg) == truck.total_kg()
  }

  // Every bridge is judged on those loads, and so is the route.
  claim if succeeds {
    result.verdict == route_verdict(route, result.axles, truck.width_m)
      and result.crossings.size == route.size
      and every at, bridge in route {
        result.crossings[at] == bridge.judge(result.axles, truck.width_m)
      }
  }

  // A route with an unrated bridge is never declared passable, with or without unloading.
  claim if succeeds and route.any(bridge => bridge.rating is none) {
    result.verdict == :do_not_cross and result.advice.all(advice => advice.unloading is none)
  }

  // Every unloading that's offered has been checked against every bridge.
  claim if succeeds {
    every advice in result.advice { advice.is_sound(truck, route) }
  }

  axles = truck.axles() else fail WouldTip {}
  crossings = route.map(bridge => bridge.judge(axles, truck.width_m))
  verdict = route_verdict(route, axles, truck.width_m)
  var advice = List<Advice>()
  if verdict == :do_not_cross {
    advice.push(advise(truck, route, :cross_alone, search_steps))
  }

  if verdict != :cross_normally {
    advice.push(advise(truck, route, :cross_normally, search_steps))
  }

  Clearance { axles, crossings, verdict, advice }
}

pub spec fn Advice.is_sound(self, truck: Truck, route: Route) -> Bool {
  if @unloading is some(offer) {
    offer.comes_from(truck) and offer.clears(route) and offer.verdict.meets(@goal)
  }
}

fn advise(truck: Truck, route: Route, goal: Verdict, search_steps: Size) -> Advice {
  claim result.is_sound(truck, route)

  proposal = search.propose(truck, route, goal, search_steps)
  var advice = Advice { goal, unloading: none, is_search_complete: proposal.is_complete }
  if proposal.removed is some(removed) {
    offer = check_unloading(truck, removed, route) else panic("the search proposed a refused load")
    if not offer.verdict.meets(goal) { panic("the search's proposal missed its goal") }
    advice.unloading = offer
  }

  advice
}
