// The check that a suggestion has to pass. Only this module can make an Unloading.
pub module

import ./bridges { Verdict }
import ./routes { Route, Trip, judge_trip, may_carry }
import ./trucks { Axles, Burden, Cargo, Truck, axles_decide_steering, burden_left }

// Cargo to remove, after which a truck can steer and may cross every bridge on a route.
pub type Unloading {
  pub readonly removed: List<Int>,  // how many pieces, for each item of the truck's cargo
  pub readonly lighter: Truck,      // the truck without them
  pub readonly trip: Trip,          // the lighter truck's
}

// The lighter truck is `truck` without the removed pieces, all of which were on it.
pub spec fn Unloading.comes_from(self, truck: Truck) -> Bool {
  @lighter.has_chassis_of(truck)
    and @removed.size == truck.cargo.size
    and @lighter.cargo.size == truck.cargo.size
    and every at, item in truck.cargo { is_reduced(item, @removed[at], @lighter.cargo[at]) }
}

spec fn is_reduced(item: Cargo, removed: Int, left: Cargo) -> Bool {
  0 <= removed <= item.count and left == Cargo { ..item, count: item.count - removed }
}

// The lighter truck was judged on every bridge, and none refused it.
pub spec fn Unloading.clears(self, route: Route) -> Bool {
  @trip.is_of(@lighter, route) and @trip.verdict != :do_not_cross
}

// With this burden the truck can steer, and the limits allow the goal on every bridge.
pub spec fn can_drive(truck: Truck, burden: Burden, route: Route, goal: Verdict) -> Bool {
  truck.steers_under(burden) and may_carry(truck, burden, route, goal)
}

// These pieces are on the truck, and without them it can steer and reaches the goal.
pub spec fn is_enough(truck: Truck, removed: [Int], route: Route, goal: Verdict) -> Bool {
  truck.can_lose(removed) and can_drive(truck, truck.burden_without(removed), route, goal)
}

// Works out the lighter truck's axle loads afresh, and rolls it over every bridge. That includes
// those that it could already cross, since removing overhanging cargo makes the far axles heavier.
pub fn check_unloading(truck: Truck, removed: [Int], route: Route) -> Unloading? {
  claim if result is some(offer) {
    offer.removed == removed and offer.comes_from(truck) and offer.clears(route)
  }

  claim if result is some(offer) { offer.lighter.burden() == truck.burden_without(removed) }
  claim if result is some(offer) { truck.steers_on(offer.trip.axles) }

  // It passes every removal that is enough, and no other.
  claim every goal: Verdict {
    if goal != :do_not_cross {
      (result is some(offer) and offer.trip.verdict.meets(goal))
        == is_enough(truck, removed, route, goal)
    }
  }

  lighter = Truck { ..truck, cargo: try cargo_left(truck.cargo, removed) }
  proof lighter_truck_is_alike(truck, removed, lighter, route)
  trip = try judge_trip(lighter, route)
  proof axles_decide_steering(truck, lighter.burden(), trip.axles)
  if trip.verdict == :do_not_cross or not truck.steering(trip.axles).can_steer() { return none }
  Unloading { removed, lighter, trip }
}

pub fn Unloading.removed_kg(self) -> Int {
  // It's the difference between the two trucks' weights.
  claim every truck: Truck {
    if @comes_from(truck) { result == truck.burden().kg - @lighter.burden().kg }
  }

  var kg = 0
  for at, item in @lighter.cargo {
    invariant every truck: Truck {
      if @comes_from(truck) {
        kg
          == truck.cargo[..at].sum(each => each.count * each.each_kg)
            - @lighter.cargo[..at].sum(each => each.count * each.each_kg)
      }
    }

    kg += @removed[at] * item.each_kg
  }

  kg
}

fn cargo_left(cargo: [Cargo], removed: [Int]) -> List<Cargo>? {
  claim if result is some(left) {
    removed.size == cargo.size
      and left.size == cargo.size
      and every at, item in cargo { is_reduced(item, removed[at], left[at]) }
  } else {
    removed.size != cargo.size or any at, item in cargo { not 0 <= removed[at] <= item.count }
  }

  if removed.size != cargo.size { return none }
  var left = List<Cargo>()
  for at, item in cargo {
    if not 0 <= removed[at] <= item.count { return none }
    left.push(Cargo { ..item, count: item.count - removed[at] })
  }

  left
}

proof fn lighter_truck_is_alike(truck: Truck, removed: [Int], lighter: Truck, route: Route) {
  require lighter.has_chassis_of(truck)
  require removed.size == truck.cargo.size and lighter.cargo.size == truck.cargo.size
  require every at, item in truck.cargo { is_reduced(item, removed[at], lighter.cargo[at]) }
  claim lighter.burden() == truck.burden_without(removed)
  claim every goal: Verdict {
    may_carry(lighter, lighter.burden(), route, goal)
      == may_carry(truck, lighter.burden(), route, goal)
  }

  sums_match(truck.cargo, removed, lighter.cargo, truck.cargo.size)
  prove every axles: Axles {
    lighter.rests_on(axles, lighter.burden()) == truck.rests_on(axles, lighter.burden())
  }
}

internal proof fn removing_nothing_keeps_all(truck: Truck, removed: [Int]) {
  require removed.size == truck.cargo.size and every count in removed { count == 0 }
  claim truck.can_lose(removed) and truck.burden_without(removed) == truck.burden()

  sums_match(truck.cargo, removed, truck.cargo, truck.cargo.size)
}

proof fn sums_match(cargo: [Cargo], removed: [Int], left: [Cargo], end: Int) {
  require 0 <= end <= cargo.size and removed.size == cargo.size and left.size == cargo.size
  require every at, item in cargo { is_reduced(item, removed[at], left[at]) }

  spec burden = burden_left(cargo, removed, range_list(0, end))
  claim burden.kg == left[..end].sum(item => item.count * item.each_kg)
  claim burden.kg_mm == left[..end].sum(item => item.count * item.each_kg * item.at_m.units)

  decreases end

  if end > 0 { sums_match(cargo, removed, left, end - 1) }
}
