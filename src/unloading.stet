// The check that a suggestion has to pass. Only this module can make an Unloading.
import ./routes { Route, Trip, judge_trip }
import ./trucks { Cargo, Truck }

// Cargo to remove, after which a truck may cross every bridge on a route.
pub type Unloading {
  pub readonly removed: List<Int>,  // how many pieces, for each item of the truck's cargo
  pub readonly lighter: Truck,      // the truck without them
  pub readonly trip: Trip,          // the lighter truck's
}

// The lighter truck is `truck` without the removed pieces, all of which were on it.
pub spec fn Unloading.comes_from(self, truck: Truck) -> Bool {
  @lighter.has_chassis_of(truck)
    and @removed.size == truck.cargo.size
    and @lighter.cargo.size == truck.cargo.size
    and every at, item in truck.cargo { is_reduced(item, @removed[at], @lighter.cargo[at]) }
}

spec fn is_reduced(item: Cargo, removed: Int, left: Cargo) -> Bool {
  0 <= removed <= item.count and left == Cargo { ..item, count: item.count - removed }
}

// The lighter truck was judged on every bridge, and none refused it.
pub spec fn Unloading.clears(self, route: Route) -> Bool {
  @trip.is_of(@lighter, route) and @trip.verdict != :do_not_cross
}

// Works out the lighter truck's axle loads afresh, and rolls it over every bridge. That includes
// those that it could already cross, since removing overhanging cargo makes the far axles heavier.
pub fn check_unloading(truck: Truck, removed: [Int], route: Route) -> Unloading? {
  claim if result is some(offer) {
    offer.removed == removed and offer.comes_from(truck) and offer.clears(route)
  }

  lighter = Truck { ..truck, cargo: try cargo_left(truck.cargo, removed) }
  trip = try judge_trip(lighter, route)
  if trip.verdict == :do_not_cross { return none }
  Unloading { removed, lighter, trip }
}

pub fn Unloading.removed_kg(self) -> Int {
  // It's the difference between the two trucks' weights.
  claim every truck: Truck {
    if @comes_from(truck) { result == truck.burden().kg - @lighter.burden().kg }
  }

  var kg = 0
  for at, item in @lighter.cargo {
    invariant every truck: Truck {
      if @comes_from(truck) {
        kg
          == truck.cargo[..at].sum(each => each.count * each.each_kg)
            - @lighter.cargo[..at].sum(each => each.count * each.each_kg)
      }
    }

    kg += @removed[at] * item.each_kg
  }

  kg
}

fn cargo_left(cargo: [Cargo], removed: [Int]) -> List<Cargo>? {
  claim if result is some(left) {
    removed.size == cargo.size
      and left.size == cargo.size
      and every at, item in cargo { is_reduced(item, removed[at], left[at]) }
  }

  if removed.size != cargo.size { return none }
  var left = List<Cargo>()
  for at, item in cargo {
    if not 0 <= removed[at] <= item.count { return none }
    left.push(Cargo { ..item, count: item.count - removed[at] })
  }

  left
}
