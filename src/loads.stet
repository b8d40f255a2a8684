// The check that a reloaded truck has to pass. Only this module can make a Load.
pub module

import ./bridges { Verdict }
import ./routes { Route, Trip, judge_trip, route_allows }
import ./trucks { Cargo, Pieces, Truck }
import ./units { Length, max_kg }

// Some pieces of one item, which are put on one of a truck's spare places.
pub data Placement {
  place: Size,  // its index in that truck's `spare`
  from: Size,   // the index in the convoy of the truck that they came off
  item: Size,   // their index in that truck's cargo
  count: Pieces,
}

// The final load of a truck that goes.
pub type Load {
  pub readonly put_on: List<Placement>,
  pub readonly room_kg: List<Int>,  // what each spare place can still take
  pub readonly loaded: Truck,       // with its final cargo and width, and no spare places
  pub readonly trip: Trip,          // the loaded truck's
}

// The loaded truck is `lighter` with just these placements added, and as wide as they make it.
pub spec fn Load.comes_from(self, lighter: Truck, convoy: [Truck]) -> Bool {
  @loaded.has_chassis_of(Truck { ..lighter, width_m: @loaded.width_m, spare: [] })
    and has_added(@loaded.cargo, lighter, @put_on, convoy)
    and is_widest(@loaded.width_m, lighter, @put_on, convoy)
    and is_room_left(@room_kg, lighter, @put_on, convoy)
}

// How many pieces of one truck's item were put on this one.
pub spec fn count_from(put_on: [Placement], from: Int, item: Int) -> Int {
  put_on.sum(put => if put.from == from and put.item == item { Int(put.count) } else { 0 })
}

// The loaded truck was judged on every bridge, reaches the goal and can steer.
pub spec fn Load.clears(self, route: Route, goal: Verdict) -> Bool {
  @trip.is_of(@loaded, route)
    and route_allows(route, @trip.axles, @loaded.width_m, goal)
    and @loaded.steers_on(@trip.axles)
}

spec fn has_added(cargo: [Cargo], lighter: Truck, put_on: [Placement], convoy: [Truck]) -> Bool {
  kept = lighter.cargo.size
  cargo.size == kept + put_on.size and cargo[..kept] == lighter.cargo and every at, put in put_on {
    put.place < lighter.spare.size
      and put.item_in(convoy) is some(item)
      and cargo[kept + at]
        == Cargo { ..item, count: put.count, at_m: lighter.spare[put.place].at_m }
  }
}

spec fn is_widest(width_m: Length, lighter: Truck, put_on: [Placement], convoy: [Truck]) -> Bool {
  width_m >= lighter.width_m
    and every put in put_on {
      put.from < convoy.size and width_m >= convoy[put.from].width_m
    }
    and (width_m == lighter.width_m or any put in put_on { width_m == convoy[put.from].width_m })
}

// No place is overfilled.
spec fn is_room_left(room_kg: [Int], lighter: Truck, put_on: [Placement], convoy: [Truck]) -> Bool {
  room_kg.size == lighter.spare.size and every at, place in lighter.spare {
    0 <= room_kg[at] and room_kg[at] == place.kg - put_on.sum(put => put.kg_at(at, convoy))
  }
}

spec fn Placement.item_in(self, convoy: [Truck]) -> Cargo? {
  if @from < convoy.size and @item < convoy[@from].cargo.size {
    convoy[@from].cargo[@item]
  } else {
    none
  }
}

spec fn Placement.kg_at(self, place: Int, convoy: [Truck]) -> Int {
  if @place == place and @item_in(convoy) is some(item) { @count * item.each_kg } else { 0 }
}

// Puts the pieces on a truck that has been unloaded, works out its axle loads afresh, and rolls it
// over every bridge.
pub fn check_load(
  lighter: Truck,
  put_on: [Placement],
  convoy: [Truck],
  route: Route,
  goal: Verdict,
) -> Load? {
  claim if result is some(load) {
    load.put_on == put_on and load.comes_from(lighter, convoy) and load.clears(route, goal)
  }

  var cargo = copy lighter.cargo, width_m = lighter.width_m
  var room_kg = lighter.spare.map(place => Int(place.kg))
  for at, placement in put_on {
    invariant has_added(cargo, lighter, put_on[..at], convoy)
    invariant is_widest(width_m, lighter, put_on[..at], convoy)
    invariant is_room_left(room_kg, lighter, put_on[..at], convoy)

    place = try lighter.spare.get(placement.place)
    owner = try convoy.get(placement.from)
    item = try owner.cargo.get(placement.item)
    room_kg[placement.place] -= placement.count * item.each_kg
    if room_kg[placement.place] < 0 { return none }
    cargo.push(Cargo { ..item, count: placement.count, at_m: place.at_m })

    // A plan can't say which cargo is wide, so any piece may be what made its truck so.
    width_m = max(width_m, owner.width_m)
  }

  cargo_kg = cargo.sum(item => item.count * item.each_kg)
  if lighter.empty_axle_kg.sum() + cargo_kg > max_kg { return none }
  loaded = Truck { ..lighter, width_m, cargo, spare: [] }
  trip = try judge_trip(loaded, route)
  if not trip.verdict.meets(goal) or not loaded.steering(trip.axles).can_steer() { return none }
  Load { put_on, room_kg, loaded, trip }
}
