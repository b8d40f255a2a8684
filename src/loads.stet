// The check that a reloaded truck has to pass. Only this module can make a Load.
pub module

import ./bridges { Verdict }
import ./routes { Route, Trip, judge_trip }
import ./trucks { Cargo, Pieces, Truck }
import ./units { max_kg }

// Some pieces of one item, which are put on one of a truck's spare places.
pub data Placement {
  place: Size,  // its index in that truck's `spare`
  from: Size,   // the index in the convoy of the truck that they came off
  item: Size,   // their index in that truck's cargo
  count: Pieces,
}

// The final load of a truck that goes.
pub type Load {
  pub readonly put_on: List<Placement>,
  pub readonly room_kg: List<Int>,  // what each spare place can still take
  pub readonly loaded: Truck,       // with its final cargo and width, and no spare places
  pub readonly trip: Trip,          // the loaded truck's
}

// Puts the pieces on a truck that has been unloaded, works out its axle loads afresh, and rolls it
// over every bridge.
pub fn check_load(
  lighter: Truck,
  put_on: [Placement],
  convoy: [Truck],
  route: Route,
  goal: Verdict,
) -> Load? {
  var cargo = copy lighter.cargo, width_m = lighter.width_m
  var room_kg = lighter.spare.map(place => Int(place.kg))
  for placement in put_on {
    place = try lighter.spare.get(placement.place)
    owner = try convoy.get(placement.from)
    item = try owner.cargo.get(placement.item)
    room_kg[placement.place] -= placement.count * item.each_kg
    if room_kg[placement.place] < 0 { return none }
    cargo.push(Cargo { ..item, count: placement.count, at_m: place.at_m })

    // A plan can't say which cargo is wide, so any piece may be what made its truck so.
    width_m = max(width_m, owner.width_m)
  }

  cargo_kg = cargo.sum(item => item.count * item.each_kg)
  if lighter.empty_axle_kg.sum() + cargo_kg > max_kg { return none }
  loaded = Truck { ..lighter, width_m, cargo, spare: [] }
  trip = try judge_trip(loaded, route)
  if not trip.verdict.meets(goal) or not loaded.steering(trip.axles).can_steer() { return none }
  Load { put_on, room_kg, loaded, trip }
}
