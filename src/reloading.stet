// The library's entry point for a whole convoy, which moves cargo to the trucks that have room.
pub module

import ./bridges { Verdict }
import ./carriers { Carrier, Piece }
import ./clearance { Advice, Goal, default_search_steps, least_unloading }
import ./loads { Load, Placement, check_load }
import ./routes { Route }
import ./sharing { share }
import ./trucks { Steering, Truck }

pub const max_pieces = 1_000_000

pub data Sheet { sections: List<Section> }  // one for each truck, in the convoy's order

pub data Section {
  steering: Steering,      // as the truck was entered
  advice: Advice,          // what to take off, which has no unloading if the truck stays behind
  load: Load?,             // none if the truck stays behind
  left_behind: List<Int>,  // how many pieces, for each item of the truck's own cargo
}

pub type Refusal =
  | too_many_pieces
  | would_tip(Size)  // the first such truck's index

pub fn reload(
  convoy: [Truck],
  route: Route,
  goal: Goal,
  search_steps: Size = default_search_steps,
) -> Sheet fails Refusal {
  if convoy.sum(truck => truck.cargo.sum(item => Int(item.count))) > max_pieces {
    fail Refusal.too_many_pieces
  }

  var sections = List<Section>()
  for at, truck in convoy {
    sections.push(unload(truck, route, goal, search_steps) else fail Refusal.would_tip(at))
  }

  starts = sections.map(section => section.load)
  given_up = sections.map(section => section.left_behind)
  for to, put_on in share(convoy, starts, given_up, route, goal.verdict) {
    if put_on.is_empty() { continue }
    offer = sections[to].advice.unloading else panic("a truck that stays behind was loaded")
    sections[to].load = checked_load(offer.lighter, put_on, convoy, route, goal.verdict)
    take_from_left_behind(edit sections, put_on)
  }

  for to, section in sections {
    load = section.load else continue
    carrier = Carrier(load, convoy[to].spare, route, goal.verdict)
    if has_room_for_any(carrier, convoy, sections) { panic("a piece that fits was left behind") }
  }

  Sheet { sections }
}

// Whether every truck and every piece goes.
pub fn Sheet.leaves_nothing(self) -> Bool {
  @sections.all(
    section => section.load is not none and section.left_behind.all(count => count == 0)
  )
}

// The truck's section before any piece is placed, so all that it gives up is left behind. This is
// none if the truck would tip as it was entered.
fn unload(truck: Truck, route: Route, goal: Goal, search_steps: Size) -> Section? {
  steering = truck.steering(try truck.axles())
  advice = least_unloading(truck, route, goal, search_steps)
  offer = advice.unloading else {
    left_behind = truck.cargo.map(item => Int(item.count))
    return Section { steering, advice, load: none, left_behind }
  }

  load = checked_load(offer.lighter, [], [], route, goal.verdict)
  Section { steering, advice, load, left_behind: offer.removed }
}

fn checked_load(
  lighter: Truck,
  put_on: [Placement],
  convoy: [Truck],
  route: Route,
  goal: Verdict,
) -> Load {
  check_load(lighter, put_on, convoy, route, goal) else panic("a proposed load was refused")
}

fn take_from_left_behind(edit sections: [Section], put_on: [Placement]) {
  for placement in put_on {
    edit left = sections[placement.from].left_behind[placement.item]
    if placement.count > left { panic("more pieces were placed than came off") }
    left -= placement.count
  }
}

// Whether any piece that is left behind would fit on the carrier.
fn has_room_for_any(take carrier: Carrier, convoy: [Truck], sections: [Section]) -> Bool {
  for from, owner in convoy {
    for at, item in owner.cargo {
      if sections[from].left_behind[at] == 0 { continue }
      piece = Piece { kg: item.each_kg, width_m: owner.width_m }
      if carrier.place_for(piece) is not none { return true }
    }
  }

  false
}
