// The library's entry point for a whole convoy, which moves cargo to the trucks that have room.
pub module

import ./bridges { Verdict }
import ./carriers { Carrier, Piece, would_fit }
import ./clearance { Advice, Goal, default_search_steps, least_unloading }
import ./loads { Load, Placement, check_load, count_from }
import ./routes { Route }
import ./sharing { share }
import ./trucks { Steering, Truck }

pub const max_pieces = 1_000_000

pub data Sheet {
  sections: List<Section>,       // one for each truck, in the convoy's order
  left_behind: List<List<Int>>,  // how many pieces, for each truck and each item of its cargo
}

pub data Section {
  steering: Steering,  // as the truck was entered
  advice: Advice,      // what to take off, which has no unloading if the truck stays behind
  load: Load?,         // none if the truck stays behind
}

pub type Refusal =
  | too_many_pieces
  | would_tip(Size)  // the first such truck's index

pub fn reload(
  convoy: [Truck],
  route: Route,
  goal: Goal,
  search_steps: Size = default_search_steps,
) -> Sheet fails Refusal {
  // A convoy is refused just when it has too many pieces, or a truck that would tip.
  claim fails == cannot_reload(convoy)

  // No piece is lost or made up: each is on one truck that goes, or is listed as left behind.
  claim if succeeds { result.accounts_for(convoy) }

  // Each truck gives up the least that it can. If it goes, it has been checked again with its final
  // load and width on every bridge, reaches the goal, can steer, and overfills no place.
  claim if succeeds { result.is_sound(convoy, route, goal) }

  // No piece is left behind that would still fit somewhere.
  claim if succeeds { result.is_full(convoy, route, goal) }

  // Whatever the rules, no truck is sent over a bridge that has no rating, and no load is judged on
  // axles that bear less than all of it.
  claim if succeeds {
    every section in result.sections {
      if section.load is some(load) {
        route.all(bridge => bridge.rating is not none)
          and load.trip.axles.sum(axle => axle.kg) == load.loaded.total_kg()
      }
    }
  }

  if convoy.sum(truck => truck.cargo.sum(item => Int(item.count))) > max_pieces {
    fail Refusal.too_many_pieces
  }

  var starts = List<Section>(), left_behind = List<List<Int>>()
  for at, truck in convoy {
    invariant starts.size == at and left_behind.size == at
    invariant every done, start in starts {
      start.is_unloaded(convoy[done], route, goal)
        and left_behind[done] == start.given_up(convoy[done])
    }

    start = unload(truck, route, goal, search_steps) else fail Refusal.would_tip(at)
    left_behind.push(start.given_up(truck))
    starts.push(start)
  }

  spec given_up = left_behind
  proposal = share(convoy, starts.map(start => start.load), left_behind, route, goal.verdict)
  var sections = List<Section>()
  for at, start in starts {
    invariant sections.size == at
    invariant every done, section in sections {
      section.is_sound(convoy[done], convoy, route, goal) and section.advice == starts[done].advice
    }

    invariant is_less_by(left_behind, given_up, sections)

    load: Load? = if start.advice.unloading is some(offer) {
      take_from(edit left_behind, proposal[at])
      checked_load(offer.lighter, proposal[at], convoy, route, goal.verdict)
    } else {
      none
    }

    sections.push(Section { ..start, load })
  }

  for at, section in sections {
    load = section.load else continue
    if has_room_for_any(load, convoy[at], left_behind, convoy, route, goal.verdict) {
      panic("a piece that fits was left behind")
    }
  }

  Sheet { sections, left_behind }
}

// Whether every truck and every piece goes.
pub fn Sheet.leaves_nothing(self) -> Bool {
  @sections.all(section => section.load is not none)
    and @left_behind.all(counts => counts.all(count => count == 0))
}

// The truck's section before any piece is placed, or none if it would tip as it was entered.
fn unload(truck: Truck, route: Route, goal: Goal, search_steps: Size) -> Section? {
  claim if result is some(start) { start.is_unloaded(truck, route, goal) }
  claim (result is none) == truck.tips_under(truck.burden())

  steering = truck.steering(try truck.axles())
  advice = least_unloading(truck, route, goal, search_steps)
  load = advice.unloading.map(offer => checked_load(offer.lighter, [], [], route, goal.verdict))
  Section { steering, advice, load }
}

// How many pieces come off, for each item of the truck's cargo.
fn Section.given_up(self, truck: Truck) -> List<Int> {
  @advice.unloading?.removed else truck.cargo.map(item => Int(item.count))
}

fn checked_load(
  lighter: Truck,
  put_on: [Placement],
  convoy: [Truck],
  route: Route,
  goal: Verdict,
) -> Load {
  claim result.put_on == put_on
    and result.comes_from(lighter, convoy)
    and result.clears(route, goal)

  check_load(lighter, put_on, convoy, route, goal) else panic("a proposed load was refused")
}

fn take_from(edit left: [List<Int>], put_on: [Placement]) {
  claim left.size == (old left).size and every from, counts in old left {
    left[from].size == counts.size and every item, count in counts {
      left[from][item] == count - count_from(put_on, from, item)
        and (count < 0 or left[from][item] >= 0)
    }
  }

  for put in put_on {
    if put.count > left[put.from][put.item] { panic("more pieces were placed than came off") }
    left[put.from][put.item] -= put.count
  }
}

// Whether any piece that is left would fit on the truck, which has this load.
fn has_room_for_any(
  load: Load,
  truck: Truck,
  left: [List<Int>],
  convoy: [Truck],
  route: Route,
  goal: Verdict,
) -> Bool {
  claim result or takes_none(load, truck, left, convoy, route, goal)

  var carrier = Carrier(load, truck.spare, route, goal)
  for from, owner in convoy {
    for at, item in owner.cargo {
      if left[from][at] == 0 { continue }
      piece = Piece { kg: item.each_kg, width_m: owner.width_m }
      if carrier.place_for(piece) is not none { return true }
    }
  }

  false
}

// What the claims above mean.

pub spec fn cannot_reload(convoy: [Truck]) -> Bool {
  convoy.sum(truck => truck.cargo.sum(item => Int(item.count))) > 1_000_000
    or any truck in convoy { truck.tips_under(truck.burden()) }
}

// Of each item, the pieces that stay on, are put on some truck or are left behind make up its
// count.
pub spec fn Sheet.accounts_for(self, convoy: [Truck]) -> Bool {
  @sections.size == convoy.size
    and @left_behind.size == convoy.size
    and every from, truck in convoy {
      @left_behind[from].size == truck.cargo.size and every at, item in truck.cargo {
        left = @left_behind[from][at]
        left >= 0
          and @sections[from].kept(at) + count_placed(@sections, from, at) + left == item.count
      }
    }
}

spec fn Section.kept(self, item: Int) -> Int {
  if @load is some(load) and 0 <= item < load.loaded.cargo.size {
    load.loaded.cargo[item].count
  } else {
    0
  }
}

spec fn count_placed(sections: [Section], from: Int, item: Int) -> Int {
  sections.sum(section => if section.load is some(load) {
    count_from(load.put_on, from, item)
  } else {
    0
  })
}

spec fn is_less_by(left: [List<Int>], given_up: [List<Int>], sections: [Section]) -> Bool {
  left.size == given_up.size and every from, counts in given_up {
    left[from].size == counts.size and every item, count in counts {
      0 <= left[from][item] and left[from][item] == count - count_placed(sections, from, item)
    }
  }
}

pub spec fn Sheet.is_sound(self, convoy: [Truck], route: Route, goal: Goal) -> Bool {
  @sections.size == convoy.size
    and every at, section in @sections { section.is_sound(convoy[at], convoy, route, goal) }
}

// The truck goes just if an unloading was found, and then with that unloading and what is put on.
spec fn Section.is_sound(self, truck: Truck, convoy: [Truck], route: Route, goal: Goal) -> Bool {
  @advice.is_right_for_sheet(truck, route, goal)
    and if @advice.unloading is some(offer) {
      @load is some(load)
        and load.comes_from(offer.lighter, convoy)
        and load.clears(route, goal.verdict)
    } else {
      @load is none
    }
}

spec fn Section.is_unloaded(self, truck: Truck, route: Route, goal: Goal) -> Bool {
  @advice.is_right_for_sheet(truck, route, goal) and not truck.tips_under(truck.burden())
}

pub spec fn Sheet.is_full(self, convoy: [Truck], route: Route, goal: Goal) -> Bool {
  @sections.size == convoy.size and every at, section in @sections {
    if section.load is some(load) {
      takes_none(load, convoy[at], @left_behind, convoy, route, goal.verdict)
    }
  }
}

spec fn takes_none(
  load: Load,
  truck: Truck,
  left: [List<Int>],
  convoy: [Truck],
  route: Route,
  goal: Verdict,
) -> Bool {
  every from, owner in convoy {
    every at, item in owner.cargo {
      piece = Piece { kg: item.each_kg, width_m: owner.width_m }
      (from < left.size and at < left[from].size and left[from][at] == 0)
        or not would_fit(piece, load, truck.spare, route, goal)
    }
  }
}
