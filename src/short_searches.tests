// How good the advice is when a load has far too many choices for the search to try them all.
// Most of these tests build a route around a part of a truck's cargo, so that an unloading is known
// to be enough. Nothing bounds a search that is cut short, so the seeds are fixed.
import random { Rng }
import ./bridges { Bridge, Limits, Rating }
import ./clearance { assess }
import ./routes { Route }
import ./samples { deck, kg_to_remove, limits, lorry, rated, stack }
import ./trucks { Cargo, Truck }
import ./units { Metres, Position }

const sack_kg: List<Int> = [20, 25, 40, 50]

fn draw_chassis(edit rng: Rng) -> Truck {
  match rng.below(3) {
    0 => Truck { ..lorry([]), axle_spacings_m: [4.5], empty_axle_kg: [4200, 2800] }
    1 => Truck { ..lorry([]), axle_spacings_m: [3.9, 1.4], empty_axle_kg: [4400, 2300, 2300] }
    else => Truck {
      ..lorry([]),
      axle_spacings_m: [1.9, 3.2, 1.4],
      front_axles: 2,
      empty_axle_kg: [3500, 3400, 2400, 2400],
    }
  }
}

// Four to ten stacks, along a bed that reaches 1.7 m past the last axle.
fn draw_truck(edit rng: Rng) -> Truck {
  var truck = draw_chassis(edit rng)
  stacks = rng.between(4, 10)
  stack_mm = (truck.axle_spacings_m.sum(spacing => spacing.units) + 500) / stacks
  for at in 0..stacks {
    each_kg = sack_kg[rng.below(sack_kg.size)]
    count = rng.between(9000, 18_000) / stacks / each_kg
    at_m = Metres.units(1200 + at * stack_mm + rng.below(stack_mm))
    truck.cargo.push(Cargo { name: "sacks", count, each_kg, at_m })
  }

  truck
}

// A short and a long span, each of which can only just bear this truck.
fn draw_route_for(edit rng: Rng, truck: Truck) -> Route {
  axles = truck.axles() else panic("the truck tips")
  [rng.between(4, 10), rng.between(11, 40)].map(metres => {
    bridge = Bridge { name: "span", span_m: Metres.units(1000 * metres) }
    strain = bridge.judge(axles, truck.width_m).strain
    normal = Limits {
      bending_knm: strain.worst.bending_knm,
      axle_kg: strain.heaviest_axle_kg,
      width_m: truck.width_m,
    }

    Bridge { ..bridge, rating: Rating { normal } }
  })
}

// How many kilograms more the advice leaves behind than `lighter` does.
fn wasted_kg(edit rng: Rng, truck: Truck, lighter: Truck) -> Int? {
  advice = assess(truck, draw_route_for(edit rng, lighter), search_steps: 3000).advice
  offer = try (advice.last() else return 0).unloading
  lighter.total_kg() - offer.lighter.total_kg()
}

test "a search that is cut short doesn't leave a tonne of sacks behind for nothing" {
  truck = Truck {
    ..lorry([
      stack("sacks", 305, 20, 1.6),
      stack("sacks", 165, 20, 3.6),
      stack("sacks", 241, 20, 5.3),
      stack("sacks", 145, 25, 7.7),
    ]),
    axle_spacings_m: [1.9, 3.2, 1.4],
    front_axles: 2,
    empty_axle_kg: [3500, 3400, 2400, 2400],
  }

  // A table of every weight and moment that could be removed shows that 4,135 kg is the least.
  route: Route = [
    rated("span", 35, limits(2087, 9622)),
    rated("span", 38, limits(2166, 9782)),
    rated("span", 8, limits(236, 10_001)),
    rated("span", 6, limits(139, 6889)),
  ]
  expect kg_to_remove(assess(truck, route, search_steps: 10_000))
    == [(:cross_alone, 4135), (:cross_normally, 4135)]
}

test "a search that is cut short finds the counterweight for a truck that can't cross empty" {
  places: List<Position> = [4.4, 4.8, 5.2, 5.6, 6]
  truck = Truck {
    ..lorry(places.map(at_m => stack("sacks", 60, 25, at_m))),
    empty_axle_kg: [4200, 2000],
  }

  // Keeping 40 sacks at 6 m takes 500 kg off the front axle, and leaves 3,500 kg on the rear one.
  clearance = assess(truck, [deck(3700, 3700)], search_steps: 10_000)
  expect kg_to_remove(clearance) is [(_, some(alone_kg)), (_, some(normal_kg))]
    and max(alone_kg, normal_kg) <= (300 - 40) * 25
}

test "and finds one when the limits leave less room than one of the outermost sacks" {
  cargo: List<Cargo> = [
    stack("sacks", 30, 50, 5.049),
    stack("sacks", 30, 20, 4.701),
    stack("sacks", 30, 40, 5.388),
    stack("sacks", 30, 20, 5.367),
    stack("sacks", 30, 50, 5.484),
  ]
  truck = Truck { ..lorry(cargo), empty_axle_kg: [6000, 2000] }

  // Of the last stack, 14 sacks are too few for the front axle, and 15 too many for the span.
  advice = assess(truck, [rated("span", 39, limits(777.719, 5732))], search_steps: 3000).advice
  expect advice[1].unloading?.lighter.total_kg() == 8000 + 740
}

test "the advice keeps as much as a load that is known to cross, to within two sacks" {
  set_time_limit(120s)
  var rng = random.new(each(0..100))
  truck = draw_truck(edit rng)
  cargo = truck.cargo.map(item => Cargo { ..item, count: rng.between(item.count / 3, item.count) })
  expect wasted_kg(edit rng, truck, Truck { ..truck, cargo }) is some(kg) and kg <= 100
}

test "so it does if the truck can't cross empty, and needs a counterweight at either end" {
  set_time_limit(120s)
  var rng = random.new(each(0..50))
  is_nose_heavy = each(true, false)
  cargo = List.filled_by(rng.between(5, 8), _ => {
    overhang_mm = rng.between(-500, 2000)
    at_m = Metres.units(if is_nose_heavy { 4000 + overhang_mm } else { -overhang_mm })
    Cargo { name: "sacks", count: 30, each_kg: sack_kg[rng.below(sack_kg.size)], at_m }
  })

  truck = Truck {
    ..lorry(cargo),
    empty_axle_kg: if is_nose_heavy { [6000, 2000] } else { [2000, 6000] },
  }

  kept = cargo.map(item => Cargo { ..item, count: rng.below(item.count / 2) })
  expect wasted_kg(edit rng, truck, Truck { ..truck, cargo: kept }) is some(kg) and kg <= 100
}

test "so it does if the known load can only just steer, and the empty truck perhaps not at all" {
  set_time_limit(120s)
  var rng = random.new(each(0..50))
  var truck = draw_truck(edit rng)
  is_tail_heavy = each(true, false)
  if is_tail_heavy { truck.empty_axle_kg[truck.front_axles] += 8000 }

  cargo = truck.cargo.map(item => Cargo { ..item, count: rng.between(0, item.count) })
  lighter = Truck { ..truck, cargo }
  steering = lighter.steering(lighter.axles() else panic("the truck tips"))
  truck.least_front_percent = 100 * steering.front_kg / steering.total_kg
  expect wasted_kg(edit rng, truck, lighter) is some(kg) and kg <= 100
}
