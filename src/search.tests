import ./unloading { check_unloading }
import ./units { KilonewtonMetres }
import ./samples { CargoSketch, RouteSketch, TruckSketch, crate, deck, girder, lorry, unrated }

fn removal(take cargo: List<Cargo>, route: Route, goal: Verdict = :cross_normally) -> List<Int>? {
  propose(lorry(cargo), route, goal, 1000).removed
}

test "just enough sacks are removed for the goal" {
  sacks = Cargo { ..crate(50, 4), count: 100 }
  expect removal([sacks], [deck(5000, 6010)], :cross_alone) == [20]
  expect removal([sacks], [deck(5000, 6010)], :cross_normally) == [40]
}

test "cargo comes off the end that's overloaded" {
  expect removal([crate(1000, 0), crate(2000, 4), crate(1500, 4)], [deck(4500, 4500)]) == [0, 0, 1]
  expect removal([crate(900, 0), crate(1000, 0), crate(500, 4)], [deck(4500, 4500)]) == [1, 0, 0]
}

test "every bridge has a say" {
  cargo: List<Cargo> = [crate(1000, 0), crate(2000, 4), crate(1500, 4)]
  expect removal(cargo, [deck(4500, 4500), girder(290)]) == [1, 0, 1]
}

test "all of the cargo may have to go, and that may not be enough" {
  expect removal([crate(1000, 2)], [deck(3000, 3000)]) == [1]
  expect removal([crate(1000, 2)], [deck(2999, 2999)]) is none
  expect removal([crate(1000, 2)], [unrated()]) is none
}

test "the full search beats every loading order, and says when it was cut short" {
  truck = lorry([crate(1200, 4), crate(1000, 4), crate(1000, 4)])
  route: Route = [deck(4000, 4000)]
  expect propose(truck, route, :cross_normally, 1000)
    == Proposal { removed: [1, 0, 0], is_complete: true }
  expect propose(truck, route, :cross_normally, 2)
    == Proposal { removed: [0, 1, 1], is_complete: false }
}

test "a counterweight stays on a truck that couldn't cross empty" {
  expect removal([crate(500, 1), crate(400, 6)], [deck(2900, 2900)]) == [1, 0]
}

test "a truck that can't steer empty keeps cargo in front as ballast" {
  cargo: List<Cargo> = [Cargo { ..crate(50, 0), count: 10 }, crate(400, 4)]
  truck = Truck { ..lorry(cargo), empty_axle_kg: [1500, 8000] }
  expect propose(truck, [deck(8000, 8000)], :cross_normally, each(0, 1000)).removed == [0, 1]
}

test "a bridge's limits rule out most choices, even when no load can steer" {
  stacks = List.filled(5, Cargo { ..crate(50, 4), count: 100 })
  truck = Truck { ..lorry(stacks), empty_axle_kg: [1500, 7000] }
  expect propose(truck, [deck(each(6000, 7100), 9000)], :cross_normally, 1000)
    == Proposal { removed: none, is_complete: true }
}

// Every way to remove some pieces.
fn all_removals(cargo: [Cargo]) -> List<List<Int>> {
  var removals: List<List<Int>> = [[]]
  for item in cargo {
    removals = removals.flat_map(start => List.filled_by(item.count + 1, count => start + [count]))
  }

  removals
}

test "removes as little as the best of all possible removals" (
  sketch: TruckSketch,
  axle_cut: u8,
  bending_cut: u8,
  is_alone: Bool,
) {
  // Five items have up to 1,024 removals.
  truck = sketch.first_items(5).truck()
  strain = girder(1).judge(truck.axles() else return, truck.width_m).strain
  axle_kg = strain.heaviest_axle_kg * (100 - Int(axle_cut) % 40) / 100
  bending_nm = strain.worst.bending_knm.units * (100 - Int(bending_cut) % 30) / 100
  route: Route = [deck(axle_kg, axle_kg + 300), girder(KilonewtonMetres.units(bending_nm))]
  goal: Verdict = if is_alone { :cross_alone } else { :cross_normally }

  least_kg = all_removals(truck.cargo)
    .filter_map(removed => check_unloading(truck, removed, route))
    .filter(offer => is_alone or offer.trip.verdict == :cross_normally)
    .map(offer => offer.removed_kg())
    .min()
  proposal = propose(truck, route, goal, 100_000)
  expect proposal.is_complete
  expect (proposal.removed is none) == (least_kg is none)
  offer = check_unloading(truck, proposal.removed else return, route) else panic("it was refused")
  expect offer.removed_kg() == least_kg
  expect is_alone or offer.trip.verdict == :cross_normally
}

// Tries every removal. A search that finishes has to match the least, and any search has to offer
// something if the empty truck would pass.
fn expect_least(truck: Truck, route: Route) {
  offers = all_removals(truck.cargo).filter_map(
    removed => check_unloading(truck, removed, route)
      .map(offer => (offer.trip.verdict, offer.removed_kg()))
  )
  cargo_kg = truck.cargo.sum(item => item.count * item.each_kg)
  for goal in [Verdict.cross_alone, Verdict.cross_normally] {
    enough_kg = offers
      .filter(((verdict, _)) => verdict == :cross_normally or verdict == goal)
      .map(((_, kg)) => kg)
    for max_steps in [0, 5, 50, 100_000] {
      proposal = propose(truck, route, goal, max_steps)
      removed_kg = proposal.removed.map(removed => {
        offer = check_unloading(truck, removed, route) else panic("it was refused")
        expect offer.trip.verdict.meets(goal)
        offer.removed_kg()
      })

      expect proposal.is_complete or max_steps < 100_000
      if proposal.is_complete { expect removed_kg == enough_kg.min() }
      if enough_kg.has(cargo_kg) { expect removed_kg is not none }
    }
  }
}

test "heavy pieces are compared with every removal, on routes of every shape" (
  sketch: TruckSketch,
  way: RouteSketch,
) {
  truck = sketch.first_items(4).truck()
  expect_least(truck, way.route_for(truck))
}

test "so are two stacks of up to 120 sacks" (
  sketch: TruckSketch,
  stacks: [CargoSketch; 2],
  way: RouteSketch,
) {
  set_time_limit(120s)
  truck = sketch.with_stacks(stacks)
  expect_least(truck, way.route_for(truck))
}
