import ./samples { crate, deck, flatbed, girder, limits, lorry, rated }

// Puts some of a lorry's 500 kg crates on the truck's first place.
fn with_crates(truck: Truck, count: Pieces, route: Route, goal: Verdict = :cross_alone) -> Load? {
  owner = lorry([Cargo { ..crate(500, 2), count: 20 }])
  check_load(truck, [Placement { place: 0, from: 0, item: 0, count }], [owner], route, goal)
}

test "a load has the truck's own cargo, and each piece at the place where it was put" {
  truck = Truck { ..flatbed(3, 2200), cargo: [crate(100, 0)] }
  load = with_crates(truck, 4, [deck(9000, 9000)]) else panic("it passes")
  expect load.loaded.cargo == [crate(100, 0), Cargo { ..crate(500, 3), count: 4 }]
  expect load.trip.axles.map(axle => Int(axle.kg)) == [3600, 3500]
  expect load.room_kg == [200] and load.loaded.spare.is_empty()
}

test "a place may be filled exactly, but not overfilled, even by several placements" {
  expect with_crates(flatbed(2, 1000), 2, [girder(9000)])?.room_kg == [0]
  expect with_crates(flatbed(2, 999), 2, [girder(9000)]) is none

  one = Placement { place: 0, from: 0, item: 0, count: 1 }
  convoy = [lorry([crate(500, 2), crate(500, 2)])]
  both = [one, Placement { ..one, item: 1 }]
  expect check_load(flatbed(2, 999), both, convoy, [girder(9000)], :cross_alone) is none
}

test "a load has to reach the goal on every bridge" {
  route: Route = [deck(9000, 9000), deck(4000, 5000)]
  expect with_crates(flatbed(0, 9000), 2, route, :cross_normally)?.trip.verdict == :cross_normally
  expect with_crates(flatbed(0, 9000), 3, route, :cross_normally) is none
  expect with_crates(flatbed(0, 9000), 4, route)?.trip.verdict == :cross_alone
  expect with_crates(flatbed(0, 9000), 5, route) is none
}

test "a load has to leave the truck on all its axles, and able to steer" {
  expect with_crates(flatbed(6, 9000), 5, [girder(9000)]) is not none
  expect with_crates(flatbed(6, 9000), 6, [girder(9000)]) is none

  careless = Truck { ..flatbed(6, 9000), least_front_percent: 0 }
  expect with_crates(careless, 11, [girder(9000)]) is not none
  expect with_crates(careless, 12, [girder(9000)]) is none
}

test "a truck becomes as wide as the one whose cargo it takes, and never narrower" {
  narrow = Truck { ..flatbed(2, 9000), width_m: 2 }
  expect with_crates(narrow, 1, [girder(9000)])?.loaded.width_m == 2.5
  expect with_crates(Truck { ..narrow, width_m: 3 }, 1, [girder(9000)])?.loaded.width_m == 3

  gate = rated("gate", 4, limits(9000, 9000, width_m: 2.499))
  expect with_crates(narrow, 1, [gate]) is none
}

test "a load may weigh no more than a plan allows" {
  giant = Truck { ..flatbed(2, 9000), empty_axle_kg: [500_000_000, 499_999_500] }
  route: Route = [deck(max_kg, max_kg)]
  expect with_crates(giant, 1, route)?.loaded.total_kg() == max_kg
  expect with_crates(giant, 2, route) is none
}

test "a placement has to name a place, a truck and an item that exist" {
  (place, from, item): (Size, Size, Size) = each((1, 0, 0), (0, 1, 0), (0, 0, 1))
  put_on = [Placement { place, from, item, count: 1 }]
  convoy = [lorry([crate(500, 2)])]
  expect check_load(flatbed(2, 9000), put_on, convoy, [girder(9000)], :cross_alone) is none
}
