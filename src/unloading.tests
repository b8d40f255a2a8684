import ./samples { crate, deck, girder, loaded, lorry, overhung, unrated }

test "an unloading gets the lighter truck's worst verdict on the route" {
  truck = loaded()
  route: Route = [deck(9000, 9000), deck(5000, 6000), deck(7000, 7000)]
  expect check_unloading(truck, [1], route) is none
  expect check_unloading(truck, [2], route)?.trip.verdict == :cross_alone
  offer = check_unloading(truck, [3], route) else panic("it passes")
  expect offer.trip.verdict == :cross_normally
  expect offer.removed_kg() == 3000 and offer.lighter.total_kg() == 8000
}

test "an unloading that mends one bridge and breaks another is refused" {
  truck = overhung()
  expect check_unloading(truck, [0, 0], [deck(6500, 6500)]) is not none
  expect check_unloading(truck, [0, 0], [girder(450)]) is none
  expect check_unloading(truck, [0, 1], [girder(450)]) is not none
  expect check_unloading(truck, [0, 1], [girder(450), deck(6500, 6500)]) is none
}

test "an unloading that would tip the truck is refused" {
  truck = Truck { ..lorry([crate(1000, 0), crate(3000, 8)]), least_front_percent: 0 }
  expect check_unloading(truck, [0, 0], [girder(9000)]) is not none
  expect check_unloading(truck, [1, 0], [girder(9000)]) is none
}

test "an unloading has to leave the least share in front, and exactly that is enough" {
  truck = lorry([crate(1000, 0), crate(10_000, 4), crate(1, 4)])
  expect check_unloading(truck, [1, 0, 0], [girder(9000)]) is none
  expect check_unloading(truck, [1, 0, 1], [girder(9000)]) is not none
}

test "only cargo that's on the truck can be removed" {
  removed: List<Int> = each([2], [-1], [], [1, 1])
  expect check_unloading(lorry([crate(1000, 2)]), removed, [girder(9000)]) is none
}

test "no unloading passes a route with an unrated bridge" {
  expect check_unloading(lorry([crate(1000, 2)]), [1], [girder(9000), unrated()]) is none
}
