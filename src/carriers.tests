import ./loads { Placement, check_load }
import ./samples { crate, deck, flatbed, girder, lorry }
import ./trucks { Cargo }

fn as_it_is(truck: Truck, route: Route) -> Load {
  check_load(truck, [], [], route, :cross_alone) else panic("it may cross as it is")
}

test "a piece goes to the first place where it fits, until none is left" {
  spare: List<Place> = [Place { at_m: 6, kg: 9000 }, Place { at_m: 2, kg: 1000 }]
  route: Route = [girder(9000)]
  load = as_it_is(Truck { ..lorry([]), spare }, route)
  piece = Piece { kg: 1000, width_m: 2.5 }
  var carrier = Carrier(load, spare), places = List<Int>()
  while carrier.place_for(piece, route, :cross_alone) is some(place) {
    carrier.put_on(piece, place)
    places.push(place)
  }

  // The third piece would stop it from steering at the back, but not after one has gone between.
  expect places == [0, 0, 1, 0]
}

test "a carrier takes just as many pieces as the check of a load allows" {
  // Room, an axle, bending, steering, tipping, width and the plan's limit are each in the way.
  (truck, bridge) = each(
    (flatbed(2, 1500), girder(9000)),
    (flatbed(4, 9000), deck(3000, 4000)),
    (flatbed(2, 9000), girder(300)),
    (flatbed(6, 9000), girder(9000)),
    (Truck { ..flatbed(6, 9000), least_front_percent: 0 }, girder(9000)),
    (Truck { ..flatbed(2, 9000), empty_axle_kg: [500_000_000, 499_999_000] }, deck(max_kg, max_kg)),
  )

  route: Route = [deck(max_kg, max_kg), bridge]
  goal: Verdict = each(:cross_alone, :cross_normally)
  owner = Truck { ..lorry([Cargo { ..crate(500, 2), count: 99 }]), width_m: each(2, 4, 4.001) }
  piece = Piece { kg: 500, width_m: owner.width_m }
  load = as_it_is(truck, route)
  var carrier = Carrier(load, truck.spare)
  for count in 1..99 {
    checked =
      check_load(truck, [Placement { place: 0, from: 0, item: 0, count }], [owner], route, goal)
    expect (carrier.place_for(piece, route, goal) is none) == (checked is none)
    if checked is none { break }
    carrier.put_on(piece, 0)
  }
}
