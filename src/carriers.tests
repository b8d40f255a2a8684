import ./loads { Placement, check_load }
import ./samples { crate, deck, flatbed, girder, lorry }
import ./trucks { Cargo }

fn as_it_is(truck: Truck, route: Route) -> Load {
  check_load(truck, [], [], route, :cross_alone) else panic("it may cross as it is")
}

test "a piece goes to the first place where it fits, until none is left" {
  spare: List<Place> = [Place { at_m: 6, kg: 9000 }, Place { at_m: 2, kg: 1000 }]
  route: Route = [girder(9000)]
  load = as_it_is(Truck { ..lorry([]), spare }, route)
  piece = Piece { kg: 1000, width_m: 2.5 }
  var carrier = Carrier(load, spare, route, :cross_alone), places = List<Int>()
  while carrier.place_for(piece) is some(place) {
    carrier.put_on(piece, place)
    places.push(place)
  }

  // The third piece would stop it from steering at the back, but not after one has gone between.
  expect places == [0, 0, 1, 0]
}

test "a carrier takes just as many pieces as the check of a load allows" {
  // Room, an axle, bending, steering, tipping, width and the plan's limit are each in the way.
  (truck, bridge) = each(
    (flatbed(2, 1500), girder(9000)),
    (flatbed(4, 9000), deck(3000, 4000)),
    (flatbed(2, 9000), girder(300)),
    (flatbed(6, 9000), girder(9000)),
    (Truck { ..flatbed(6, 9000), least_front_percent: 0 }, girder(9000)),
    (Truck { ..flatbed(2, 9000), empty_axle_kg: [500_000_000, 499_999_000] }, deck(max_kg, max_kg)),
  )

  route: Route = [deck(max_kg, max_kg), bridge]
  goal: Verdict = each(:cross_alone, :cross_normally)
  owner = Truck { ..lorry([Cargo { ..crate(500, 2), count: 99 }]), width_m: each(2, 4, 4.001) }
  piece = Piece { kg: 500, width_m: owner.width_m }
  load = as_it_is(truck, route)
  var carrier = Carrier(load, truck.spare, route, goal)
  for count in 1..99 {
    checked =
      check_load(truck, [Placement { place: 0, from: 0, item: 0, count }], [owner], route, goal)
    expect (carrier.place_for(piece) is none) == (checked is none)
    if checked is none { break }
    carrier.put_on(piece, 0)
  }
}

test "a bridge that refused one piece neither keeps the next off, nor hides the other bridges" {
  spare: List<Place> = [Place { at_m: 2, kg: 9000 }]
  route: Route = [girder(300), deck(4000, 4000)]
  load = as_it_is(Truck { ..lorry([]), empty_axle_kg: [3900, 1000], spare }, route)
  var carrier = Carrier(load, spare, route, :cross_alone)
  expect carrier.place_for(Piece { kg: 300, width_m: 2.5 }) is none and carrier.obstacle == 1
  expect carrier.place_for(Piece { kg: 200, width_m: 2.5 }) == 0

  weak: Route = [girder(222), deck(4000, 4000)]
  var other = Carrier { ..carrier, route: weak }
  expect other.place_for(Piece { kg: 200, width_m: 2.5 }) is none and other.obstacle == 0
}
