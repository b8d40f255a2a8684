import ./loads { check_load }
import ./samples { crate, flatbed, girder, lorry }
import ./trucks { Cargo, Place }

// Takes all the cargo off every truck, and shares it out again. Trucks without places stay behind.
// Each placement is given as (truck, place, from, item, count).
fn shared(convoy: [Truck]) -> List<(Int, Int, Int, Int, Int)> {
  route: Route = [girder(9000)]
  starts: List<Load?> = convoy.map(truck => if truck.spare.is_empty() {
    none
  } else {
    check_load(Truck { ..truck, cargo: [] }, [], convoy, route, :cross_normally)
  })

  given_up = convoy.map(truck => truck.cargo.map(item => Int(item.count)))
  var rows = List<(Int, Int, Int, Int, Int)>()
  for to, put_on in share(convoy, starts, given_up, route, :cross_normally) {
    for put in put_on { rows.push((to, put.place, put.from, put.item, put.count)) }
  }

  rows
}

test "urgent pieces go first, then the heaviest, then the first in the plan" {
  room = flatbed(2, 500)
  urgent = Cargo { ..crate(300, 2), urgent: true }
  expect shared([room, lorry([crate(400, 2), urgent])]) == [(0, 0, 1, 1, 1)]
  expect shared([room, lorry([crate(300, 2)]), lorry([crate(400, 2)])]) == [(0, 0, 2, 0, 1)]
  expect shared([room, lorry([urgent, urgent]), lorry([urgent])]) == [(0, 0, 1, 0, 1)]
}

test "a piece tries its own truck first, and then the others from the front" {
  room = flatbed(2, 200)
  own = Truck { ..room, cargo: [Cargo { ..crate(100, 2), count: 5 }] }
  expect shared([room, room, own, room]) == [(0, 0, 2, 0, 2), (1, 0, 2, 0, 1), (2, 0, 2, 0, 2)]
}

test "a piece that was left is tried again once it has a counterweight" {
  spare: List<Place> = [Place { at_m: 1, kg: 500 }, Place { at_m: 6, kg: 2000 }]
  light = Truck { ..lorry([]), empty_axle_kg: [2200, 2000], spare }
  expect shared([light, lorry([crate(2000, 2)])]) == []
  expect shared([light, lorry([crate(2000, 2), crate(500, 2)])])
    == [(0, 0, 1, 1, 1), (0, 1, 1, 0, 1)]
}

test "pieces that reach a place at different times are listed together" {
  spare: List<Place> = [Place { at_m: 6, kg: 9000 }, Place { at_m: 2, kg: 1000 }]
  expect shared([Truck { ..lorry([Cargo { ..crate(1000, 2), count: 9 }]), spare }])
    == [(0, 0, 0, 0, 3), (0, 1, 0, 0, 1)]
}

test "a piece goes nowhere if its own truck was too wide for the route" {
  own = Truck { ..flatbed(2, 200), cargo: [crate(150, 2)] }
  wide = Truck { ..lorry([crate(200, 2)]), width_m: 4 }
  too_wide = Truck { ..lorry([crate(250, 2)]), width_m: 4.001 }
  expect shared([own, wide, too_wide, flatbed(2, 400)]) == [(0, 0, 1, 0, 1), (3, 0, 0, 0, 1)]
}
