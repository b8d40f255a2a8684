import ./samples { crate, deck, girder, lorry, unrated }

fn removal(take cargo: List<Cargo>, route: Route, goal: Verdict = :cross_normally) -> List<Int>? {
  propose(lorry(cargo), route, goal).removed
}

test "just enough sacks are removed for the goal" {
  sacks = Cargo { ..crate(50, 4), count: 100 }
  expect removal([sacks], [deck(5000, 6010)], :cross_alone) == [20]
  expect removal([sacks], [deck(5000, 6010)], :cross_normally) == [40]
}

test "cargo comes off the end that's overloaded" {
  expect removal([crate(1000, 0), crate(2000, 4), crate(1500, 4)], [deck(4500, 4500)]) == [0, 0, 1]
  expect removal([crate(900, 0), crate(1000, 0), crate(500, 4)], [deck(4500, 4500)]) == [1, 0, 0]
}

test "every bridge has a say" {
  cargo: List<Cargo> = [crate(1000, 0), crate(2000, 4), crate(1500, 4)]
  expect removal(cargo, [deck(4500, 4500), girder(290)]) == [1, 0, 1]
}

test "all of the cargo may have to go, and that may not be enough" {
  expect removal([crate(1000, 2)], [deck(3000, 3000)]) == [1]
  expect removal([crate(1000, 2)], [deck(2999, 2999)]) is none
  expect removal([crate(1000, 2)], [unrated()]) is none
}
