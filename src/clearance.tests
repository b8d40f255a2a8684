import ./samples { crate, deck, lorry, unrated }
import ./trucks { Cargo }

// It has 8,000 kg on its rear axle.
fn loaded() -> Truck { lorry([Cargo { ..crate(1000, 4), count: 6 }]) }

fn Clearance.kg_to_remove(self) -> List<(Verdict, Int?)> {
  @advice.map(advice => (advice.goal, advice.unloading?.removed_kg()))
}

test "a truck that may cross normally needs no advice" {
  clearance = assess(loaded(), [deck(8000, 8000)])
  expect clearance.trip.verdict == :cross_normally and clearance.advice.is_empty()
}

test "a truck that has to cross alone is told how to cross normally" {
  clearance = assess(loaded(), [deck(6000, 8000), deck(8000, 8000)])
  expect clearance.trip.verdict == :cross_alone
  expect clearance.kg_to_remove() == [(:cross_normally, 2000)]
}

test "a refused truck is judged on every bridge, and told how to get each better verdict" {
  clearance = assess(loaded(), [deck(6000, 7000), deck(4000, 9000), deck(8000, 8000)])
  expect clearance.trip.verdict == :do_not_cross
  expect clearance.trip.crossings.map(crossing => crossing.verdict)
    == [:do_not_cross, :cross_alone, :cross_normally]
  expect clearance.kg_to_remove() == [(:cross_alone, 1000), (:cross_normally, 4000)]
}

test "unloading mends neither a missing rating nor a truck's width" {
  clearance = if each(true, false) {
    assess(loaded(), [deck(4000, 4000), unrated()], search_steps: 0)
  } else {
    assess(Truck { ..loaded(), width_m: 4.001 }, [deck(4000, 4000)], search_steps: 0)
  }

  expect clearance.trip.verdict == :do_not_cross
  expect clearance.kg_to_remove() == [(:cross_alone, none), (:cross_normally, none)]
  expect clearance.advice.all(advice => advice.is_search_complete)
}

test "a truck that would tip gets no verdict" {
  expect assess(lorry([crate(3000, 8)]), [deck(90_000, 90_000)]) fails WouldTip {}
}
