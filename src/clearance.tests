import ./bridges { Bridge, Limits, Rating }
import ./samples { RouteSketch, TruckSketch, crate, deck, kg_to_remove, loaded, lorry, unrated }
import ./trucks { Cargo }
import ./units { Length, Position }

test "a truck that may cross normally needs no advice" {
  clearance = assess(loaded(), [deck(8000, 8000)])
  expect clearance.trip.verdict == :cross_normally and clearance.advice.is_empty()
}

test "a truck that has to cross alone is told how to cross normally" {
  clearance = assess(loaded(), [deck(6000, 8000), deck(8000, 8000)])
  expect clearance.trip.verdict == :cross_alone
  expect kg_to_remove(clearance) == [(:cross_normally, 2000)]
}

test "a refused truck is judged on every bridge, and told how to get each better verdict" {
  clearance = assess(loaded(), [deck(6000, 7000), deck(4000, 9000), deck(8000, 8000)])
  expect clearance.trip.verdict == :do_not_cross
  expect clearance.trip.crossings.map(crossing => crossing.verdict)
    == [:do_not_cross, :cross_alone, :cross_normally]
  expect kg_to_remove(clearance) == [(:cross_alone, 1000), (:cross_normally, 4000)]
}

test "unloading mends neither a missing rating nor a truck's width" {
  clearance = if each(true, false) {
    assess(loaded(), [deck(4000, 4000), unrated()], search_steps: 0)
  } else {
    assess(Truck { ..loaded(), width_m: 4.001 }, [deck(4000, 4000)], search_steps: 0)
  }

  expect clearance.trip.verdict == :do_not_cross
  expect kg_to_remove(clearance) == [(:cross_alone, none), (:cross_normally, none)]
  expect clearance.advice.all(advice => advice.is_search_complete)
}

test "a truck that would tip gets no verdict" {
  expect assess(lorry([crate(3000, 8)]), [deck(90_000, 90_000)]) fails WouldTip {}
}

// These types reach the ends of what a plan may hold, with three axles and three items of cargo.
type GroupSpacing = Length where it <= 3
type Wheelbase = Length where it <= 997
type Piece = Int where 1 <= it <= 1000
type Count = Int where 0 <= it <= 100_000
type EmptyAxle = Int where 1 <= it <= 233_333_333

test "extreme sizes don't overflow, and the check accepts what the search proposes" (
  within_m: GroupSpacing,
  between_m: Wheelbase,
  empty_kg: [EmptyAxle; 3],
  items: [(Count, Piece, Position); 3],
  is_twin_steer: Bool,
  span_m: Length,
  normal: Limits,
) {
  truck = Truck {
    name: "extreme",
    width_m: normal.width_m,
    axle_spacings_m: if is_twin_steer { [within_m, between_m] } else { [between_m, within_m] },
    front_axles: if is_twin_steer { 2 } else { 1 },
    empty_axle_kg: empty_kg.map(kg => kg),
    cargo: items.map(((count, each_kg, at_m)) => Cargo { name: "item", count, each_kg, at_m }),
  }

  bridge = Bridge { name: "extreme", span_m, rating: Rating { normal } }
  clearance = assess(truck, [bridge], search_steps: 50) catch WouldTip {} { return }
  expect clearance.trip.axles.sum(axle => axle.kg) == truck.total_kg()
}

test "a search that was cut short takes the other goal's unloading, if that is less" {
  // By itself, the search for crossing alone removes 4,000 kg.
  truck = lorry([crate(1500, 3), crate(2000, 1), crate(2000, 3), crate(500, 0)])
  expect kg_to_remove(assess(truck, [deck(4000, 4500)], search_steps: 0))
    == [(:cross_alone, 3500), (:cross_normally, 3500)]

  // By itself, the search for crossing normally removes 1,000 kg.
  overhung = lorry([crate(1000, -1), crate(500, 0), crate(1000, 5)])
  expect kg_to_remove(assess(overhung, [deck(4000, 4250)], search_steps: 0))
    == [(:cross_alone, 500), (:cross_normally, 500)]
}

test "crossing alone never takes more unloading than crossing normally" (
  sketch: TruckSketch,
  has_sacks: Bool,
  way: RouteSketch,
  search_steps: u8,
) {
  truck = sketch.with_sacks_or_pieces(has_sacks)
  clearance = assess(truck, way.route_for(truck), search_steps) catch WouldTip {} { return }
  [(_, alone_kg), (_, some(normal_kg))] = kg_to_remove(clearance) else return
  expect alone_kg is some(kg) and kg <= normal_kg
}

test "a truck that reaches the goal and can steer gives up nothing, and needs no search" {
  advice = least_unloading(loaded(), [deck(6000, 8000)], :alone, search_steps: 0)
  expect advice.unloading?.removed_kg() == 0 and advice.is_search_complete
}

test "a truck that may cross but can't steer gives up the least that lets it" {
  // With five crates 1,750 of 7,500 kg is in front, and with six, 1,500 of 8,000 kg.
  truck = lorry([Cargo { ..crate(500, 6), count: 8 }])
  advice = least_unloading(truck, [deck(9000, 9000)], each(Goal.all), search_steps: 100)
  expect advice.unloading?.removed_kg() == 1500 and advice.is_search_complete
}

test "what a truck gives up after a search that was cut short may be the other goal's unloading" {
  truck = lorry([crate(1500, 3), crate(2000, 1), crate(2000, 3), crate(500, 0)])
  expect least_unloading(truck, [deck(4000, 4500)], :alone, 0).unloading?.removed_kg() == 3500

  overhung = lorry([crate(1000, -1), crate(500, 0), crate(1000, 5)])
  expect least_unloading(overhung, [deck(4000, 4250)], :normally, 0).unloading?.removed_kg() == 500
}

test "a truck gives up just what its advice says, however soon the search stops" (
  sketch: TruckSketch,
  has_sacks: Bool,
  way: RouteSketch,
  search_steps: u8,
) {
  truck = sketch.with_sacks_or_pieces(has_sacks)
  route = way.route_for(truck)
  clearance = assess(truck, route, search_steps) catch WouldTip {} { return }
  for advice in clearance.advice {
    goal: Goal = if advice.goal == :cross_alone { :alone } else { :normally }
    expect least_unloading(truck, route, goal, search_steps) == advice
  }
}
