import ./samples {
  RouteSketch, TruckSketch, crate, deck, girder, kg_to_remove, loaded, lorry, overhung, unrated,
}

fn judged(
  truck: Truck,
  bridge: Bridge,
  other: Bridge,
  search_steps: Size = 1000,
) -> LocalClearance {
  assess_at(truck, Checkpoint { spans: [bridge], others: [other] }, search_steps)
}

test "another bridge's refusal changes neither the verdict nor the goals" {
  answer = judged(loaded(), deck(8000, 8000), each(deck(4000, 4000), unrated()))
  expect answer.clearance.trip.verdict == :cross_normally and answer.clearance.advice.is_empty()
}

test "crossing this bridge normally doesn't take crossing the others normally" {
  expect kg_to_remove(judged(loaded(), deck(7000, 8000), deck(each(1000, 4000), 8000)).clearance)
    == [(:cross_normally, 1000)]
}

test "more comes off if another bridge would refuse what is enough for this one" {
  answer = judged(loaded(), deck(4000, 7000), deck(3000, 5000))
  expect kg_to_remove(answer.clearance) == [(:cross_alone, 3000), (:cross_normally, 4000)]
  expect answer.blocked.is_empty()
}

test "an unloading that mends this bridge and gets another's verdict worse isn't offered" {
  expect kg_to_remove(judged(overhung(), girder(450), deck(7000, 7000)).clearance)
    == [(:cross_alone, 2000), (:cross_normally, 2000)]
  expect kg_to_remove(judged(overhung(), girder(450), deck(6500, each(6500, 7000))).clearance)
    == [(:cross_alone, 5000), (:cross_normally, 5000)]
}

test "a goal is blocked if only another bridge stands in its way" {
  answer = judged(loaded(), deck(1000, 7000), each(unrated(), deck(1000, 1000)))
  expect kg_to_remove(answer.clearance) == [(:cross_alone, none), (:cross_normally, none)]
  expect answer.blocked == [:cross_alone]
}

test "a truck that would tip gets no verdict" {
  expect judged(lorry([crate(3000, 8)]), deck(90_000, 90_000), unrated()) fails WouldTip {}
}

test "a second search that was cut short takes the other goal's unloading, if that is less" {
  // By itself, the second search for crossing alone removes 4,000 kg.
  truck = lorry([crate(1500, 3), crate(2000, 1), crate(2000, 3), crate(500, 0)])
  expect kg_to_remove(judged(truck, deck(4000, 5000), deck(4000, 4500), search_steps: 0).clearance)
    == [(:cross_alone, 3500), (:cross_normally, 3500)]
}

// Every load that the truck could be left with and still steer.
fn steerable_loads(truck: Truck) -> List<Truck> {
  var loads: List<Truck> = [truck]
  for at, item in truck.cargo {
    var fewer = List<Truck>()
    for load in loads {
      for count in 0..item.count {
        var lighter = copy load
        lighter.cargo[at].count = count
        fewer.push(lighter)
      }
    }

    loads.append(fewer)
  }

  loads.filter(load => load.axles() is some(axles) and load.steering(axles).can_steer())
}

fn verdict_on(bridge: Bridge, truck: Truck) -> Verdict {
  bridge.judge(truck.axles() else panic("it stands"), truck.width_m).verdict
}

fn suits(others: [Bridge], truck: Truck, lighter: Truck) -> Bool {
  others.all(bridge => {
    after = verdict_on(bridge, lighter)
    after != :do_not_cross and after.meets(verdict_on(bridge, truck))
  })
}

fn all_suit(others: [Bridge], truck: Truck, clearance: Clearance) -> Bool {
  clearance.advice
    .filter_map(advice => advice.unloading)
    .all(offer => suits(others, truck, offer.lighter))
}

fn checkpoint_for(truck: Truck, here: RouteSketch, elsewhere: RouteSketch) -> Checkpoint {
  spans = RouteSketch { ..here, others: here.others.first_items(1) }.route_for(truck)
  Checkpoint { spans, others: elsewhere.route_for(truck) }
}

test "the advice is the least of all the unloadings that suit the whole route" (
  sketch: TruckSketch,
  here: RouteSketch,
  elsewhere: RouteSketch,
) {
  truck = sketch.first_items(4).truck()
  checkpoint = checkpoint_for(truck, here, elsewhere)
  answer = assess_at(truck, checkpoint) catch WouldTip {} { return }
  loads = steerable_loads(truck)
  for advice in answer.clearance.advice {
    enough =
      loads.filter(load => checkpoint.spans.all(span => verdict_on(span, load).meets(advice.goal)))
    suitable = enough.filter(load => suits(checkpoint.others, truck, load))
    expect advice.is_search_complete
    expect advice.unloading?.lighter.total_kg() == suitable.map(load => load.total_kg()).max()
    expect answer.blocked.has(advice.goal) == (suitable.is_empty() and not enough.is_empty())
  }
}

test "however soon the search stops, advice suits the others, and is only changed to do so" (
  sketch: TruckSketch,
  has_sacks: Bool,
  here: RouteSketch,
  elsewhere: RouteSketch,
  search_steps: u8,
) {
  truck = sketch.with_sacks_or_pieces(has_sacks)
  checkpoint = checkpoint_for(truck, here, elsewhere)
  answer = assess_at(truck, checkpoint, search_steps) catch WouldTip {} { return }
  expect all_suit(checkpoint.others, truck, answer.clearance)

  by_itself = assess(truck, checkpoint.spans, search_steps)
  if all_suit(checkpoint.others, truck, by_itself) { expect answer.clearance == by_itself }
}
