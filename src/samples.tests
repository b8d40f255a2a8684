// The trucks, bridges and helpers that several modules' tests share.
import random
import ./bridges { BendingLimit, Bridge, Limits, Rating, Verdict }
import ./clearance { Clearance }
import ./routes { Route }
import ./trucks { Cargo, Pieces, Place, Truck }
import ./units { Kilograms, KilonewtonMetres, Length, Metres, Position }

pub fn stack(name: Str, count: Pieces, each_kg: Kilograms, at_m: Position) -> Cargo {
  Cargo { name, count, each_kg, at_m }
}

pub fn crate(kg: Kilograms, at_m: Position) -> Cargo { stack("crate", 1, kg, at_m) }

// Two axles 4 m apart, which carry 3,000 and 2,000 kg when it's empty.
pub fn lorry(take cargo: List<Cargo>, name: Str = "lorry", take spare: List<Place> = []) -> Truck {
  Truck {
    name,
    width_m: 2.5,
    axle_spacings_m: [4],
    front_axles: 1,
    empty_axle_kg: [3000, 2000],
    cargo,
    spare,
  }
}

// A lorry with 8,000 kg on its rear axle.
pub fn loaded() -> Truck { lorry([Cargo { ..crate(1000, 4), count: 6 }]) }

// The axles have 6,500 and 5,500 kg, and without the overhanging crate, 7,000 and 3,000.
pub fn overhung() -> Truck { lorry([crate(5000, 0.8), crate(2000, 5)]) }

// An empty lorry with one spare place.
pub fn flatbed(at_m: Position, kg: Kilograms) -> Truck {
  lorry([], name: "flatbed", spare: [Place { at_m, kg }])
}

pub fn tent_lorry() -> Truck { lorry([stack("tents", 10, 60, 2)], name: "Light") }
pub fn rice_lorry() -> Truck { lorry([stack("rice", 200, 50, 3)], name: "Lorry") }

pub fn limits(bending_knm: BendingLimit, axle_kg: Kilograms, width_m: Length = 3) -> Limits {
  Limits { bending_knm, axle_kg, width_m }
}

// These let the rice lorry cross a span of up to 10 m.
pub const sturdy = limits(400, 12_000)

pub fn rated(name: Str, span_m: Length, normal: Limits, alone: Limits? = none) -> Bridge {
  Bridge { name, span_m, rating: Rating { normal, alone } }
}

// Only its axle limits matter.
pub fn deck(normal_kg: Kilograms, alone_kg: Kilograms) -> Bridge {
  rated("deck", 4, limits(10_000_000, normal_kg, 4), limits(10_000_000, alone_kg, 4))
}

// Only its bending limit matters.
pub fn girder(bending_knm: KilonewtonMetres) -> Bridge {
  rated("girder", 20, limits(bending_knm, 1_000_000, 4))
}

pub fn unrated() -> Bridge { Bridge { name: "unrated", span_m: 4 } }

// Each goal of the advice, and how many kilograms come off for it.
pub fn kg_to_remove(clearance: Clearance) -> List<(Verdict, Int?)> {
  clearance.advice.map(advice => (advice.goal, advice.unloading?.removed_kg()))
}

// Generated values of these types make trucks of a likely size, some with overhanging cargo.
pub data AxleSketch { spacing: u8, weight: u8 }
pub data CargoSketch { count: u8, weight: u8, place: u8 }

pub data TruckSketch {
  axles: [AxleSketch; 6],
  axle_count: u8,
  front_axles: u8,
  cargo: List<CargoSketch>,
  steering: u8,
}

// The axles of one group are at most 3 m apart.
pub fn AxleSketch.spacing_mm(self, is_in_group: Bool) -> Int {
  extra_mm = 17 * Int(@spacing)
  900 + if is_in_group { extra_mm % 2101 } else { extra_mm }
}

pub fn TruckSketch.truck(self) -> Truck {
  axles = @axles[..2 + Int(@axle_count) % 5]
  front_axles = 1 + Int(@front_axles) % (axles.size - 1)
  spacings_mm =
    List.filled_by(axles.size - 1, at => axles[at + 1].spacing_mm(at + 1 != front_axles))
  bed_mm = spacings_mm.sum() + 3000
  truck = Truck {
    name: "sketch",
    width_m: 2.5,
    axle_spacings_m: spacings_mm.map(mm => Metres.units(mm)),
    front_axles,
    empty_axle_kg: axles.map(axle => 1000 + 11 * Int(axle.weight)),
    cargo: @cargo.map(item => Cargo {
      name: "sacks",
      count: (1 + Int(item.count)) % 4,
      each_kg: 50 + 7 * Int(item.weight),
      at_m: Metres.units(Int(item.place) * 997 % bed_mm - 1000),
    }),
  }

  truck.with_steering(@steering)
}

// The least share is the usual one, none, or near enough to the truck's own to be in the way.
fn Truck.with_steering(self, choice: u8) -> Truck {
  axles = @axles() else return self
  percent = 100 * axles[..@front_axles].sum(axle => axle.kg) / @total_kg()
  least_front_percent = match choice % 4 {
    0 => 20
    1 => 0
    else => (percent + Int(choice / 4) % 12 - 3).clamp(0, 100)
  }

  Truck { ..self, least_front_percent }
}

// The same truck with stacks of up to 120 sacks, in place of a few heavy pieces.
pub fn TruckSketch.with_stacks(self, stacks: [CargoSketch]) -> Truck {
  truck = TruckSketch { ..self, cargo: stacks }.truck()
  cargo = List.filled_by(stacks.size, at => Cargo {
    ..truck.cargo[at],
    name: "stack {at}",
    count: 120 - Int(stacks[at].count) % 120,
    each_kg: 50 - Int(stacks[at].weight) % 31,
  })

  Truck { ..truck, cargo }.with_steering(@steering)
}

pub fn TruckSketch.with_sacks_or_pieces(self, has_sacks: Bool) -> Truck {
  if has_sacks { @with_stacks(@cargo.first_items(8)) } else { @truck() }
}

// The same sketch with at most this many items of cargo.
pub fn TruckSketch.first_items(self, count: Size) -> TruckSketch {
  TruckSketch { ..self, cargo: @cargo.first_items(count) }
}

// A bridge's limits are drawn near what a truck asks of it, so that any of them may be in the way.
pub data BridgeSketch { span: u8, kind: u8, bending_cut: u8, axle_cut: u8, alone_margin: u8 }
pub data RouteSketch { first: BridgeSketch, others: List<BridgeSketch> }

pub fn RouteSketch.route_for(self, truck: Truck) -> Route {
  ([@first] + @others.first_items(3)).map(sketch => sketch.bridge_for(truck))
}

fn BridgeSketch.bridge_for(self, truck: Truck) -> Bridge {
  bridge = Bridge { name: "bridge {@span}", span_m: Metres.units(2000 + 397 * Int(@span) % 38_000) }
  strain = bridge.judge(truck.axles() else return bridge, truck.width_m).strain
  bending_nm = strain.worst.bending_knm.units * (77 + Int(@bending_cut) * 7 % 30) / 100
  axle_kg = strain.heaviest_axle_kg * (115 - Int(@axle_cut) * 11 % 40) / 100
  normal = Limits { bending_knm: KilonewtonMetres.units(bending_nm), axle_kg, width_m: 3 }
  percent = 100 + (5 + Int(@alone_margin)) % 25
  alone = Limits {
    bending_knm: KilonewtonMetres.units(bending_nm * percent / 100),
    axle_kg: axle_kg * percent / 100,
    width_m: 3,
  }

  rating: Rating? = match Int(@kind) % 16 {
    10 | 11 => Rating { normal }
    12 => Rating { alone }
    13 => Rating { normal: Limits { ..normal, width_m: 2.4 }, alone }
    14 => none
    else => Rating { normal, alone }
  }

  Bridge { ..bridge, rating }
}

// Up to five lorries with a few weights of piece, so that there are ties, and with spare places
// between and outside their axles.
pub fn drawn_convoy(edit rng: random.Rng) -> List<Truck> {
  var convoy = List<Truck>()
  for number in 0..1 + rng.below(5) {
    var cargo = List<Cargo>(), spare = List<Place>()
    for at in 0..rng.below(4) {
      cargo.push(Cargo {
        name: "item {at}",
        count: rng.below(7),
        each_kg: [45, 150, 400, 400, 900][rng.below(5)],
        at_m: Metres.units(250 * rng.below(24)),
        urgent: rng.below(4) == 0,
      })
    }

    for _ in 0..rng.below(4) {
      spare.push(Place {
        at_m: Metres.units(1000 * rng.below(9) - 1000),
        kg: 150 + 250 * rng.below(12),
      })
    }

    truck = Truck {
      ..lorry(cargo),
      name: "truck {number}",
      width_m: Metres.units([2400, 2400, 2500, 2500, 2500, 2700, 3100][rng.below(7)]),
      empty_axle_kg: [1200 + 500 * rng.below(5), 2000 + 400 * rng.below(8)],
      least_front_percent: [0, 20, 20, 30][rng.below(4)],
      spare,
    }

    convoy.push(match rng.below(4) {
      0 => with_third_axle(truck)
      1 => needing_counterweight(truck)
      else => truck
    })
  }

  convoy
}

// It can only just steer, so a heavy piece fits at the back once light ones have gone in front.
fn needing_counterweight(truck: Truck) -> Truck {
  spare: List<Place> = [Place { at_m: -1, kg: 390 }, Place { at_m: 5, kg: 3000 }]
  Truck { ..truck, empty_axle_kg: [900, 2000], least_front_percent: 30, cargo: [], spare }
}

fn with_third_axle(truck: Truck) -> Truck {
  Truck { ..truck, axle_spacings_m: [3.5, 1.3], empty_axle_kg: truck.empty_axle_kg + [900] }
}

// One or two bridges, any of whose limits may be in the way of such a convoy.
pub fn drawn_route(edit rng: random.Rng) -> Route {
  var route = List<Bridge>()
  for number in 0..1 + rng.below(2) {
    span = 6 + rng.below(15)
    normal = Limits {
      bending_knm: KilonewtonMetres.units(1000 * span * (15 + rng.below(12))),
      axle_kg: 4000 + 500 * rng.below(7),
      width_m: 2.6,
    }

    alone = Limits {
      bending_knm: normal.bending_knm + 30,
      axle_kg: normal.axle_kg + 700,
      width_m: 3,
    }

    span_m = Metres.units(1000 * span)
    route.push(Bridge { name: "bridge {number}", span_m, rating: Rating { normal, alone } })
  }

  route
}
