// Trucks and bridges that several modules' tests share.
import ./bridges { Bridge, Limits, Rating }
import ./trucks { Cargo, Truck }
import ./units { Kilograms, KilonewtonMetres, Metres, Position }

pub fn crate(kg: Kilograms, at_m: Position) -> Cargo { Cargo { name: "crate", each_kg: kg, at_m } }

// Two axles 4 m apart, which carry 3,000 and 2,000 kg when it's empty.
pub fn lorry(take cargo: List<Cargo>) -> Truck {
  Truck {
    name: "lorry",
    width_m: 2.5,
    axle_spacings_m: [4],
    front_axles: 1,
    empty_axle_kg: [3000, 2000],
    cargo,
  }
}

// Only its axle limits matter.
pub fn deck(normal_kg: Kilograms, alone_kg: Kilograms) -> Bridge {
  normal = Limits { bending_knm: 10_000_000, axle_kg: normal_kg, width_m: 4 }
  rating = Rating { normal, alone: Limits { ..normal, axle_kg: alone_kg } }
  Bridge { name: "deck", span_m: 4, rating }
}

// Only its bending limit matters.
pub fn girder(bending_knm: KilonewtonMetres) -> Bridge {
  normal = Limits { bending_knm, axle_kg: 1_000_000, width_m: 4 }
  Bridge { name: "girder", span_m: 20, rating: Rating { normal } }
}

pub fn unrated() -> Bridge { Bridge { name: "unrated", span_m: 4 } }

// Generated values of these types make trucks of a likely size, some with overhanging cargo.
pub data AxleSketch { spacing: u8, weight: u8 }
pub data CargoSketch { count: u8, weight: u8, place: u8 }

pub data TruckSketch {
  axles: [AxleSketch; 6],
  axle_count: u8,
  front_axles: u8,
  cargo: List<CargoSketch>,
}

pub fn TruckSketch.truck(self) -> Truck {
  axles = @axles[..2 + Int(@axle_count) % 5]
  spacings_mm = axles[1..].map(axle => 900 + 17 * Int(axle.spacing))
  bed_mm = spacings_mm.sum() + 3000
  Truck {
    name: "sketch",
    width_m: 2.5,
    axle_spacings_m: spacings_mm.map(mm => Metres.units(mm)),
    front_axles: 1 + Int(@front_axles) % (axles.size - 1),
    empty_axle_kg: axles.map(axle => 1000 + 11 * Int(axle.weight)),
    cargo: @cargo.map(item => Cargo {
      name: "sacks",
      count: (1 + Int(item.count)) % 4,
      each_kg: 50 + 7 * Int(item.weight),
      at_m: Metres.units(Int(item.place) * 997 % bed_mm - 1000),
    }),
  }
}
