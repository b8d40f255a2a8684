import ./samples { TruckSketch, crate, lorry }

fn loads(truck: Truck) -> List<Int>? { (try truck.axles()).map(axle => axle.kg) }

test "cargo is shared by the lever rule" {
  expect loads(lorry([])) == [3000, 2000]
  expect loads(lorry([crate(1000, 0)])) == [4000, 2000]
  expect loads(lorry([crate(1000, 3)])) == [3250, 2750]
  expect loads(lorry([Cargo { ..crate(50, 3), count: 20 }, crate(400, 2)])) == [3450, 2950]
}

test "overhanging cargo lightens the far axle" {
  expect loads(lorry([crate(1000, 5)])) == [2750, 3250]
  expect loads(lorry([crate(1000, -1)])) == [4250, 1750]
}

test "a truck that would tip has no axle loads" {
  expect loads(lorry([crate(2999, 8)])) == [1, 7998]
  expect loads(lorry([crate(3000, 8)])) is none
  expect loads(lorry([crate(2000, -4)])) is none
  expect loads(lorry([crate(999_995_000, -1000)])) is none
}

test "a group shares its load, and no odd kilogram is lost" {
  truck = Truck {
    ..lorry([crate(1002, 3.5)]),
    axle_spacings_m: [2, 3, 2],
    front_axles: 2,
    empty_axle_kg: [3000, 3000, 2000, 2000],
  }

  expect loads(truck) == [3250, 3251, 2250, 2251]
  expect truck.offsets_mm() == [0, 2000, 5000, 7000]
}

test "half a kilogram goes to the rear, even from a share that is negative" {
  expect loads(lorry([crate(1, 2)])) == [3000, 2001]
  expect loads(lorry([crate(1, 1.999)])) == [3001, 2000]
  expect loads(lorry([crate(1, -2)])) == [3001, 2000]
  expect loads(lorry([crate(1, -2.001)])) == [3002, 1999]
}

test "a group that is lightened shares that too" {
  // The crate is a quarter of the wheelbase ahead, which takes 101 kg off the rear group.
  truck = Truck {
    ..lorry([crate(404, -1)]),
    axle_spacings_m: [3, 2],
    empty_axle_kg: [3000, 2000, 2000],
  }

  expect loads(truck) == [3505, 1949, 1950]
}

test "the axles balance the cargo, to within a kilogram each" (sketch: TruckSketch) {
  truck = sketch.truck()
  axles = truck.axles() else return
  var unbalanced = truck.cargo.sum(item => item.count * item.each_kg * item.at_m.units)
  for at, axle in axles {
    unbalanced -= (axle.kg - truck.empty_axle_kg[at]) * axle.offset_mm
  }

  expect unbalanced.abs() <= axles.sum(axle => axle.offset_mm)
  expect axles.sum(axle => axle.kg) == truck.total_kg()
}
