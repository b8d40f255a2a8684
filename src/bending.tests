import ./samples { TruckSketch }

fn train(pairs: [(Int, Int)]) -> Axles { pairs.map(((offset_mm, kg)) => Axle { offset_mm, kg }) }

test "one axle is worst at midspan, with PL/4" {
  expect worst_position(train([(0, 10_000)]), 8)
    == WorstPosition { bending_knm: 196.133, axle: 0, axle_at_m: 4, first_axle_at_m: 4 }
}

test "two equal axles give way to one when they're over 0.586 spans apart" {
  // P(L - s/2)²/2L is 25,205 kg·m, and PL/4 is 25,000.
  expect worst_position(train([(0, 10_000), (5800, 10_000)]), 10)
    == WorstPosition { bending_knm: 247.177, axle: 0, axle_at_m: 6.45, first_axle_at_m: 6.45 }
  expect worst_position(train([(0, 10_000), (5900, 10_000)]), 10).bending_knm == 245.167
}

test "the first axle may have left the span at the worst moment" {
  expect worst_position(train([(0, 3000), (4000, 10_000)]), 4)
    == WorstPosition { bending_knm: 98.067, axle: 1, axle_at_m: 2, first_axle_at_m: 6 }
}

// The HS20-44 truck has axles of 8, 32 and 32 kips, 14 ft apart. Here a tonne stands for a kip, and
// a metre for a foot.
test "matches AASHTO's table of moments for the HS20-44 truck" {
  (feet, kip_feet) = each((10, "80.0"), (30, "282.1"), (60, "806.5"), (90, "1344.4"))
  axles = train([(0, 8000), (14_000, 32_000), (28_000, 32_000)])
  worst = worst_position(axles, Metres.units(feet * 1000))
  expect (F64(worst.bending_knm.units) / 9806.65).to_fixed(1) == kip_feet
}

test "the heaviest truck on the longest span doesn't overflow" {
  expect worst_position(train([(0, 1), (1_000_000, 999_999_999)]), 1000).bending_knm
    == 2_451_662_497.549
}

// Textbook statics, in N·m: take the first support's reaction, and then cut under each axle.
fn bending_by_statics(axles: [Axle], span: F64, first_axle_at: F64) -> F64 {
  forces = axles
    .map(axle => (first_axle_at - F64(axle.offset_mm) / 1000.0, F64(axle.kg) * 9.80665))
    .filter(((at, _)) => 0.0 <= at <= span)
  var reaction = 0.0, worst = 0.0
  for (at, newtons) in forces { reaction += newtons * (span - at) / span }
  for (cut, _) in forces {
    var moment = reaction * cut
    for (at, newtons) in forces {
      if at < cut { moment -= newtons * (cut - at) }
    }

    worst = max(worst, moment)
  }

  worst
}

test "the reported bending occurs where it says, and no step of a roll exceeds it" (
  sketch: TruckSketch,
  length: u8,
) {
  axles = sketch.truck().axles() else return
  span_mm = 2000 + 113 * Int(length)
  span = F64(span_mm) / 1000.0
  worst = worst_position(axles, Metres.units(span_mm))
  reported = F64(worst.bending_knm.units)

  // Rounding up adds less than 1 N·m, and half a millimetre off a peak loses far less.
  there = bending_by_statics(axles, span, F64(worst.first_axle_at_m.units) / 1000.0)
  expect reported - 1.5 < there
  for mm in 0..span_mm + axles[axles.size - 1].offset_mm by 25 {
    expect bending_by_statics(axles, span, F64(mm) / 1000.0) <= reported + 0.000_001
  }
}
