import ./samples { TruckSketch }

fn train(pairs: [(Int, Int)]) -> Axles { pairs.map(((offset_mm, kg)) => Axle { offset_mm, kg }) }

test "one axle is worst at midspan, with PL/4" {
  expect worst_position(train([(0, 10_000)]), 8)
    == WorstPosition { bending_knm: 196.133, axle: 0, axle_at_m: 4, first_axle_at_m: 4 }
}

test "two equal axles give way to one when they're over 0.586 spans apart" {
  // P(L - s/2)²/2L is 25,205 kg·m, and PL/4 is 25,000.
  expect worst_position(train([(0, 10_000), (5800, 10_000)]), 10)
    == WorstPosition { bending_knm: 247.177, axle: 0, axle_at_m: 6.45, first_axle_at_m: 6.45 }
  expect worst_position(train([(0, 10_000), (5900, 10_000)]), 10).bending_knm == 245.167
}

test "the first axle may have left the span at the worst moment" {
  expect worst_position(train([(0, 3000), (4000, 10_000)]), 4)
    == WorstPosition { bending_knm: 98.067, axle: 1, axle_at_m: 2, first_axle_at_m: 6 }
}

// The HS20-44 truck has axles of 8, 32 and 32 kips, 14 ft apart. Here a tonne stands for a kip, and
// a metre for a foot.
test "matches AASHTO's table of moments for the HS20-44 truck" {
  (feet, kip_feet) = each((10, "80.0"), (30, "282.1"), (60, "806.5"), (90, "1344.4"))
  axles = train([(0, 8000), (14_000, 32_000), (28_000, 32_000)])
  worst = worst_position(axles, Metres.units(feet * 1000))
  expect (F64(worst.bending_knm.units) / 9806.65).to_fixed(1) == kip_feet
}

test "the heaviest truck on the longest span doesn't overflow" {
  expect worst_position(train([(0, 1), (1_000_000, 999_999_999)]), 1000).bending_knm
    == 2_451_662_497.549
}

// Textbook statics, in N·m: take the first support's reaction, and then cut the span at `cut`.
fn bending_by_statics(axles: [Axle], span_mm: Int, first_axle_mm: Int, cut_mm: Int) -> F64 {
  (span, cut) = (F64(span_mm) / 1000.0, F64(cut_mm) / 1000.0)
  var reaction = 0.0, behind_cut = 0.0
  for axle in axles {
    at_mm = first_axle_mm - axle.offset_mm
    if not 0 <= at_mm <= span_mm { continue }
    (at, newtons) = (F64(at_mm) / 1000.0, F64(axle.kg) * 9.80665)
    reaction += newtons * (span - at) / span
    if at < cut { behind_cut += newtons * (cut - at) }
  }

  reaction * cut - behind_cut
}

test "a huge load on a short span is worst between two millimetres" {
  axles = train([(0, 500_000)])
  worst = worst_position(axles, 2.113)
  expect worst.bending_knm == 2590.182 and worst.axle_at_m == 1.057
  expect bending_by_statics(axles, 2113, 1057, 1057).to_fixed(1) == "2590180.9"
}

test "the reported bending occurs where it says, and no step of a roll exceeds it" (
  sketch: TruckSketch,
  length: u8,
) {
  // Bending knows nothing of groups, so any of the axles may be far apart.
  var axles: List<Axle> = sketch.truck().axles() else return
  for at in 1..axles.size {
    axles[at].offset_mm = axles[at - 1].offset_mm + sketch.axles[at].spacing_mm(is_in_group: false)
  }

  span_mm = 2000 + 113 * Int(length)
  worst = worst_position(axles, Metres.units(span_mm))
  reported = F64(worst.bending_knm.units)

  // The report prints just the axle and its place, so the truck is set down by those.
  cut_mm = worst.axle_at_m.units
  first_axle_mm = cut_mm + axles[worst.axle].offset_mm
  expect 0 <= cut_mm <= span_mm and worst.first_axle_at_m.units == first_axle_mm

  // Rounding up adds less than 1 N·m, and a weight P that is d off its peak loses Pd²/L.
  newtons = F64(axles.sum(axle => axle.kg)) * 9.80665
  off_peak = newtons * 0.0005 * 0.0005 / (F64(span_mm) / 1000.0)
  expect reported - 1.000_001 - off_peak
    < bending_by_statics(axles, span_mm, first_axle_mm, cut_mm)
    <= reported + 0.000_001
  for mm in 0..span_mm + axles[axles.size - 1].offset_mm by 25 {
    for axle in axles {
      under_mm = mm - axle.offset_mm
      if not 0 <= under_mm <= span_mm { continue }
      expect bending_by_statics(axles, span_mm, mm, under_mm) <= reported + 0.000_001
    }
  }
}
