// Why the highest peak of any run is at least the bending in every position, and is itself reached.
part of bending

spec fn weight(axles: [Axle]) -> Int { axles.sum(axle => axle.kg) }

// The axles' moment about a point on the truck. It's positive for those behind the point.
spec fn moment(axles: [Axle], point: Int) -> Int {
  axles.sum(axle => axle.kg * (axle.offset_mm - point))
}

// The same in 1/`parts` mm.
spec fn fine_moment(axles: [Axle], parts: Int, point: Int) -> Int {
  axles.sum(axle => axle.kg * (axle.offset_mm * parts - point))
}

spec fn parabola(kg: Int, ahead: Int, behind: Int, span: Int, x: Int) -> Int {
  kg * x * (span - x) - ahead * x - behind * (span - x)
}

spec fn peak(kg: Int, ahead: Int, behind: Int, span: Int) -> Int {
  opaque
  if kg <= 0 or span <= 0 { return 0 }
  slope = kg * span - ahead + behind
  scale = 4 * kg * span
  denominator = scale * kilogram_mm
  ((slope * slope - scale * behind) * newton_metres + denominator - 1).floor_div(denominator)
}

spec fn Run.exact_peak(self, span: Int) -> Int { peak(@kg, @ahead_kg_mm, @behind_kg_mm, span) }

spec fn Run.exact_peak_at(self, span: Int) -> Int {
  if @kg <= 0 {
    0
  } else {
    (@kg * span - @ahead_kg_mm + @behind_kg_mm + @kg) / (2 * @kg)
  }
}

spec fn Run.is_reached(self, axles: [Axle], pivot: Int, span: Int) -> Bool {
  0 <= pivot < axles.size
    and @kg > 0
    and reaches(axles, span, axles[pivot], @exact_peak_at(span), @exact_peak(span))
}

spec fn run_peak(axles: [Axle], first: Int, pivot: Int, last: Int, span: Int) -> Int {
  if not 0 <= first <= pivot <= last < axles.size { return 0 }
  point = axles[pivot].offset_mm
  ahead = -moment(axles[first..pivot + 1], point)
  peak(weight(axles[first..last + 1]), ahead, moment(axles[pivot..last + 1], point), span)
}

// No run around `pivot` that starts at `from` or later, and fits on the span, peaks above `nm`.
spec fn covers_runs(axles: [Axle], pivot: Int, from: Int, span: Int, nm: Int) -> Bool {
  every first in from..pivot + 1 {
    every last in pivot..axles.size {
      if fits(axles, first, last, span) { run_peak(axles, first, pivot, last, span) <= nm }
    }
  }
}

spec fn fits(axles: [Axle], first: Int, last: Int, span: Int) -> Bool {
  0 <= first <= last < axles.size and axles[last].offset_mm - axles[first].offset_mm <= span
}

spec fn is_in_order(axles: [Axle]) -> Bool {
  every j in 0..axles.size {
    every i in 0..j { axles[i].offset_mm <= axles[j].offset_mm }
  }
}

// How many axles are ahead of a point on the truck.
spec fn count_ahead(axles: [Axle], parts: Int, point: Int) -> Int {
  opaque

  claim 0 <= result <= axles.size
  claim every i in 0..result { axles[i].offset_mm * parts < point }
  claim if is_in_order(axles) and parts >= 1 {
    every i in result..axles.size { axles[i].offset_mm * parts >= point }
  }

  axles.find_where(axle => axle.offset_mm * parts >= point) else axles.size
}

// The parabola with every length in 1/`parts` mm.
spec fn fine_parabola(kg: Int, ahead: Int, behind: Int, span: Int, parts: Int, x: Int) -> Int {
  parabola(kg, ahead * parts, behind * parts, span * parts, x)
}

proof fn peak_is_highest(kg: Int, ahead: Int, behind: Int, span: Int, parts: Int, x: Int, nm: Int) {
  require kg > 0 and span > 0 and peak(kg, ahead, behind, span) <= nm
  claim fine_parabola(kg, ahead, behind, span, parts, x) * newton_metres
    <= nm * span * parts * parts * kilogram_mm

  slope = kg * span - ahead + behind
  top = slope * slope - 4 * kg * span * behind
  height = fine_parabola(kg, ahead, behind, span, parts, x)
  gap = slope * parts - 2 * kg * x

  // This completes the square.
  prove top * (parts * parts) - 4 * kg * height == gap * gap
  prove gap * gap >= 0
  highest = peak(kg, ahead, behind, span)
  prove top * newton_metres <= highest * (4 * kg * span * kilogram_mm)
  multiply(top * newton_metres, nm * (4 * kg * span * kilogram_mm), parts * parts)
}

proof fn multiply(low: Int, high: Int, factor: Int) {
  claim if low <= high and factor >= 0 { low * factor <= high * factor }
}

proof fn moment_moves(axles: [Axle], parts: Int, from: Int, to: Int) {
  claim fine_moment(axles, parts, to)
    == fine_moment(axles, parts, from) + (from - to) * weight(axles)

  if axles.size > 0 { moment_moves(axles[..axles.size - 1], parts, from, to) }
}

proof fn moment_scales(axles: [Axle], parts: Int, point: Int) {
  claim fine_moment(axles, parts, point * parts) == moment(axles, point) * parts

  if axles.size > 0 { moment_scales(axles[..axles.size - 1], parts, point) }
}

// How far an axle is from the first support.
spec fn Spot.place_of(self, axle: Axle) -> Int { @lead - axle.offset_mm * @parts }

// The bending at the spot, if these axles are on the span, on each side of its section.
spec fn between(ahead: [Axle], behind: [Axle], span: Int, spot: Spot) -> Int {
  point = spot.lead - spot.section
  parabola(
    weight(ahead) + weight(behind),
    -fine_moment(ahead, spot.parts, point),
    fine_moment(behind, spot.parts, point),
    span * spot.parts,
    spot.section,
  )
}

spec fn Spot.is_on(self, span: Int) -> Bool { @parts >= 1 and 0 <= @section <= span * @parts }

proof fn never_lifts(axles: [Axle], span: Int, spot: Spot) {
  require spot.is_on(span)
  claim bending_at(axles, span, spot) >= 0

  if axles.last() is some(axle) { never_lifts(axles[..axles.size - 1], span, spot) }
}

proof fn off_the_span(axles: [Axle], span: Int, spot: Spot) {
  require every axle in axles { not 0 <= spot.place_of(axle) <= span * spot.parts }
  claim bending_at(axles, span, spot) == 0

  if axles.size > 0 { off_the_span(axles[..axles.size - 1], span, spot) }
}

// The parabola counts an axle that's off the span as lifting it, so it's never an overestimate.
proof fn ahead_of_section(axles: [Axle], span: Int, spot: Spot) {
  require spot.is_on(span) and every axle in axles { spot.place_of(axle) >= spot.section }
  claim bending_at(axles, span, spot) >= between(axles, [], span, spot)
  claim if every axle in axles { spot.place_of(axle) <= span * spot.parts } {
    bending_at(axles, span, spot) == between(axles, [], span, spot)
  }

  if axles.last() is some(axle) {
    rest = axles[..axles.size - 1]
    ahead_of_section(rest, span, spot)
    line = spot.section * (span * spot.parts - spot.place_of(axle))
    real = influence(span * spot.parts, spot.section, spot.place_of(axle))
    prove real >= line and if spot.place_of(axle) <= span * spot.parts { real == line }
    multiply(line, real, axle.kg)
  }
}

proof fn behind_section(axles: [Axle], span: Int, spot: Spot) {
  require spot.is_on(span) and every axle in axles { spot.place_of(axle) <= spot.section }
  claim bending_at(axles, span, spot) >= between([], axles, span, spot)
  claim if every axle in axles { spot.place_of(axle) >= 0 } {
    bending_at(axles, span, spot) == between([], axles, span, spot)
  }

  if axles.last() is some(axle) {
    rest = axles[..axles.size - 1]
    behind_section(rest, span, spot)
    line = spot.place_of(axle) * (span * spot.parts - spot.section)
    real = influence(span * spot.parts, spot.section, spot.place_of(axle))
    multiply(line, real, axle.kg)
  }
}

proof fn in_four_parts(axles: [Axle], first: Int, split: Int, end: Int, span: Int, spot: Spot) {
  require 0 <= first <= split <= end <= axles.size
  claim bending_at(axles, span, spot)
    == bending_at(axles[..first], span, spot)
      + bending_at(axles[first..split], span, spot)
      + bending_at(axles[split..end], span, spot)
      + bending_at(axles[end..], span, spot)
  claim between(axles[first..split], axles[split..end], span, spot)
    == between(axles[first..split], [], span, spot) + between([], axles[split..end], span, spot)
}

// How fast the bending changes as the truck rolls on.
spec fn drift(ahead: [Axle], behind: [Axle], span: Int, spot: Spot) -> Int {
  weight(behind) * (span * spot.parts - spot.section) - weight(ahead) * spot.section
}

proof fn slide(ahead: [Axle], behind: [Axle], span: Int, from: Spot, to: Spot) {
  require to.parts == from.parts and to.section == from.section
  require (from.lead <= to.lead and drift(ahead, behind, span, from) >= 0)
    or (to.lead <= from.lead and drift(ahead, behind, span, from) <= 0)
  claim between(ahead, behind, span, from) <= between(ahead, behind, span, to)

  moment_moves(ahead, from.parts, from.lead - from.section, to.lead - to.section)
  moment_moves(behind, from.parts, from.lead - from.section, to.lead - to.section)
  gain = (to.lead - from.lead) * drift(ahead, behind, span, from)

  // The bending changes in a straight line as the truck rolls.
  prove between(ahead, behind, span, to) == between(ahead, behind, span, from) + gain
}

// With an axle on the section, the bending is a point on that run's parabola.
proof fn under_pivot(
  axles: [Axle],
  first: Int,
  split: Int,
  end: Int,
  pivot: Int,
  span: Int,
  spot: Spot,
) {
  require 0 <= first <= pivot < end <= axles.size and pivot <= split <= pivot + 1
  require spot.place_of(axles[pivot]) == spot.section

  spec point = axles[pivot].offset_mm
  claim between(axles[first..split], axles[split..end], span, spot) == fine_parabola(
    weight(axles[first..end]),
    -moment(axles[first..pivot + 1], point),
    moment(axles[pivot..end], point),
    span,
    spot.parts,
    spot.section,
  )

  moment_scales(axles[first..split], spot.parts, point)
  moment_scales(axles[split..end], spot.parts, point)
}

proof fn peaks_cover(axles: [Axle], span: Int, nm: Int, spot: Spot) {
  require is_in_order(axles) and span > 0 and nm >= 0 and spot.is_on(span)
  require every pivot in 0..axles.size { covers_runs(axles, pivot, 0, span, nm) }
  claim not bends_beyond(axles, span, spot, nm)

  // The axles on the span are first..end, and those before `split` have passed the section.
  first = count_ahead(axles, spot.parts, spot.lead - span * spot.parts)
  split = count_ahead(axles, spot.parts, spot.lead - spot.section)
  end = count_ahead(axles, spot.parts, spot.lead + 1)
  (ahead, behind) = (axles[first..split], axles[split..end])
  prove bending_at(axles, span, spot) == between(ahead, behind, span, spot) by {
    in_four_parts(axles, first, split, end, span, spot)
    off_the_span(axles[..first], span, spot)
    ahead_of_section(ahead, span, spot)
    behind_section(behind, span, spot)
    off_the_span(axles[end..], span, spot)
  }

  if first < end {
    // Roll the truck whichever way bends the section more, until an axle is on it.
    is_onward = split == first or (split < end and drift(ahead, behind, span, spot) >= 0)
    pivot = if is_onward { split } else { split - 1 }
    point = axles[pivot].offset_mm
    rolled = Spot { ..spot, lead: spot.section + point * spot.parts }
    slide(ahead, behind, span, spot, rolled)
    prove run_peak(axles, first, pivot, end - 1, span) <= nm
    under_pivot(axles, first, split, end, pivot, span, rolled)
    peak_is_highest(
      weight(axles[first..end]),
      -moment(axles[first..pivot + 1], point),
      moment(axles[pivot..end], point),
      span,
      spot.parts,
      spot.section,
      nm,
    )
  }
}

proof fn peaks_cover_every_position(axles: [Axle], span: Int, nm: Int) {
  require every i in 1..axles.size { axles[i - 1].offset_mm <= axles[i].offset_mm }
  require span > 0 and nm >= 0
  require every pivot in 0..axles.size { covers_runs(axles, pivot, 0, span, nm) }
  claim never_bends_beyond(axles, span, nm)

  prove every spot: Spot { not bends_beyond(axles, span, spot, nm) } by {
    if spot.is_on(span) { peaks_cover(axles, span, nm, spot) }
  }
}

proof fn one_axle_bends(kg: Int, span: Int) {
  require kg > 0 and span > 0
  claim peak(kg, 0, 0, span) > 0
}

// The parabola's top is at slope / 2·kg, and less than 1 N·m below the rounded peak.
proof fn top_is_near_peak(kg: Int, ahead: Int, behind: Int, span: Int) {
  require kg > 0 and span > 0
  claim fine_parabola(kg, ahead, behind, span, 2 * kg, kg * span - ahead + behind) * newton_metres
    > (peak(kg, ahead, behind, span) - 1) * span * (2 * kg) * (2 * kg) * kilogram_mm

  slope = kg * span - ahead + behind
  top = slope * slope - 4 * kg * span * behind
  below = (peak(kg, ahead, behind, span) - 1) * (4 * kg * span * kilogram_mm)
  prove below < top * newton_metres
}

proof fn moment_is_bounded(axles: [Axle], point: Int, low: Int, high: Int) {
  require every axle in axles { low <= axle.offset_mm - point <= high }
  claim low * weight(axles) <= moment(axles, point) <= high * weight(axles)

  if axles.last() is some(axle) { moment_is_bounded(axles[..axles.size - 1], point, low, high) }
}

// With the pivot on the section, the whole truck bends it at least as much as one run's parabola.
proof fn run_underestimates(
  axles: [Axle],
  first: Int,
  pivot: Int,
  end: Int,
  span: Int,
  spot: Spot,
) {
  require is_in_order(axles) and 0 <= first <= pivot < end <= axles.size
  require spot.is_on(span) and spot.place_of(axles[pivot]) == spot.section
  claim bending_at(axles, span, spot) >= between(axles[first..pivot], axles[pivot..end], span, spot)

  in_four_parts(axles, first, pivot, end, span, spot)
  never_lifts(axles[..first], span, spot)
  ahead_of_section(axles[first..pivot], span, spot)
  behind_section(axles[pivot..end], span, spot)
  never_lifts(axles[end..], span, spot)
}

proof fn peak_is_reached(axles: [Axle], first: Int, pivot: Int, last: Int, span: Int, run: Run) {
  require is_in_order(axles) and span > 0
  require fits(axles, first, last, span) and first <= pivot <= last
  require run.kg == weight(axles[first..last + 1])
  require run.ahead_kg_mm == -moment(axles[first..pivot + 1], axles[pivot].offset_mm)
  require run.behind_kg_mm == moment(axles[pivot..last + 1], axles[pivot].offset_mm)
  claim run.is_reached(axles, pivot, span)

  point = axles[pivot].offset_mm
  section = run.kg * span - run.ahead_kg_mm + run.behind_kg_mm
  spot = Spot { parts: 2 * run.kg, section, lead: section + point * (2 * run.kg) }
  prove spot.is_on(span) by {
    moment_is_bounded(axles[first..pivot + 1], point, -span, 0)
    moment_is_bounded(axles[pivot..last + 1], point, 0, span)
    prove weight(axles[first..pivot + 1]) <= run.kg and weight(axles[pivot..last + 1]) <= run.kg
  }

  prove spot.is_under(axles[pivot], run.exact_peak_at(span))
  prove bends_beyond(axles, span, spot, run.exact_peak(span) - 1) by {
    run_underestimates(axles, first, pivot, last + 1, span, spot)
    under_pivot(axles, first, pivot, last + 1, pivot, span, spot)
    top_is_near_peak(run.kg, run.ahead_kg_mm, run.behind_kg_mm, span)
  }
}

// The reported bending really occurs, so the truck breaks any limit below it.
proof fn only_higher_limits_hold(
  axles: [Axle],
  span: Int,
  axle: Axle,
  mm: Int,
  nm: Int,
  limit: Int,
) {
  require span > 0 and reaches(axles, span, axle, mm, nm)
  claim if limit < nm { not never_bends_beyond(axles, span, limit) }
}

proof fn lighter_bends_spot_less(light: [Axle], heavy: [Axle], span: Int, spot: Spot) {
  require is_no_heavier(light, heavy) and spot.is_on(span)
  claim bending_at(light, span, spot) <= bending_at(heavy, span, spot)

  if light.size > 0 {
    last = light.size - 1
    lighter_bends_spot_less(light[..last], heavy[..last], span, spot)
    share = influence(span * spot.parts, spot.section, spot.place_of(light[last]))
    multiply(light[last].kg, heavy[last].kg, share)
  }
}

pub proof fn lighter_bends_less(light: [Axle], heavy: [Axle], span: Int, nm: Int) {
  require is_no_heavier(light, heavy)
  claim if never_bends_beyond(heavy, span, nm) { never_bends_beyond(light, span, nm) }

  prove every spot: Spot {
    if bends_beyond(light, span, spot, nm) { bends_beyond(heavy, span, spot, nm) }
  } by {
    lighter_bends_spot_less(light, heavy, span, spot)
  }
}
