// Why the highest peak of any run is at least the bending in every position.
part of bending

spec fn weight(axles: [Axle]) -> Int { axles.sum(axle => axle.kg) }

// The axles' moment about a point on the truck. It's positive for those behind the point.
spec fn moment(axles: [Axle], point: Int) -> Int {
  axles.sum(axle => axle.kg * (axle.offset_mm - point))
}

spec fn parabola(kg: Int, ahead: Int, behind: Int, span: Int, x: Int) -> Int {
  kg * x * (span - x) - ahead * x - behind * (span - x)
}

spec fn peak(kg: Int, ahead: Int, behind: Int, span: Int) -> Int {
  opaque
  if kg <= 0 or span <= 0 { return 0 }
  slope = kg * span - ahead + behind
  scale = 4 * kg * span
  denominator = scale * kilogram_mm
  ((slope * slope - scale * behind) * newton_metres + denominator - 1).floor_div(denominator)
}

spec fn Run.exact_peak(self, span: Int) -> Int { peak(@kg, @ahead_kg_mm, @behind_kg_mm, span) }

spec fn run_peak(axles: [Axle], first: Int, pivot: Int, last: Int, span: Int) -> Int {
  if not 0 <= first <= pivot <= last < axles.size { return 0 }
  point = axles[pivot].offset_mm
  ahead = -moment(axles[first..pivot + 1], point)
  peak(weight(axles[first..last + 1]), ahead, moment(axles[pivot..last + 1], point), span)
}

// No run around `pivot` that starts at `from` or later, and fits on the span, peaks above `nm`.
spec fn covers_runs(axles: [Axle], pivot: Int, from: Int, span: Int, nm: Int) -> Bool {
  every first in from..pivot + 1 {
    every last in pivot..axles.size {
      if fits(axles, first, last, span) { run_peak(axles, first, pivot, last, span) <= nm }
    }
  }
}

spec fn fits(axles: [Axle], first: Int, last: Int, span: Int) -> Bool {
  0 <= first <= last < axles.size and axles[last].offset_mm - axles[first].offset_mm <= span
}

spec fn is_in_order(axles: [Axle]) -> Bool {
  every j in 0..axles.size {
    every i in 0..j { axles[i].offset_mm <= axles[j].offset_mm }
  }
}

proof fn offsets_rise(axles: [Axle]) {
  require every i in 1..axles.size { axles[i - 1].offset_mm <= axles[i].offset_mm }
  claim is_in_order(axles)
}

// How many axles are ahead of a point on the truck.
spec fn count_ahead(axles: [Axle], point: Int) -> Int {
  opaque

  claim 0 <= result <= axles.size
  claim every i in 0..result { axles[i].offset_mm < point }
  claim if is_in_order(axles) {
    every i in result..axles.size { axles[i].offset_mm >= point }
  }

  axles.find_where(axle => axle.offset_mm >= point) else axles.size
}

proof fn peak_is_highest(kg: Int, ahead: Int, behind: Int, span: Int, x: Int, nm: Int) {
  require kg > 0 and span > 0 and peak(kg, ahead, behind, span) <= nm
  claim parabola(kg, ahead, behind, span, x) * newton_metres <= nm * span * kilogram_mm

  slope = kg * span - ahead + behind
  top = slope * slope - 4 * kg * span * behind
  height = parabola(kg, ahead, behind, span, x)
  gap = slope - 2 * kg * x

  // This completes the square.
  prove top - 4 * kg * height == gap * gap
  prove gap * gap >= 0
  highest = peak(kg, ahead, behind, span)
  prove top * newton_metres <= highest * (4 * kg * span * kilogram_mm)
}

proof fn moment_moves(axles: [Axle], from: Int, to: Int) {
  claim moment(axles, to) == moment(axles, from) + (from - to) * weight(axles)

  if axles.size > 0 { moment_moves(axles[..axles.size - 1], from, to) }
}

proof fn off_the_span(axles: [Axle], span: Int, x: Int, lead: Int) {
  require every axle in axles { not 0 <= lead - axle.offset_mm <= span }
  claim bending_at(axles, span, x, lead) == 0

  if axles.size > 0 { off_the_span(axles[..axles.size - 1], span, x, lead) }
}

proof fn ahead_of_section(axles: [Axle], span: Int, x: Int, lead: Int) {
  require x >= 0 and every axle in axles { x < lead - axle.offset_mm <= span }
  claim bending_at(axles, span, x, lead)
    == parabola(weight(axles), -moment(axles, lead - x), 0, span, x)

  if axles.size > 0 { ahead_of_section(axles[..axles.size - 1], span, x, lead) }
}

proof fn behind_section(axles: [Axle], span: Int, x: Int, lead: Int) {
  require x <= span and every axle in axles { 0 <= lead - axle.offset_mm <= x }
  claim bending_at(axles, span, x, lead)
    == parabola(weight(axles), 0, moment(axles, lead - x), span, x)

  if axles.size > 0 { behind_section(axles[..axles.size - 1], span, x, lead) }
}

// The bending at x, under a point of the truck that has these axles on each side of it.
spec fn between(ahead: [Axle], behind: [Axle], point: Int, span: Int, x: Int) -> Int {
  parabola(weight(ahead) + weight(behind), -moment(ahead, point), moment(behind, point), span, x)
}

// How fast that changes as the point moves back.
spec fn drift(ahead: [Axle], behind: [Axle], span: Int, x: Int) -> Int {
  weight(behind) * (span - x) - weight(ahead) * x
}

proof fn slide(ahead: [Axle], behind: [Axle], from: Int, to: Int, span: Int, x: Int) {
  require (from <= to and drift(ahead, behind, span, x) >= 0)
    or (to <= from and drift(ahead, behind, span, x) <= 0)
  claim between(ahead, behind, from, span, x) <= between(ahead, behind, to, span, x)

  moment_moves(ahead, from, to)
  moment_moves(behind, from, to)
  gain = (to - from) * drift(ahead, behind, span, x)
  prove gain >= 0

  // The bending changes in a straight line as the point moves.
  prove between(ahead, behind, to, span, x) == between(ahead, behind, from, span, x) + gain
}

// With an axle on the section, the bending is a point on that run's parabola.
proof fn under_pivot(
  axles: [Axle],
  first: Int,
  split: Int,
  end: Int,
  pivot: Int,
  span: Int,
  x: Int,
  nm: Int,
) {
  require 0 <= first <= pivot < end <= axles.size and pivot <= split <= pivot + 1
  require span > 0 and run_peak(axles, first, pivot, end - 1, span) <= nm
  claim between(axles[first..split], axles[split..end], axles[pivot].offset_mm, span, x)
      * newton_metres
    <= nm * span * kilogram_mm

  point = axles[pivot].offset_mm
  kg = weight(axles[first..end])
  ahead = -moment(axles[first..pivot + 1], point)
  behind = moment(axles[pivot..end], point)
  prove ahead == -moment(axles[first..split], point)
  peak_is_highest(kg, ahead, behind, span, x, nm)
}

proof fn peaks_cover(axles: [Axle], span: Int, nm: Int, x: Int, lead: Int) {
  require is_in_order(axles) and span > 0 and nm >= 0 and 0 <= x <= span
  require every pivot in 0..axles.size { covers_runs(axles, pivot, 0, span, nm) }
  claim bending_at(axles, span, x, lead) * newton_metres <= nm * span * kilogram_mm

  // The axles on the span are first..end, and those before `split` have passed the section.
  first = count_ahead(axles, lead - span)
  split = count_ahead(axles, lead - x)
  end = count_ahead(axles, lead + 1)
  (ahead, behind) = (axles[first..split], axles[split..end])
  prove bending_at(axles, span, x, lead) == between(ahead, behind, lead - x, span, x) by {
    off_the_span(axles[..first], span, x, lead)
    ahead_of_section(ahead, span, x, lead)
    behind_section(behind, span, x, lead)
    off_the_span(axles[end..], span, x, lead)
  }

  if first < end {
    // Roll the truck whichever way bends the section more, until an axle is on it.
    is_back = split == first or (split < end and drift(ahead, behind, span, x) >= 0)
    pivot = if is_back { split } else { split - 1 }
    prove weight(ahead) >= 0 and weight(behind) >= 0
    slide(ahead, behind, lead - x, axles[pivot].offset_mm, span, x)
    prove fits(axles, first, end - 1, span)
    under_pivot(axles, first, split, end, pivot, span, x, nm)
  }
}

proof fn peaks_cover_every_position(axles: [Axle], span: Int, nm: Int) {
  require every i in 1..axles.size { axles[i - 1].offset_mm <= axles[i].offset_mm }
  require span > 0 and nm >= 0
  require every pivot in 0..axles.size { covers_runs(axles, pivot, 0, span, nm) }
  claim never_bends_beyond(axles, span, nm)

  prove every lead: Int {
    every x in 0..=span {
      bending_at(axles, span, x, lead) * newton_metres <= nm * span * kilogram_mm
    }
  } by {
    peaks_cover(axles, span, nm, x, lead)
  }
}
