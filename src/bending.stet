// Rolls a truck's axles over a simple span, and finds where they bend it most.
//
// The worst bending is always under an axle. While the same run of neighbouring axles is on the
// span, the bending under one of them is a parabola in the truck's position. So the answer is the
// highest of those parabolas' peaks, and there's no step size that could miss it. A peak may put
// one of its run off the span, or another axle on it, but either only makes it an underestimate.
pub module

import ./trucks { Axle, Axles }
import ./units { KilonewtonMetres, Length, Metres }

part proofs/bending

// Standard gravity is 9.80665 m/s², so 100,000,000 kg·mm is exactly 980,665 N·m.
const newton_metres = 980_665
const kilogram_mm = 100_000_000

// Places are measured from the support that the truck reaches first, to the nearest millimetre.
pub data WorstPosition {
  bending_knm: KilonewtonMetres,  // rounded up
  axle: Size,                     // the index of the axle that it's under
  axle_at_m: Metres,
  first_axle_at_m: Metres,  // may be past the far support
}

// Neighbouring axles, with their moments about one of them, which is called the pivot.
data Run { kg: Int, ahead_kg_mm: Int = 0, behind_kg_mm: Int = 0 }

// The textbook influence line: the bending at `section` from 1 kg at `at`, times the span.
pub spec fn influence(span: Int, section: Int, at: Int) -> Int {
  if at < 0 or at > span { return 0 }
  if at <= section { at * (span - section) } else { section * (span - at) }
}

// A section of the span, while the first axle is at `lead`. Both are in 1/`parts` mm, so the
// claims aren't tied to any step size.
pub spec data Spot { parts: Int, section: Int, lead: Int }

// The bending at the spot in kg·mm, times the span and the square of its parts.
pub spec fn bending_at(axles: [Axle], span: Int, spot: Spot) -> Int {
  axles.sum(
    axle => axle.kg
      * influence(span * spot.parts, spot.section, spot.lead - axle.offset_mm * spot.parts)
  )
}

// The spot is on the span, and is bent by more than `nm` N·m.
pub spec fn bends_beyond(axles: [Axle], span: Int, spot: Spot, nm: Int) -> Bool {
  opaque
  spot.parts >= 1
    and 0 <= spot.section <= span * spot.parts
    and bending_at(axles, span, spot) * 980_665 > nm * span * spot.parts * spot.parts * 100_000_000
}

// Wherever the truck is on its way, no part of the span is bent by more than `nm` N·m.
pub spec fn never_bends_beyond(axles: [Axle], span: Int, nm: Int) -> Bool {
  every spot: Spot { not bends_beyond(axles, span, spot, nm) }
}

// The spot is right under this axle, which is within half a millimetre of `mm`.
pub spec fn Spot.is_under(self, axle: Axle, mm: Int) -> Bool {
  opaque
  @lead == @section + axle.offset_mm * @parts and -@parts <= 2 * (@section - mm * @parts) <= @parts
}

// Under this axle, when it's at `mm` to the nearest millimetre, the bending rounds up to `nm` or
// more.
pub spec fn reaches(axles: [Axle], span: Int, axle: Axle, mm: Int, nm: Int) -> Bool {
  opaque
  any spot: Spot {
    spot.is_under(axle, mm) and bends_beyond(axles, span, spot, nm - 1)
  }
}

// The same axles in the same places, with no more weight on any.
pub spec fn is_no_heavier(light: [Axle], heavy: [Axle]) -> Bool {
  light.size == heavy.size and every at, axle in light {
    axle.offset_mm == heavy[at].offset_mm and axle.kg <= heavy[at].kg
  }
}

pub fn worst_position(axles: Axles, span_m: Length) -> WorstPosition {
  // No position of the truck bends the span more than the worst that's reported.
  claim never_bends_beyond(axles, span_m.units, result.bending_knm.units)

  // That worst is really reached, under the axle and at the place that are reported.
  claim if axles.size > 0 {
    result.axle < axles.size
      and result.first_axle_at_m.units == result.axle_at_m.units + axles[result.axle].offset_mm
      and reaches(
        axles,
        span_m.units,
        axles[result.axle],
        result.axle_at_m.units,
        result.bending_knm.units,
      )
  }

  // So comparing it with a limit is the same as comparing every position with that limit.
  claim every limit: Int {
    if limit >= 0 {
      (result.bending_knm.units <= limit) == never_bends_beyond(axles, span_m.units, limit)
    }
  } by {
    if axles.size > 0 {
      // A limit below the reported worst is broken at the reported place.
      only_higher_limits_hold(
        axles,
        span_m.units,
        axles[result.axle],
        result.axle_at_m.units,
        result.bending_knm.units,
        limit,
      )
    }
  }

  span = span_m.units
  var worst = WorstPosition { bending_knm: 0, axle: 0, axle_at_m: 0, first_axle_at_m: 0 }
  for pivot, axle in axles {
    invariant if pivot == 0 {
      worst.bending_knm == 0
    } else {
      worst.axle < axles.size
        and worst.first_axle_at_m.units == worst.axle_at_m.units + axles[worst.axle].offset_mm
        and reaches(axles, span, axles[worst.axle], worst.axle_at_m.units, worst.bending_knm.units)
    }

    run = worst_run(axles, pivot, span)
    bending_knm = KilonewtonMetres.units(run.peak_nm(span))
    if bending_knm > worst.bending_knm {
      axle_at_m = Metres.units(run.peak_at_mm(span))
      first_axle_at_m = axle_at_m + Metres.units(axle.offset_mm)
      worst = WorstPosition { bending_knm, axle: pivot, axle_at_m, first_axle_at_m }
    }
  }

  proof peaks_cover_every_position(axles, span, worst.bending_knm.units)
  worst
}

// Of the runs around `pivot`, the one with the highest peak.
fn worst_run(axles: Axles, pivot: Size, span: Int) -> Run {
  require pivot < axles.size and span > 0
  claim covers_runs(axles, pivot, 0, span, result.exact_peak(span))
  claim result.is_reached(axles, pivot, span) and result.exact_peak(span) > 0

  pivot_mm = axles[pivot].offset_mm
  var front = Run { kg: 0 }, worst = Run { kg: axles[pivot].kg }
  var worst_nm = worst.peak_nm(span)
  proof peak_is_reached(axles, pivot, pivot, pivot, span, worst)
  proof one_axle_bends(axles[pivot].kg, span)
  for first in reverse 0..pivot + 1 {
    invariant worst.is_reached(axles, pivot, span) and worst_nm > 0
    invariant front.kg == weight(axles[first..pivot + 1]) and front.behind_kg_mm == 0
    invariant front.ahead_kg_mm == -moment(axles[first..pivot + 1], pivot_mm)

    // No run that has been tried so far peaks above the worst one.
    invariant covers_runs(axles, pivot, first, span, worst_nm)

    ahead_mm = pivot_mm - axles[first].offset_mm
    if ahead_mm > span { break }
    front.kg += axles[first].kg
    front.ahead_kg_mm += axles[first].kg * ahead_mm

    var run = front
    for last in pivot..axles.size {
      invariant run.kg == weight(axles[first..max(last, pivot + 1)])
      invariant run.behind_kg_mm == moment(axles[pivot..last], pivot_mm)
      invariant worst_nm == worst.exact_peak(span)
      invariant covers_runs(axles, pivot, first + 1, span, worst_nm)
      invariant every done in pivot..last { run_peak(axles, first, pivot, done, span) <= worst_nm }

      behind_mm = axles[last].offset_mm - pivot_mm
      if ahead_mm + behind_mm > span { break }
      if last > pivot { run.kg += axles[last].kg }
      run.behind_kg_mm += axles[last].kg * behind_mm
      peak_nm = run.peak_nm(span)
      proof peak_is_reached(axles, first, pivot, last, span, run)
      if peak_nm > worst_nm { (worst, worst_nm) = (run, peak_nm) }
    }
  }

  worst
}

// With the pivot at x, the bending under it, times the span, is
//     kg·x·(span - x) - ahead·x - behind·(span - x)  =  -kg·x² + slope·x - behind·span.
fn Run.slope(self, span: Int) -> i128 { i128(@kg) * span - @ahead_kg_mm + @behind_kg_mm }

fn Run.peak_at_mm(self, span: Int) -> Int {
  claim if @kg > 0 { result == @exact_peak_at(span) }

  Int((@slope(span) + @kg) / (2 * @kg))
}

// Rounding up to a whole N·m, the unit that limits are given in, changes no comparison with one.
fn Run.peak_nm(self, span: Int) -> Int {
  require @kg > 0 and span > 0
  claim result == @exact_peak(span)

  slope = @slope(span)
  scale = 4 * i128(@kg) * span
  numerator = (slope * slope - scale * @behind_kg_mm) * newton_metres
  denominator = scale * kilogram_mm
  Int((numerator + denominator - 1).floor_div(denominator))
}
