// Bridges, their engineers' limits, and the verdict on a truck.
pub module

import ./bending {
  WorstPosition, is_no_heavier, lighter_bends_less, never_bends_beyond, worst_position,
}
import ./trucks { Axle, Axles }
import ./units { Kilograms, KilonewtonMetres, Length }

// The most that one truck may ask of a span. A truck that's exactly at a limit meets it.
pub data Limits { bending_knm: BendingLimit, axle_kg: Kilograms, width_m: Length }

pub type Limit = bending | axle | width
pub type BendingLimit = KilonewtonMetres where it > 0, "must be above 0"

// A kind of crossing that has no limits isn't allowed.
pub data Rating {
  normal: Limits? = none,  // for a truck among other traffic
  alone: Limits? = none,   // for a truck that has the span to itself
}
  where normal is not none or alone is not none, "must have normal or alone limits",
    not are_swapped(normal, alone), "must not have a normal limit above its alone limit"

// One simple span, supported at both ends.
pub data Bridge { name: Text, span_m: Length, rating: Rating? = none }

// These are in order from best to worst.
pub table Verdict | words: Str {
  cross_normally  | "cross normally"
  cross_alone     | "cross alone"
  do_not_cross    | "do not cross"
}

// What a truck asks of a span.
pub data Strain { worst: WorstPosition, heaviest_axle_kg: Int, width_m: Length }

pub data Crossing { verdict: Verdict, strain: Strain }

// Whether this verdict is at least as good as `goal`.
pub fn Verdict.meets(self, goal: Verdict) -> Bool {
  claim result == (self == goal or self == :cross_normally or goal == :do_not_cross)

  Int(self) <= Int(goal)
}

// Swapped limits would send a truck into traffic that the span can only bear alone.
fn are_swapped(normal: Limits?, alone: Limits?) -> Bool {
  (some(low), some(high)) = (normal, alone) else return false
  low.bending_knm > high.bending_knm or low.axle_kg > high.axle_kg or low.width_m > high.width_m
}

// Wherever the truck is on its way across, it keeps to all three limits. This is stated by statics
// alone, so it doesn't depend on how the worst position is found.
pub spec fn is_within(limits: Limits?, axles: [Axle], width_m: Length, span_m: Length) -> Bool {
  limits is some(most)
    and never_bends_beyond(axles, span_m.units, most.bending_knm.units)
    and axles.all(axle => axle.kg <= most.axle_kg)
    and width_m <= most.width_m
}

// The engineer's limits allow a crossing that's at least as good as `goal`.
pub spec fn Bridge.allows(self, axles: [Axle], width_m: Length, goal: Verdict) -> Bool {
  goal == :do_not_cross
    or is_within(@rating?.normal, axles, width_m, @span_m)
    or (goal == :cross_alone and is_within(@rating?.alone, axles, width_m, @span_m))
}

pub fn Bridge.judge(self, axles: Axles, width_m: Length) -> Crossing {
  spec meets_normal = is_within(@rating?.normal, axles, width_m, @span_m)
  spec meets_alone = is_within(@rating?.alone, axles, width_m, @span_m)

  // A bridge with no rating is never declared passable.
  claim if @rating is none { result.verdict == :do_not_cross }

  // A truck gets the best kind of crossing whose three limits it meets.
  claim (result.verdict == :cross_normally) == meets_normal
  claim (result.verdict == :cross_alone) == (meets_alone and not meets_normal)

  // A truck that's too much for the span even by itself is never sent across in any way.
  claim if @rating?.alone is not none and not meets_alone { result.verdict == :do_not_cross }

  // The figures that are reported are the ones that were judged.
  claim result.strain.worst == worst_position(axles, @span_m)
  claim result.strain.heaviest_axle_kg == heaviest_kg(axles)
  claim result.strain.width_m == width_m

  heaviest_axle_kg = heaviest_kg(axles)
  strain = Strain { worst: worst_position(axles, @span_m), heaviest_axle_kg, width_m }
  Crossing { verdict: @verdict(strain), strain }
}

// Whether the truck's verdict here is worse than `goal`.
internal fn Bridge.refuses(self, axles: Axles, width_m: Length, goal: Verdict) -> Bool {
  claim result == not @allows(axles, width_m, goal)

  not @judge(axles, width_m).verdict.meets(goal)
}

// The limits that decide whether a truck may cross at least as well as `goal`. Either set will do
// for crossing alone, but an alone limit is never below the normal one, so the normal set only
// counts if it's the only one.
internal fn Bridge.limits_for(self, goal: Verdict) -> Limits? {
  rating = try @rating
  if goal == :cross_normally { rating.normal } else { rating.alone else rating.normal }
}

// Whether the bridge has limits for a crossing as good as `goal`, and all are too narrow.
pub fn Bridge.is_too_narrow(self, width_m: Length, goal: Verdict) -> Bool {
  // Width is only blamed if no load would be allowed, though a narrower truck could be.
  claim if result and goal != :do_not_cross {
    @allows([], 0.001, goal) and every axles: Axles { not @allows(axles, width_m, goal) }
  }

  @limits_for(goal) is some(limits) and width_m > limits.width_m
}

fn heaviest_kg(axles: Axles) -> Int {
  claim every limit: Kilograms { (result <= limit) == axles.all(axle => axle.kg <= limit) }

  var heaviest = 0
  for axle in axles { heaviest = max(heaviest, axle.kg) }

  heaviest
}

fn Bridge.verdict(self, strain: Strain) -> Verdict {
  rating = @rating else return :do_not_cross
  if rating.normal is some(limits) and limits.allow(strain) { return :cross_normally }
  if rating.alone is some(limits) and limits.allow(strain) { return :cross_alone }
  :do_not_cross
}

fn Limits.allow(self, strain: Strain) -> Bool {
  not Limit.all.any(limit => @is_exceeded(limit, strain))
}

pub fn Limits.is_exceeded(self, limit: Limit, strain: Strain) -> Bool {
  match limit {
    :bending => strain.worst.bending_knm > @bending_knm
    :axle => strain.heaviest_axle_kg > @axle_kg
    :width => strain.width_m > @width_m
  }
}

// Taking weight off its axles never gets a truck a worse verdict.
pub proof fn lighter_is_allowed(
  bridge: Bridge,
  light: [Axle],
  heavy: [Axle],
  width_m: Length,
  goal: Verdict,
) {
  require is_no_heavier(light, heavy)
  claim if bridge.allows(heavy, width_m, goal) { bridge.allows(light, width_m, goal) }

  if bridge.rating?.normal is some(most) {
    lighter_bends_less(light, heavy, bridge.span_m.units, most.bending_knm.units)
  }

  // The same goes for the other kind of crossing.
  if bridge.rating?.alone is some(most) {
    lighter_bends_less(light, heavy, bridge.span_m.units, most.bending_knm.units)
  }
}
