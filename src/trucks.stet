// A loaded truck, and the load that it puts on each of its axles.
pub module

import ./units { Kilograms, Length, Percent, Position, max_kg, max_mm }

part proofs/trucks

// Some equal pieces of cargo in one place, such as a stack of sacks. A piece can't be divided.
pub data Cargo {
  name: Text,
  count: Pieces = 1,
  each_kg: Kilograms,
  at_m: Position,        // how far its centre of gravity is behind the first axle
  urgent: Bool = false,  // if it's taken off, it gets the first choice of the spare places
}

pub type Pieces = Int where 0 <= it <= max_kg

// Room for up to `kg` more cargo, which is only used when a convoy is reloaded.
pub data Place { at_m: Position, kg: Kilograms }

// A plan can't say what is articulated, so a wider gap within a group is taken for a trailer's.
const max_group_spacing_m: Length = 3

// A rigid truck. Its first `front_axles` axles are the front group, and the others the rear group.
pub data Truck {
  name: Text,
  width_m: Length,
  axle_spacings_m: List<Length>,
  front_axles: Int,
  empty_axle_kg: List<Kilograms>,
  cargo: List<Cargo>,
  least_front_percent: Percent = 20,  // of its weight, which the front group needs to steer
  spare: List<Place> = [],
}
  where empty_axle_kg.size == axle_spacings_m.size + 1,
    "must have one more weight in empty_axle_kg than it has axle_spacings_m",
    1 <= front_axles < empty_axle_kg.size, "must have at least one front and one rear axle",
    axle_spacings_m.sum(spacing => spacing.units) <= max_mm, "must be at most 1000 m long",
    empty_axle_kg.sum() + cargo.sum(item => item.count * item.each_kg) <= max_kg,
    "must weigh at most 1,000,000,000 kg",
    every at, spacing in axle_spacings_m {
      at + 1 == front_axles or spacing <= max_group_spacing_m
    },
    "must not have neighbouring axles of one group over 3 m apart, as a trailer or semi-trailer can't be judged"

// All that the axles feel of some cargo: its weight, and its moment about the first axle.
pub data Payload { kg: Int = 0, kg_mm: Int = 0 }

pub data Axle {
  offset_mm: Int,  // how far it is behind the first axle
  kg: Kilograms,
}

// A truck's axles, from front to rear.
pub type Axles = List<Axle> where every i in 1..it.size { it[i - 1].offset_mm <= it[i].offset_mm }

// How much of a loaded truck's weight is on its front group, and how much has to be.
pub data Steering { front_kg: Int, total_kg: Int, least_front_percent: Percent }

pub fn Steering.can_steer(self) -> Bool { 100 * @front_kg >= @least_front_percent * @total_kg }

pub fn Payload.plus(self, item: Cargo, count: Int) -> Payload {
  kg = count * item.each_kg
  Payload { kg: @kg + kg, kg_mm: @kg_mm + kg * item.at_m.units }
}

// The two differ in nothing but their cargo.
pub spec fn Truck.has_chassis_of(self, other: Truck) -> Bool {
  @name == other.name
    and @width_m == other.width_m
    and @axle_spacings_m == other.axle_spacings_m
    and @front_axles == other.front_axles
    and @empty_axle_kg == other.empty_axle_kg
    and @least_front_percent == other.least_front_percent
    and @spare == other.spare
}

pub fn Truck.total_kg(self) -> Int {
  @empty_axle_kg.sum() + @cargo.sum(item => item.count * item.each_kg)
}

// This is none if the cargo would lift an axle off the road.
pub fn Truck.axles(self) -> Axles? {
  // The axle loads add up exactly to the truck's total weight.
  claim if result is some(axles) { axles.sum(axle => axle.kg) == @total_kg() }

  // Each axle is in its place with its part of the cargo, and only a truck that tips has none.
  claim if result is some(axles) { @rests_on(axles, @burden()) } else { @tips_under(@burden()) }

  // Whatever the formula, no weight is moved to an axle that doesn't really bear it.
  claim if result is some(axles) { @is_balanced_on(axles) and @is_shared_evenly(axles) } by {
    if result is some(axles) { loads_are_fair(self, axles) }
  }

  // Every verdict on a truck rests on these loads, so none is given if a group is too spread out.
  claim if result is some(axles) { @has_close_groups(axles) }

  @axles_under(@payload())
}

pub fn Truck.payload(self) -> Payload {
  claim result.burden() == @burden()

  var payload = Payload {}
  for item in @cargo { payload = payload.plus(item, item.count) }

  payload
}

// Its axles, if the truck carried `payload` in place of its own cargo.
pub fn Truck.axles_under(self, payload: Payload) -> Axles? {
  claim if result is some(axles) {
    axles.sum(axle => axle.kg) == @empty_axle_kg.sum() + payload.kg
  }

  claim if result is some(axles) {
    @rests_on(axles, payload.burden())
  } else {
    @tips_under(payload.burden()) or @empty_axle_kg.sum() + payload.kg > max_kg
  }

  claim if result is none {
    every axles: Axles { not @rests_on(axles, payload.burden()) }
  }

  offsets = @offsets_mm()
  rear_kg = rear_share(payload, offsets[..@front_axles], offsets[@front_axles..])
  shares = split_evenly(payload.kg - rear_kg, @front_axles)
    + split_evenly(rear_kg, offsets.size - @front_axles)

  proof groups_are_apart(self)
  prove every at, empty_kg in @empty_axle_kg {
    empty_kg + shares[at] == @load_kg(payload.burden(), at)
  }

  var axles = List<Axle>()
  for at, empty_kg in @empty_axle_kg {
    invariant axles.sum(axle => axle.kg) == @empty_axle_kg[..at].sum() + shares[..at].sum()
    invariant axles.size == at
    invariant every done, axle in axles {
      axle.offset_mm == offsets[done] and axle.kg == @empty_axle_kg[done] + shares[done]
    }

    kg = empty_kg + shares[at]

    // One axle can only have more than the whole weight if another has lifted.
    proof no_axle_has_more_than_all(@empty_axle_kg, shares, at)
    axles.push(Axle { offset_mm: offsets[at], kg: try Kilograms.of(kg) })
  }

  axles
}

pub fn Truck.steering(self, axles: Axles) -> Steering {
  require axles.size == @empty_axle_kg.size
  claim result.can_steer() == @steers_on(axles)

  Steering {
    front_kg: axles[..@front_axles].sum(axle => axle.kg),
    total_kg: axles.sum(axle => axle.kg),
    least_front_percent: @least_front_percent,
  }
}

// Whether the item is outside the two groups' centres, where it lightens the far group.
pub fn Truck.is_overhanging(self, item: Cargo) -> Bool {
  claim if not result { @is_between_groups(item) }

  offsets = @offsets_mm()
  (front, rear) = (offsets[..@front_axles], offsets[@front_axles..])
  proof is_between_centres(self, item, front, rear)
  item.at_m.units * front.size < front.sum() or item.at_m.units * rear.size > rear.sum()
}

fn Truck.offsets_mm(self) -> List<Int> {
  claim result == @places_mm()

  var offsets: List<Int> = [0]
  for at, spacing in @axle_spacings_m {
    invariant every done, mm in offsets { mm == @place_mm(done) }

    offsets.push(offsets[at] + spacing.units)
  }

  offsets
}

// The lever rule between the centres of the two groups, to the nearest kilogram. The share is
// negative for cargo ahead of the front group, and above its weight for cargo behind the rear one.
fn rear_share(payload: Payload, front_offsets: [Int], rear_offsets: [Int]) -> Int {
  spec lever = lever_between(front_offsets, rear_offsets)
  claim if lever.rear > lever.front { result == lever.rear_kg(payload.burden()) }

  // Lengths are multiplied by the sizes of both groups, which makes the centres whole numbers.
  front_centre = i128(front_offsets.sum()) * rear_offsets.size
  rear_centre = i128(rear_offsets.sum()) * front_offsets.size
  moment = i128(payload.kg_mm) * front_offsets.size * rear_offsets.size - front_centre * payload.kg
  wheelbase = rear_centre - front_centre

  // Halves round up whatever their sign, so cargo between the groups never lightens either one.
  Int((2 * moment + wheelbase).floor_div(2 * wheelbase))
}

// The odd kilograms go to the last shares.
fn split_evenly(kg: Int, count: Int) -> List<Int> {
  require count >= 1
  claim result.size == count and result.sum() == kg
  claim every at, share in result { share == even_part(kg, count, at) }

  var shares = List<Int>(), left = kg
  for at in 0..count {
    invariant shares.size == at and shares.sum() + left == kg and (at < count or left == 0)
    invariant left == parts_from(kg, count, at)

    proof next_part(kg, count, at)
    share = left.floor_div(count - at)
    shares.push(share)
    left -= share
  }

  shares
}

// What the claims above mean.

// A Payload whose numbers have no limit.
pub spec data Burden { kg: Int, kg_mm: Int }

pub spec fn Payload.burden(self) -> Burden { Burden { kg: @kg, kg_mm: @kg_mm } }

pub spec fn Truck.burden(self) -> Burden {
  Burden {
    kg: @cargo.sum(item => item.count * item.each_kg),
    kg_mm: @cargo.sum(item => item.count * item.each_kg * item.at_m.units),
  }
}

pub spec fn Burden.plus(self, item: Cargo, count: Int) -> Burden {
  Burden { kg: @kg + count * item.each_kg, kg_mm: @kg_mm + count * item.each_kg * item.at_m.units }
}

// For each item, this takes off some of the pieces that are there, or none.
pub spec fn Truck.can_lose(self, removed: [Int]) -> Bool {
  removed.size == @cargo.size and every at, item in @cargo { 0 <= removed[at] <= item.count }
}

pub spec fn Truck.burden_without(self, removed: [Int]) -> Burden {
  opaque
  burden_left(@cargo, removed, range_list(0, @cargo.size))
}

// What is left of the items that have these indexes.
pub spec fn burden_left(cargo: [Cargo], removed: [Int], indexes: [Int]) -> Burden {
  Burden {
    kg: indexes.sum(at => item_left(cargo, removed, at).kg),
    kg_mm: indexes.sum(at => item_left(cargo, removed, at).kg_mm),
  }
}

pub spec fn item_left(cargo: [Cargo], removed: [Int], at: Int) -> Burden {
  nothing = Burden { kg: 0, kg_mm: 0 }
  if not 0 <= at < min(cargo.size, removed.size) { return nothing }
  nothing.plus(cargo[at], cargo[at].count - removed[at])
}

// These are the truck's axles, each in its place and with its part of the burden.
pub spec fn Truck.rests_on(self, axles: [Axle], burden: Burden) -> Bool {
  axles.size == @empty_axle_kg.size and every at, axle in axles {
    axle.offset_mm == @place_mm(at) and axle.kg == @load_kg(burden, at)
  }
}

pub spec fn Truck.tips_under(self, burden: Burden) -> Bool {
  any at in 0..@empty_axle_kg.size { @load_kg(burden, at) < 1 }
}

// The front group bears at least the truck's least share of the weight on these axles.
pub spec fn Truck.steers_on(self, axles: [Axle]) -> Bool {
  axles.size == @empty_axle_kg.size
    and 100 * axles[..@front_axles].sum(axle => axle.kg)
      >= @least_front_percent * axles.sum(axle => axle.kg)
}

pub spec fn Truck.steers_under(self, burden: Burden) -> Bool {
  opaque
  any axles: Axles { @rests_on(axles, burden) and @steers_on(axles) }
}

// Only one set of axles bears a burden, so those decide.
pub proof fn axles_decide_steering(truck: Truck, burden: Burden, axles: Axles) {
  require truck.rests_on(axles, burden)
  claim truck.steers_under(burden) == truck.steers_on(axles)
}

// What the two groups have gained, acting at their centres, balances the cargo.
pub spec fn Truck.is_balanced_on(self, axles: [Axle]) -> Bool {
  if axles.size != @empty_axle_kg.size { return false }
  (front, rear) = (axles[..@front_axles], axles[@front_axles..])
  front_kg = front.sum(axle => axle.kg) - @empty_axle_kg[..@front_axles].sum()
  rear_kg = rear.sum(axle => axle.kg) - @empty_axle_kg[@front_axles..].sum()
  lever_between(front.map(axle => axle.offset_mm), rear.map(axle => axle.offset_mm))
    .balances(@burden(), front_kg, rear_kg)
}

// Of two axles in a group, the one behind takes as much cargo as the other, or a kilogram more.
pub spec fn Truck.is_shared_evenly(self, axles: [Axle]) -> Bool {
  axles.size == @empty_axle_kg.size and every behind in 0..axles.size {
    every ahead in 0..behind {
      if (ahead < @front_axles) == (behind < @front_axles) {
        0
          <= (axles[behind].kg - @empty_axle_kg[behind]) - (axles[ahead].kg - @empty_axle_kg[ahead])
          <= 1
      }
    }
  }
}

// No axle is more than 3 m behind the one before it, unless it's the first of the rear group.
pub spec fn Truck.has_close_groups(self, axles: [Axle]) -> Bool {
  every at in 1..axles.size {
    at == @front_axles or axles[at].offset_mm - axles[at - 1].offset_mm <= 3000
  }
}

pub spec fn Truck.is_between_groups(self, item: Cargo) -> Bool {
  @lever().front <= item.at_m.units * @lever().parts <= @lever().rear
}

// How far an axle is behind the first.
pub spec fn Truck.place_mm(self, at: Int) -> Int {
  if not 0 <= at <= @axle_spacings_m.size { return 0 }
  @axle_spacings_m[..at].sum(spacing => spacing.units)
}

spec fn Truck.places_mm(self) -> [Int] {
  range_list(0, @empty_axle_kg.size).map(at => @place_mm(at))
}

// The weight on one axle, rounded as NOTES.md says.
pub spec fn Truck.load_kg(self, burden: Burden, at: Int) -> Int {
  opaque
  if not 0 <= at < @empty_axle_kg.size { return 0 }
  rear_kg = @lever().rear_kg(burden)
  if at < @front_axles {
    return @empty_axle_kg[at] + even_part(burden.kg - rear_kg, @front_axles, at)
  }

  @empty_axle_kg[at] + even_part(rear_kg, @empty_axle_kg.size - @front_axles, at - @front_axles)
}

spec fn even_part(kg: Int, count: Int, at: Int) -> Int {
  opaque
  if count < 1 { 0 } else { (kg + at).floor_div(count) }
}

// How far the centres of the two groups are behind the first axle, in 1/`parts` mm.
spec data Lever { front: Int, rear: Int, parts: Int }

spec fn lever_between(front: [Int], rear: [Int]) -> Lever {
  Lever {
    front: front.sum() * rear.size,
    rear: rear.sum() * front.size,
    parts: front.size * rear.size,
  }
}

spec fn Truck.lever(self) -> Lever {
  opaque
  lever_between(@places_mm()[..@front_axles], @places_mm()[@front_axles..])
}

// The moments differ by no more than moving half a kilogram between the groups would change them.
spec fn Lever.balances(self, burden: Burden, front_kg: Int, rear_kg: Int) -> Bool {
  opaque
  excess = front_kg * @front + rear_kg * @rear - burden.kg_mm * @parts
  @front - @rear <= 2 * excess <= @rear - @front
}

spec fn Lever.rear_kg(self, burden: Burden) -> Int {
  opaque
  wheelbase = @rear - @front
  if wheelbase <= 0 { return 0 }
  (2 * (burden.kg_mm * @parts - @front * burden.kg) + wheelbase).floor_div(2 * wheelbase)
}
