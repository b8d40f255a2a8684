// A loaded truck, and the load that it puts on each of its axles.
import ./units { Kilograms, Length, Position, max_kg, max_mm }

// Some equal pieces of cargo in one place, such as a stack of sacks. A piece can't be divided.
pub data Cargo {
  name: Text,
  count: Pieces = 1,
  each_kg: Kilograms,
  at_m: Position,  // how far its centre of gravity is behind the first axle
}

pub type Pieces = Int where 0 <= it <= max_kg

// A rigid truck. Its first `front_axles` axles are the front group, and the others the rear group.
pub data Truck {
  name: Text,
  width_m: Length,
  axle_spacings_m: List<Length>,
  front_axles: Int,
  empty_axle_kg: List<Kilograms>,
  cargo: List<Cargo>,
}
  where empty_axle_kg.size == axle_spacings_m.size + 1,
    "must have one more weight in empty_axle_kg than it has axle_spacings_m",
    1 <= front_axles < empty_axle_kg.size, "must have at least one front and one rear axle",
    axle_spacings_m.sum(spacing => spacing.units) <= max_mm, "must be at most 1000 m long",
    empty_axle_kg.sum() + cargo.sum(item => item.count * item.each_kg) <= max_kg,
    "must weigh at most 1,000,000,000 kg"

// All that the axles feel of some cargo: its weight, and its moment about the first axle.
pub data Payload { kg: Int = 0, kg_mm: Int = 0 }

pub data Axle {
  offset_mm: Int,  // how far it is behind the first axle
  kg: Kilograms,
}

// A truck's axles, from front to rear.
pub type Axles = List<Axle> where every i in 1..it.size { it[i - 1].offset_mm <= it[i].offset_mm }

pub fn Payload.plus(self, item: Cargo, count: Int) -> Payload {
  kg = count * item.each_kg
  Payload { kg: @kg + kg, kg_mm: @kg_mm + kg * item.at_m.units }
}

// The two differ in nothing but their cargo.
pub spec fn Truck.has_chassis_of(self, other: Truck) -> Bool {
  @name == other.name
    and @width_m == other.width_m
    and @axle_spacings_m == other.axle_spacings_m
    and @front_axles == other.front_axles
    and @empty_axle_kg == other.empty_axle_kg
}

pub fn Truck.total_kg(self) -> Int {
  @empty_axle_kg.sum() + @cargo.sum(item => item.count * item.each_kg)
}

// This is none if the cargo would lift an axle off the road.
pub fn Truck.axles(self) -> Axles? {
  // The axle loads add up exactly to the truck's total weight.
  claim if result is some(axles) { axles.sum(axle => axle.kg) == @total_kg() }

  var payload = Payload {}
  for item in @cargo { payload = payload.plus(item, item.count) }
  @axles_under(payload)
}

// The same, if the truck carried `payload` in place of its own cargo.
pub fn Truck.axles_under(self, payload: Payload) -> Axles? {
  claim if result is some(axles) {
    axles.sum(axle => axle.kg) == @empty_axle_kg.sum() + payload.kg
  }

  offsets = @offsets_mm()
  rear_kg = rear_share(payload, offsets[..@front_axles], offsets[@front_axles..])
  shares = split_evenly(payload.kg - rear_kg, @front_axles)
    + split_evenly(rear_kg, offsets.size - @front_axles)

  var axles = List<Axle>()
  for at, empty_kg in @empty_axle_kg {
    invariant axles.sum(axle => axle.kg) == @empty_axle_kg[..at].sum() + shares[..at].sum()

    kg = empty_kg + shares[at]

    // One axle can only have more than the whole weight if another has lifted.
    axles.push(Axle { offset_mm: offsets[at], kg: try Kilograms.of(kg) })
  }

  axles
}

// Whether the item is outside the two groups' centres, where it lightens the far group.
pub fn Truck.is_overhanging(self, item: Cargo) -> Bool {
  offsets = @offsets_mm()
  (front, rear) = (offsets[..@front_axles], offsets[@front_axles..])
  item.at_m.units * front.size < front.sum() or item.at_m.units * rear.size > rear.sum()
}

fn Truck.offsets_mm(self) -> List<Int> {
  var offsets: List<Int> = [0]
  for at, spacing in @axle_spacings_m { offsets.push(offsets[at] + spacing.units) }
  offsets
}

// The lever rule between the centres of the two groups, to the nearest kilogram. The share is
// negative for cargo ahead of the front group, and above its weight for cargo behind the rear one.
fn rear_share(payload: Payload, front_offsets: [Int], rear_offsets: [Int]) -> Int {
  // Lengths are multiplied by the sizes of both groups, which makes the centres whole numbers.
  front_centre = i128(front_offsets.sum()) * rear_offsets.size
  rear_centre = i128(rear_offsets.sum()) * front_offsets.size
  moment = i128(payload.kg_mm) * front_offsets.size * rear_offsets.size - front_centre * payload.kg
  wheelbase = rear_centre - front_centre

  // Halves round up whatever their sign, so cargo between the groups never lightens either one.
  Int((2 * moment + wheelbase).floor_div(2 * wheelbase))
}

// The odd kilograms go to the last shares.
fn split_evenly(kg: Int, count: Int) -> List<Int> {
  require count >= 1
  claim result.size == count and result.sum() == kg

  var shares = List<Int>(), left = kg
  for at in 0..count {
    invariant shares.size == at and shares.sum() + left == kg and (at < count or left == 0)

    share = left.floor_div(count - at)
    shares.push(share)
    left -= share
  }

  shares
}
