// Why the formula for the axle loads balances the cargo, and shares it evenly.
part of trucks

// What is left of `kg` for the parts from `at` on.
spec fn parts_from(kg: Int, count: Int, at: Int) -> Int {
  if count < 1 { return 0 }
  kg.floor_div(count) * (count - at) + min(kg.floor_mod(count), count - at)
}

proof fn next_part(kg: Int, count: Int, at: Int) {
  require 0 <= at < count
  claim parts_from(kg, count, at).floor_div(count - at) == even_part(kg, count, at)
  claim parts_from(kg, count, at + 1) == parts_from(kg, count, at) - even_part(kg, count, at)

  part_is_base_or_more(kg, count, at)
}

proof fn part_is_base_or_more(kg: Int, count: Int, at: Int) {
  require 0 <= at < count
  claim even_part(kg, count, at)
    == kg.floor_div(count) + if kg.floor_mod(count) + at >= count { 1 } else { 0 }
}

proof fn groups_are_apart(truck: Truck) {
  claim truck.lever().rear > truck.lever().front

  places = truck.places_mm()
  (front, rear) = (places[..truck.front_axles], places[truck.front_axles..])
  border = truck.place_mm(truck.front_axles)
  prove every at in truck.front_axles..places.size { truck.place_mm(at) >= border }
  prove front.sum() <= (border - 1) * front.size
  prove rear.sum() >= border * rear.size
  prove front.sum() * rear.size <= (border - 1) * front.size * rear.size
}

// The axles from `first` up to `end` have even parts of `kg`, which leaves the rest for the others.
proof fn group_takes_its_share(axles: [Axle], empty_kg: [Kilograms], kg: Int, end: Int) {
  require 0 <= end <= axles.size and axles.size == empty_kg.size and axles.size >= 1
  require every at, axle in axles { axle.kg == empty_kg[at] + even_part(kg, axles.size, at) }
  claim axles[..end].sum(axle => axle.kg) - empty_kg[..end].sum()
    == kg - parts_from(kg, axles.size, end)
  decreases end

  if end > 0 {
    group_takes_its_share(axles, empty_kg, kg, end - 1)
    next_part(kg, axles.size, end - 1)
  }
}

proof fn lever_balances(lever: Lever, burden: Burden) {
  require lever.rear > lever.front

  claim lever.balances(burden, burden.kg - lever.rear_kg(burden), lever.rear_kg(burden))
}

proof fn no_axle_has_more_than_all(empty_kg: [Kilograms], shares: [Int], at: Int) {
  require 0 <= at < shares.size and shares.size == empty_kg.size
  claim empty_kg[at] + shares[at] <= empty_kg.sum() + shares.sum()
    or any other in 0..shares.size { empty_kg[other] + shares[other] < 1 }
}

proof fn loads_are_fair(truck: Truck, axles: [Axle]) {
  require truck.rests_on(axles, truck.burden())
  claim truck.is_balanced_on(axles)
  claim truck.is_shared_evenly(axles)

  (split, burden, lever) = (truck.front_axles, truck.burden(), truck.lever())
  (front, rear) = (axles[..split], axles[split..])
  rear_kg = lever.rear_kg(burden)
  group_takes_its_share(front, truck.empty_axle_kg[..split], burden.kg - rear_kg, front.size)
  group_takes_its_share(rear, truck.empty_axle_kg[split..], rear_kg, rear.size)
  prove front.map(axle => axle.offset_mm) == truck.places_mm()[..split]
  prove rear.map(axle => axle.offset_mm) == truck.places_mm()[split..]
  groups_are_apart(truck)
  lever_balances(lever, burden)
}

proof fn is_between_centres(truck: Truck, item: Cargo, front: [Int], rear: [Int]) {
  require front == truck.places_mm()[..truck.front_axles]
  require rear == truck.places_mm()[truck.front_axles..]

  spec mm = item.at_m.units
  claim if mm * front.size >= front.sum() and mm * rear.size <= rear.sum() {
    truck.is_between_groups(item)
  }

  prove truck.lever() == lever_between(front, rear)
  prove if mm * front.size >= front.sum() { mm * front.size * rear.size >= front.sum() * rear.size }
}

proof fn quotient_rises(low: Int, high: Int, divisor: Int) {
  require low <= high and divisor > 0
  claim low.floor_div(divisor) <= high.floor_div(divisor)
}

// Even after rounding, neither group loses weight when some is added between them.
proof fn both_groups_gain(lever: Lever, burden: Burden, more: Burden, kg: Int, mm: Int) {
  require lever.front < lever.rear and lever.front <= mm * lever.parts <= lever.rear
  require kg >= 0 and more.kg == burden.kg + kg and more.kg_mm == burden.kg_mm + kg * mm
  claim 0 <= lever.rear_kg(more) - lever.rear_kg(burden) <= kg

  wheelbase = lever.rear - lever.front
  before = 2 * (burden.kg_mm * lever.parts - lever.front * burden.kg) + wheelbase
  after = 2 * (more.kg_mm * lever.parts - lever.front * more.kg) + wheelbase
  quotient_rises(before, after, 2 * wheelbase)

  // The rear gains no more than it would with all of the weight right on its centre.
  quotient_rises(after, before + kg * (2 * wheelbase), 2 * wheelbase)
}

// Cargo between the two groups never lightens an axle.
pub proof fn no_axle_is_lightened(truck: Truck, burden: Burden, item: Cargo, count: Int) {
  require truck.is_between_groups(item) and count >= 0
  claim every at in 0..truck.empty_axle_kg.size {
    truck.load_kg(burden, at) <= truck.load_kg(burden.plus(item, count), at)
  } by {
    parts_rise(
      burden.kg - truck.lever().rear_kg(burden),
      burden.plus(item, count).kg - truck.lever().rear_kg(burden.plus(item, count)),
      truck.front_axles,
      at,
    )
    parts_rise(
      truck.lever().rear_kg(burden),
      truck.lever().rear_kg(burden.plus(item, count)),
      truck.empty_axle_kg.size - truck.front_axles,
      at - truck.front_axles,
    )
  }

  groups_are_apart(truck)
  both_groups_gain(
    truck.lever(),
    burden,
    burden.plus(item, count),
    count * item.each_kg,
    item.at_m.units,
  )
}

proof fn parts_rise(low: Int, high: Int, count: Int, at: Int) {
  require low <= high and count >= 1
  claim even_part(low, count, at) <= even_part(high, count, at)
}
