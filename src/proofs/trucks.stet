// Why the formula for the axle loads balances the cargo, and shares it evenly.
part of trucks

// What is left of `kg` for the parts from `at` on.
spec fn parts_from(kg: Int, count: Int, at: Int) -> Int {
  if count < 1 { return 0 }
  kg.floor_div(count) * (count - at) + min(kg.floor_mod(count), count - at)
}

proof fn next_part(kg: Int, count: Int, at: Int) {
  require 0 <= at < count
  claim parts_from(kg, count, at).floor_div(count - at) == even_part(kg, count, at)
  claim parts_from(kg, count, at + 1) == parts_from(kg, count, at) - even_part(kg, count, at)

  part_is_base_or_more(kg, count, at)
}

proof fn part_is_base_or_more(kg: Int, count: Int, at: Int) {
  require 0 <= at < count
  claim even_part(kg, count, at)
    == kg.floor_div(count) + if kg.floor_mod(count) + at >= count { 1 } else { 0 }
}

proof fn groups_are_apart(truck: Truck) {
  claim truck.lever().rear > truck.lever().front

  places = truck.places_mm()
  (front, rear) = (places[..truck.front_axles], places[truck.front_axles..])
  border = truck.place_mm(truck.front_axles)
  prove every at in 0..truck.front_axles { truck.place_mm(at) <= border - 1 }
  prove every at in truck.front_axles..places.size { truck.place_mm(at) >= border }
  prove front.sum() <= (border - 1) * front.size
  prove rear.sum() >= border * rear.size
  prove front.sum() * rear.size <= (border - 1) * front.size * rear.size
  prove rear.sum() * front.size >= border * rear.size * front.size
}

// The axles from `first` up to `end` have even parts of `kg`, which leaves the rest for the others.
proof fn group_takes_its_share(axles: [Axle], empty_kg: [Kilograms], kg: Int, end: Int) {
  require 0 <= end <= axles.size and axles.size == empty_kg.size and axles.size >= 1
  require every at, axle in axles { axle.kg == empty_kg[at] + even_part(kg, axles.size, at) }
  claim axles[..end].sum(axle => axle.kg) - empty_kg[..end].sum()
    == kg - parts_from(kg, axles.size, end)
  decreases end

  if end > 0 {
    group_takes_its_share(axles, empty_kg, kg, end - 1)
    next_part(kg, axles.size, end - 1)
  }
}

proof fn lever_balances(lever: Lever, burden: Burden) {
  require lever.rear > lever.front

  claim lever.balances(burden, burden.kg - lever.rear_kg(burden), lever.rear_kg(burden))
}

proof fn no_axle_has_more_than_all(empty_kg: [Kilograms], shares: [Int], at: Int) {
  require 0 <= at < shares.size and shares.size == empty_kg.size
  claim empty_kg[at] + shares[at] <= empty_kg.sum() + shares.sum()
    or any other in 0..shares.size { empty_kg[other] + shares[other] < 1 }

  loads = range_list(0, shares.size).map(each => empty_kg[each] + shares[each])
  prove loads.sum() == empty_kg.sum() + shares.sum()
  prove if every load in loads { load >= 1 } { loads[at] <= loads.sum() }
}

proof fn parts_are_even(kg: Int, count: Int) {
  claim every behind in 0..count {
    every ahead in 0..behind {
      0 <= even_part(kg, count, behind) - even_part(kg, count, ahead) <= 1
    }
  }
}

proof fn loads_are_fair(truck: Truck, axles: [Axle]) {
  require truck.rests_on(axles, truck.burden())
  claim truck.is_balanced_on(axles)
  claim truck.is_shared_evenly(axles)

  (split, burden, lever) = (truck.front_axles, truck.burden(), truck.lever())
  (front, rear) = (axles[..split], axles[split..])
  rear_kg = lever.rear_kg(burden)
  group_takes_its_share(front, truck.empty_axle_kg[..split], burden.kg - rear_kg, front.size)
  group_takes_its_share(rear, truck.empty_axle_kg[split..], rear_kg, rear.size)
  prove front.map(axle => axle.offset_mm) == truck.places_mm()[..split]
  prove rear.map(axle => axle.offset_mm) == truck.places_mm()[split..]
  prove lever == lever_between(front.map(axle => axle.offset_mm), rear.map(axle => axle.offset_mm))
  groups_are_apart(truck)
  lever_balances(lever, burden)
  parts_are_even(burden.kg - rear_kg, front.size)
  parts_are_even(rear_kg, rear.size)
}

pub proof fn same_chassis_same_loads(truck: Truck, other: Truck, axles: [Axle], burden: Burden) {
  require other.has_chassis_of(truck)
  claim other.rests_on(axles, burden) == truck.rests_on(axles, burden)

  prove other.places_mm() == truck.places_mm()
  prove other.lever() == truck.lever()
  prove every at in 0..axles.size { other.load_kg(burden, at) == truck.load_kg(burden, at) }
}
