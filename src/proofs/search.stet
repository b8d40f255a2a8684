// Why a search that finishes has ruled out every choice that keeps more.
//
// `items` is the cargo in the order of loading, and a `path` says how many pieces are kept of each
// of the first few. The search tries the paths from the fullest down.
part of search

spec data Aim { truck: Truck, route: Route, goal: Verdict }

spec fn Search.aim(self) -> Aim { Aim { truck: @truck, route: @route, goal: @goal } }

spec fn Aim.is_met(self, burden: Burden) -> Bool { can_drive(@truck, burden, @route, @goal) }

spec fn keeps_most(aim: Aim, best_kg: Int) -> Bool {
  every rival: List<Int> {
    if is_enough(aim.truck, rival, aim.route, aim.goal) {
      0 <= aim.truck.burden_without(rival).kg <= best_kg
    }
  }
}

// Orders and paths.

spec fn is_order(order: [Int], size: Int) -> Bool {
  opaque
  is_permutation(order, range_list(0, size))
}

proof fn each_index_once(order: [Int], size: Int) {
  require size >= 0 and is_permutation(order, range_list(0, size))
  claim is_order(order, size) and order.size == size
  claim every at in order { 0 <= at < size }
  claim every later in 0..order.size {
    every level in 0..later { order[level] != order[later] }
  }
}

spec fn in_order(cargo: [Cargo], order: [Int]) -> [Cargo] {
  if not order.all(at => 0 <= at < cargo.size) { return [] }
  order.map(at => cargo[at])
}

// As far as the path goes, `removed` takes off what it doesn't keep.
spec fn follows(cargo: [Cargo], order: [Int], removed: [Int], path: [Int]) -> Bool {
  removed.size == cargo.size and path.size <= order.size and every level, kept in path {
    at = order[level]
    0 <= at < cargo.size and 0 <= kept <= cargo[at].count and removed[at] == cargo[at].count - kept
  }
}

spec fn loaded(items: [Cargo], path: [Int]) -> Burden {
  if not 0 < path.size <= items.size { return Burden { kg: 0, kg_mm: 0 } }
  last = path.size - 1
  loaded(items, path[..last]).plus(items[last], path[last])
}

spec fn weight_from(items: [Cargo], depth: Int) -> Int {
  if not 0 <= depth <= items.size { return 0 }
  items[depth..].sum(item => item.count * item.each_kg)
}

proof fn same_weight_in_order(cargo: [Cargo], order: [Int]) {
  require is_order(order, cargo.size)
  claim weight_from(in_order(cargo, order), 0) == cargo.sum(item => item.count * item.each_kg)
}

proof fn one_more_item(items: [Cargo], path: [Int], kept: Int) {
  require path.size < items.size
  claim loaded(items, path + [kept]) == loaded(items, path).plus(items[path.size], kept)
}

proof fn loaded_is_left(cargo: [Cargo], order: [Int], removed: [Int], path: [Int]) {
  require follows(cargo, order, removed, path) and every at in order { 0 <= at < cargo.size }
  claim loaded(in_order(cargo, order), path) == burden_left(cargo, removed, order[..path.size])
  claim loaded(in_order(cargo, order), path).kg >= 0

  if path.size > 0 {
    last = path.size - 1
    loaded_is_left(cargo, order, removed, path[..last])
    prove item_left(cargo, removed, order[last])
      == Burden { kg: 0, kg_mm: 0 }.plus(cargo[order[last]], path[last])
  }
}

proof fn path_is_removal(truck: Truck, order: [Int], removed: [Int], path: [Int]) {
  require is_order(order, truck.cargo.size)
  require follows(truck.cargo, order, removed, path) and path.size == truck.cargo.size
  claim truck.can_lose(removed)
  claim loaded(in_order(truck.cargo, order), path) == truck.burden_without(removed)
  claim truck.burden_without(removed).kg >= 0

  each_index_once(order, truck.cargo.size)
  loaded_is_left(truck.cargo, order, removed, path)
}

// Branches that can be dropped.

// However the items from `depth` on are added to the burden, that keeps no more than `best_kg`, or
// misses the aim.
spec fn is_ruled_out(aim: Aim, items: [Cargo], depth: Int, burden: Burden, best_kg: Int) -> Bool {
  decreases items.size - depth

  if not 0 <= depth < items.size { return burden.kg <= best_kg or not aim.is_met(burden) }
  every kept in 0..=items[depth].count {
    is_ruled_out(aim, items, depth + 1, burden.plus(items[depth], kept), best_kg)
  }
}

proof fn stays_ruled_out(
  aim: Aim,
  items: [Cargo],
  depth: Int,
  burden: Burden,
  low_kg: Int,
  high_kg: Int,
) {
  require low_kg <= high_kg and is_ruled_out(aim, items, depth, burden, low_kg)
  claim is_ruled_out(aim, items, depth, burden, high_kg)
  decreases items.size - depth

  if 0 <= depth < items.size {
    prove every kept in 0..=items[depth].count {
      is_ruled_out(aim, items, depth + 1, burden.plus(items[depth], kept), high_kg)
    } by {
      stays_ruled_out(aim, items, depth + 1, burden.plus(items[depth], kept), low_kg, high_kg)
    }
  }
}

proof fn too_light(aim: Aim, items: [Cargo], depth: Int, burden: Burden, best_kg: Int) {
  require 0 <= depth <= items.size
  claim if burden.kg + weight_from(items, depth) <= best_kg {
    is_ruled_out(aim, items, depth, burden, best_kg)
  }

  decreases items.size - depth

  if depth < items.size and burden.kg + weight_from(items, depth) <= best_kg {
    item = items[depth]
    prove every kept in 0..=item.count {
      is_ruled_out(aim, items, depth + 1, burden.plus(item, kept), best_kg)
    } by {
      too_light(aim, items, depth + 1, burden.plus(item, kept), best_kg)
    }
  }
}

spec fn is_at_most(truck: Truck, axles: [Axle], burden: Burden) -> Bool {
  axles.size == truck.empty_axle_kg.size and every at, axle in axles {
    axle.offset_mm == truck.place_mm(at) and axle.kg <= truck.load_kg(burden, at)
  }
}

// The route refuses some axles that are no heavier than this burden makes them.
spec fn is_hopeless(aim: Aim, burden: Burden) -> Bool {
  opaque
  any axles: Axles {
    is_at_most(aim.truck, axles, burden)
      and not route_allows(aim.route, axles, aim.truck.width_m, aim.goal)
  }
}

proof fn hopeless_misses_aim(aim: Aim, burden: Burden) {
  require is_hopeless(aim, burden)
  claim not aim.is_met(burden)

  width_m = aim.truck.width_m
  prove every light: Axles {
    every heavy: Axles {
      if is_at_most(aim.truck, light, burden)
          and aim.truck.rests_on(heavy, burden)
          and route_allows(aim.route, heavy, width_m, aim.goal) {
        route_allows(aim.route, light, width_m, aim.goal)
      }
    }
  } by {
    prove every bridge in aim.route { bridge.allows(light, width_m, aim.goal) } by {
      lighter_is_allowed(bridge, light, heavy, width_m, aim.goal)
    }
  }
}

proof fn stays_hopeless(aim: Aim, burden: Burden, item: Cargo, count: Int) {
  require is_hopeless(aim, burden) and aim.truck.is_between_groups(item) and count >= 0
  claim is_hopeless(aim, burden.plus(item, count))

  no_axle_is_lightened(aim.truck, burden, item, count)
}

spec fn are_between_groups(aim: Aim, items: [Cargo], depth: Int) -> Bool {
  depth >= 0 and every level in depth..items.size { aim.truck.is_between_groups(items[level]) }
}

proof fn too_heavy(aim: Aim, items: [Cargo], depth: Int, burden: Burden, best_kg: Int) {
  require is_hopeless(aim, burden) and are_between_groups(aim, items, depth)
  claim is_ruled_out(aim, items, depth, burden, best_kg)
  decreases items.size - depth

  if depth < items.size {
    item = items[depth]
    prove every kept in 0..=item.count {
      is_ruled_out(aim, items, depth + 1, burden.plus(item, kept), best_kg)
    } by {
      stays_hopeless(aim, burden, item, kept)
      too_heavy(aim, items, depth + 1, burden.plus(item, kept), best_kg)
    }
  } else {
    hopeless_misses_aim(aim, burden)
  }
}

proof fn no_weight_is_allowed(truck: Truck, route: Route, goal: Verdict) {
  require not route_allows(route, [], truck.width_m, goal)
  claim every rival: List<Int> { not is_enough(truck, rival, route, goal) }
  claim every burden: Burden { not may_carry(truck, burden, route, goal) }
}

// The steps of the search.

// At each level of the path, keeping more pieces has been ruled out.
spec fn fuller_are_ruled_out(aim: Aim, items: [Cargo], path: [Int], best_kg: Int) -> Bool {
  if not 0 < path.size <= items.size { return true }
  last = path.size - 1
  fuller_are_ruled_out(aim, items, path[..last], best_kg)
    and every more in path[last] + 1..=items[last].count {
      is_ruled_out(
        aim,
        items,
        last + 1,
        loaded(items, path[..last]).plus(items[last], more),
        best_kg,
      )
    }
}

proof fn fuller_stay_ruled_out(aim: Aim, items: [Cargo], path: [Int], low_kg: Int, high_kg: Int) {
  require low_kg <= high_kg and fuller_are_ruled_out(aim, items, path, low_kg)
  claim fuller_are_ruled_out(aim, items, path, high_kg)

  if 0 < path.size <= items.size {
    last = path.size - 1
    before = loaded(items, path[..last])
    fuller_stay_ruled_out(aim, items, path[..last], low_kg, high_kg)
    prove every more in path[last] + 1..=items[last].count {
      is_ruled_out(aim, items, last + 1, before.plus(items[last], more), high_kg)
    } by {
      stays_ruled_out(aim, items, last + 1, before.plus(items[last], more), low_kg, high_kg)
    }
  }
}

proof fn descend(aim: Aim, items: [Cargo], path: [Int], kept: Int, best_kg: Int) {
  require path.size < items.size and fuller_are_ruled_out(aim, items, path, best_kg)
  require kept == items[path.size].count
    or (are_between_groups(aim, items, path.size)
      and is_hopeless(aim, loaded(items, path).plus(items[path.size], kept + 1)))
  claim fuller_are_ruled_out(aim, items, path + [kept], best_kg)

  (item, before) = (items[path.size], loaded(items, path))
  prove every more in kept + 1..=item.count {
    is_ruled_out(aim, items, path.size + 1, before.plus(item, more), best_kg)
  } by {
    stays_hopeless(aim, before.plus(item, kept + 1), item, more - kept - 1)
    too_heavy(aim, items, path.size + 1, before.plus(item, more), best_kg)
  }
}

proof fn step_aside(aim: Aim, items: [Cargo], path: [Int], best_kg: Int) {
  require 0 < path.size <= items.size and fuller_are_ruled_out(aim, items, path, best_kg)
  require is_ruled_out(aim, items, path.size, loaded(items, path), best_kg)

  spec last = path.size - 1
  spec next = path[..last] + [path[last] - 1]
  claim fuller_are_ruled_out(aim, items, next, best_kg)
  claim loaded(items, next) == loaded(items, path).plus(items[last], -1)
}

proof fn go_back(aim: Aim, items: [Cargo], path: [Int], best_kg: Int) {
  require 0 < path.size <= items.size and fuller_are_ruled_out(aim, items, path, best_kg)
  require is_ruled_out(aim, items, path.size, loaded(items, path), best_kg)

  spec last = path.size - 1

  require path[last] == 0
    or loaded(items, path).kg - items[last].each_kg + weight_from(items, path.size) <= best_kg

  claim fuller_are_ruled_out(aim, items, path[..last], best_kg)
  claim is_ruled_out(aim, items, last, loaded(items, path[..last]), best_kg)
  claim loaded(items, path[..last]) == loaded(items, path).plus(items[last], -path[last])

  (item, before) = (items[last], loaded(items, path[..last]))
  prove every kept in 0..path[last] {
    is_ruled_out(aim, items, path.size, before.plus(item, kept), best_kg)
  } by {
    too_light(aim, items, path.size, before.plus(item, kept), best_kg)
  }
}

proof fn path_is_ruled_out(aim: Aim, items: [Cargo], path: [Int], best_kg: Int) {
  require is_ruled_out(aim, items, 0, Burden { kg: 0, kg_mm: 0 }, best_kg)
  require path.size <= items.size and every level, kept in path { 0 <= kept <= items[level].count }
  claim is_ruled_out(aim, items, path.size, loaded(items, path), best_kg)

  if path.size > 0 {
    path_is_ruled_out(aim, items, path[..path.size - 1], best_kg)
  }
}

proof fn all_are_ruled_out(aim: Aim, order: [Int], best_kg: Int) {
  spec cargo = aim.truck.cargo

  require is_order(order, cargo.size)
  require is_ruled_out(aim, in_order(cargo, order), 0, Burden { kg: 0, kg_mm: 0 }, best_kg)

  claim keeps_most(aim, best_kg)

  prove every rival: List<Int> {
    if is_enough(aim.truck, rival, aim.route, aim.goal) {
      0 <= aim.truck.burden_without(rival).kg <= best_kg
    }
  } by {
    path = order.map(at => cargo[at].count - rival[at])
    path_is_removal(aim.truck, order, rival, path)
    path_is_ruled_out(aim, in_order(cargo, order), path, best_kg)
  }
}
