// Looks for the heaviest part of a truck's cargo that gets a verdict on a route, and with which it
// can steer. It only proposes: `check_unloading` decides what is offered.
import ./bridges { Bridge, Verdict, lighter_is_allowed }
import ./guesses { load_until_it_fits, swap_for_more }
import ./routes { Route, axles_decide, may_carry, route_allows, route_verdict }
import ./trucks {
  Axle, Axles, Burden, Cargo, Payload, Truck, axles_decide_steering, burden_left, item_left,
  no_axle_is_lightened,
}
import ./unloading { can_drive, check_unloading, is_enough }

part proofs/search

pub data Proposal {
  removed: List<Int>?,  // how many pieces, for each item of the cargo
  is_complete: Bool,    // every choice that keeps more was ruled out
}

type Search {
  truck: read Truck,
  route: read Route,
  goal: Verdict,
  best_removed: List<Int>? = none,
  best_kept_kg: Int = -1,
  // The bridges that have refused a load so far. Few ever do, and they're enough to prune by.
  obstacles: List<Bridge> = [],
  most_allowed_kg: Int = -1,  // the most cargo that every bridge has allowed, steering aside
}
  claim every bridge in @obstacles { @route.has(bridge) }
  claim if @best_removed is some(removed) {
    is_enough(@truck, removed, @route, @goal) and @best_kept_kg == @truck.burden_without(removed).kg
  } else {
    @best_kept_kg == -1
  }

// What is best left behind depends on which limit is in the way, so each of these is tried.
type LoadingOrder = front_first | rear_first | middle_first | heaviest_first

// This is a knapsack problem, so ruling out every better choice may take more than `max_steps`.
// Each guess that comes before that may take as many again, but seldom needs them.
pub fn propose(truck: Truck, route: Route, goal: Verdict, max_steps: Size) -> Proposal {
  claim if result.removed is some(removed) { is_enough(truck, removed, route, goal) }

  // A search that finishes has missed nothing.
  claim if result.is_complete {
    every rival: List<Int> {
      if is_enough(truck, rival, route, goal) {
        result.removed is some(removed)
          and truck.burden_without(rival).kg <= truck.burden_without(removed).kg
      }
    }
  }

  // However few steps it has, it finds something if the empty truck would do.
  claim if can_drive(truck, Burden { kg: 0, kg_mm: 0 }, route, goal) { result.removed is not none }

  // No cargo needs trying if a weightless truck is refused, for its width or a missing rating.
  if not route_verdict(route, [], truck.width_m).meets(goal) {
    proof no_weight_is_allowed(truck, route, goal)
    return Proposal { removed: none, is_complete: true }
  }

  var search = Search { truck, route, goal }
  for tried, order in LoadingOrder.all {
    invariant if tried > 0 and search.aim().is_met(Burden { kg: 0, kg_mm: 0 }) {
      search.best_kept_kg >= 0
    }

    search.load_in_order(order)
  }

  if search.best_removed is none { search.find_counterweight(max_steps) }
  if search.best_removed is some(start) {
    search.adopt(swap_for_more(truck.cargo, start, max_steps, payload => search.fits(payload)))
  }

  is_complete = search.try_every_choice(max_steps)
  Proposal { removed: search.best_removed, is_complete }
}

// Empties the truck, and puts back as much of each item in turn as will fit.
fn Search.load_in_order(edit self, order: LoadingOrder) {
  claim if @aim().is_met(Burden { kg: 0, kg_mm: 0 }) { @best_kept_kg >= 0 }

  cargo = @truck.cargo
  middle_mm = @truck.axle_spacings_m.sum(spacing => spacing.units) / 2
  var removed = List.filled(cargo.size, 0), payload = Payload {}
  ranked = indexes(cargo).sorted_by(at => order.rank(cargo[at], middle_mm))
  spec items = in_order(cargo, ranked)
  spec var path: [Int] = []
  for depth, at in ranked {
    invariant path.size == depth and follows(cargo, ranked, removed, path)
    invariant payload.burden() == loaded(items, path)
    invariant if @aim().is_met(Burden { kg: 0, kg_mm: 0 }) { @aim().is_met(payload.burden()) }

    item = cargo[at]
    kept = most_pieces(item, count => @fits(payload.plus(item, count)))
    prove kept == 0 or @aim().is_met(payload.burden().plus(item, kept))
    removed[at] = item.count - kept
    payload = payload.plus(item, kept)
    spec path = path + [kept]
  }

  proof path_is_removal(@truck, ranked, removed, path)
  @consider(removed, payload)
}

fn LoadingOrder.rank(self, item: Cargo, middle_mm: Int) -> Int {
  match self {
    :front_first => item.at_m.units
    :rear_first => -item.at_m.units
    :middle_first => (item.at_m.units - middle_mm).abs()
    :heaviest_first => -item.each_kg
  }
}

// A truck that is refused when it's empty may pass with cargo at one end, which lightens the other.
// The farther out a piece is, the more it does that for its weight.
fn Search.find_counterweight(edit self, max_steps: Size) {
  cargo = @truck.cargo
  front_first = indexes(cargo).sorted_by(at => cargo[at].at_m.units)
  for order in [front_first, front_first.reversed()] {
    guess = load_until_it_fits(cargo, order, max_steps, payload => @fits(payload))
    if guess is some(removed) { @adopt(removed) }
  }
}

// A depth-first branch and bound, which loads one item at each level. Returns whether it finished.
fn Search.try_every_choice(edit self, max_steps: Size) -> Bool {
  claim if result { keeps_most(@aim(), @best_kept_kg) }
  claim @best_kept_kg >= old @best_kept_kg

  cargo = @truck.cargo
  overhangs = cargo.map(item => @truck.is_overhanging(item))

  // Overhanging items are settled first. Nothing after them lightens an axle, so from there on an
  // overloaded branch can be dropped.
  order = indexes(cargo).sorted_by(at => (not overhangs[at], -cargo[at].each_kg))
  var removed = List.filled(cargo.size, 0), payload = Payload {}, depth = 0
  var unsettled_kg = cargo.sum(item => item.count * item.each_kg)
  var is_descending = true

  // proofs/search.stet explains the terms of this proof.
  spec aim = @aim()
  spec items = in_order(cargo, order)
  spec var path: [Int] = []
  proof each_index_once(order, cargo.size)
  prove every later in 0..order.size {
    every level in 0..later {
      if not overhangs[order[level]] { not overhangs[order[later]] }
    }
  }

  proof same_weight_in_order(cargo, order)
  for _ in 0..max_steps {
    invariant @aim() == aim and @best_kept_kg >= old @best_kept_kg
    invariant path.size == depth and follows(cargo, order, removed, path)
    invariant payload.burden() == loaded(items, path) and unsettled_kg == weight_from(items, depth)
    invariant fuller_are_ruled_out(aim, items, path, @best_kept_kg)
    invariant is_descending or is_ruled_out(aim, items, depth, loaded(items, path), @best_kept_kg)

    if is_descending and depth == cargo.size {
      spec best_kg = @best_kept_kg
      proof path_is_removal(@truck, order, removed, path)
      @consider(removed, payload)
      proof fuller_stay_ruled_out(aim, items, path, best_kg, @best_kept_kg)
    }

    proof too_light(aim, items, depth, loaded(items, path), @best_kept_kg)
    if depth == cargo.size or payload.kg + unsettled_kg <= @best_kept_kg { is_descending = false }
    if is_descending {
      at = order[depth]
      item = cargo[at]
      kept = most_pieces(
        item,
        count => overhangs[at] or not @is_surely_overloaded(payload.plus(item, count)),
      )
      prove kept == item.count
        or (not overhangs[at] and is_hopeless(aim, loaded(items, path).plus(item, kept + 1)))
      prove if not overhangs[at] { are_between_groups(aim, items, depth) }
      proof descend(aim, items, path, kept, @best_kept_kg)
      proof one_more_item(items, path, kept)
      spec path = path + [kept]
      removed[at] = item.count - kept
      payload = payload.plus(item, kept)
      unsettled_kg -= item.count * item.each_kg
      depth += 1
      continue
    }

    if depth == 0 {
      proof all_are_ruled_out(aim, order, @best_kept_kg)
      return true
    }

    // Try the latest item with one piece fewer, or if that can't win, go back to the one before.
    at = order[depth - 1]
    item = cargo[at]
    if removed[at] < item.count and payload.kg - item.each_kg + unsettled_kg > @best_kept_kg {
      proof step_aside(aim, items, path, @best_kept_kg)
      spec path = path[..depth - 1] + [path[depth - 1] - 1]
      removed[at] += 1
      payload = payload.plus(item, -1)
      is_descending = true
    } else {
      proof go_back(aim, items, path, @best_kept_kg)
      spec path = path[..depth - 1]
      payload = payload.plus(item, removed[at] - item.count)
      unsettled_kg += item.count * item.each_kg
      depth -= 1
    }
  }

  false
}

fn Search.consider(edit self, removed: [Int], kept: Payload) {
  proved require @truck.can_lose(removed) and kept.burden() == @truck.burden_without(removed)
  claim @best_kept_kg >= old @best_kept_kg
  claim kept.kg <= @best_kept_kg or not @aim().is_met(kept.burden())

  if kept.kg > @best_kept_kg and @fits(kept) {
    @best_removed = removed
    @best_kept_kg = kept.kg
  }
}

// Like `consider`, for a guess, which comes with no proof.
fn Search.adopt(edit self, removed: [Int]) {
  claim @best_kept_kg >= old @best_kept_kg

  offer = check_unloading(@truck, removed, @route) else panic("a guess was refused")
  if not offer.trip.verdict.meets(@goal) { panic("a guess missed its goal") }
  kept_kg = offer.lighter.cargo.sum(item => item.count * item.each_kg)
  if kept_kg > @best_kept_kg {
    @best_removed = removed
    @best_kept_kg = kept_kg
  }
}

// Whether the truck stands on all its axles, can steer, and meets the goal on the whole route.
fn Search.fits(edit self, payload: Payload) -> Bool {
  claim result == @aim().is_met(payload.burden())

  axles = @truck.axles_under(payload) else return false
  proof axles_decide(@truck, payload.burden(), axles, @route, @goal)
  proof axles_decide_steering(@truck, payload.burden(), axles)
  can_steer = @truck.steering(axles).can_steer()

  // A load that can't steer may still reveal an obstacle, but a long route is too slow to try with
  // every one of them.
  if not can_steer and payload.kg <= @most_allowed_kg { return false }
  if @obstacles.any(bridge => bridge.refuses(axles, @truck.width_m, @goal)) { return false }
  if @route.first_where(bridge => bridge.refuses(axles, @truck.width_m, @goal)) is some(obstacle) {
    @obstacles.push(obstacle)
    return false
  }

  @most_allowed_kg = max(@most_allowed_kg, payload.kg)
  can_steer
}

// A truck that tips or can't steer doesn't count, since more cargo may mend that.
fn Search.is_surely_overloaded(self, payload: Payload) -> Bool {
  claim if result { is_hopeless(@aim(), payload.burden()) }

  axles = @truck.axles_under(payload) else return false
  @obstacles.any(bridge => bridge.refuses(axles, @truck.width_m, @goal))
}

// Finds by halving the largest count that's accepted, or else 0.
fn most_pieces(item: Cargo, accepts: fn(Int) -> Bool) -> Int {
  claim 0 <= result <= item.count
  claim result == item.count or not accepts(result + 1)

  if accepts(item.count) { return item.count }
  var low = 0, high: Int = item.count
  while high - low > 1 {
    middle = (low + high) / 2
    if accepts(middle) { low = middle } else { high = middle }
  }

  low
}

fn indexes(cargo: [Cargo]) -> List<Int> {
  claim result == range_list(0, cargo.size)

  List.filled_by(cargo.size, at => at)
}
