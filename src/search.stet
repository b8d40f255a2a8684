// Looks for the heaviest part of a truck's cargo that gets a verdict on a route. It only proposes:
// `check_unloading` decides what is offered.
import ./bridges { Verdict }
import ./routes { Route, route_verdict }
import ./trucks { Cargo, Payload, Truck }

pub data Proposal {
  removed: List<Int>?,  // how many pieces, for each item of the cargo
}

type Search {
  truck: read Truck,
  route: read Route,
  goal: Verdict,
  best_removed: List<Int>? = none,
  best_kept_kg: Int = -1,
}

type Trial = fits | tips | overloaded

// What is best left behind depends on which limit is in the way, so each of these is tried.
type LoadingOrder = front_first | rear_first | middle_first | heaviest_first

pub fn propose(truck: Truck, route: Route, goal: Verdict) -> Proposal {
  var search = Search { truck, route, goal }
  for order in LoadingOrder.all { search.reload(order) }
  Proposal { removed: search.best_removed }
}

// Empties the truck, and puts back as much of each item in turn as will fit.
fn Search.reload(edit self, order: LoadingOrder) {
  cargo = @truck.cargo
  middle_mm = @truck.axle_spacings_m.sum(spacing => spacing.units) / 2
  var removed = List.filled(cargo.size, 0), payload = Payload {}
  for at in indexes(cargo).sorted_by(at => order.rank(cargo[at], middle_mm)) {
    item = cargo[at]
    kept = most_pieces(item, count => @trial(payload.plus(item, count)) == :fits)
    removed[at] = item.count - kept
    payload = payload.plus(item, kept)
  }

  @consider(removed, payload)
}

fn LoadingOrder.rank(self, item: Cargo, middle_mm: Int) -> Int {
  match self {
    :front_first => item.at_m.units
    :rear_first => -item.at_m.units
    :middle_first => (item.at_m.units - middle_mm).abs()
    :heaviest_first => -item.each_kg
  }
}

fn Search.consider(edit self, removed: [Int], kept: Payload) {
  if kept.kg > @best_kept_kg and @trial(kept) == :fits {
    @best_removed = removed
    @best_kept_kg = kept.kg
  }
}

fn Search.trial(self, payload: Payload) -> Trial {
  axles = @truck.axles_under(payload) else return :tips
  if route_verdict(@route, axles, @truck.width_m).meets(@goal) { :fits } else { :overloaded }
}

// Finds by halving the largest count that's accepted, or else 0.
fn most_pieces(item: Cargo, accepts: fn(Int) -> Bool) -> Int {
  if accepts(item.count) { return item.count }
  var low = 0, high: Int = item.count
  while high - low > 1 {
    middle = (low + high) / 2
    if accepts(middle) { low = middle } else { high = middle }
  }

  low
}

fn indexes(cargo: [Cargo]) -> List<Int> { List.filled_by(cargo.size, at => at) }
