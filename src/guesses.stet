// Quick ways to a good load, for cargo with too many choices to try them all. Nothing here is
// proved, so the search checks each guess. A guess says how many pieces to remove of each item.
import ./trucks { Cargo, Payload }

// Swaps pieces that are on the truck for a greater weight of pieces that are off it, for as long as
// some swap fits. That shifts the weight to the axles that have room for it.
pub fn swap_for_more(
  cargo: [Cargo],
  take removed: List<Int>,
  max_steps: Size,
  fits: fn(Payload) -> Bool,
) -> List<Int> {
  var payload = Payload {}
  for at, item in cargo { payload = payload.plus(item, item.count - removed[at]) }

  var steps = 0, has_gained = true
  while has_gained {
    has_gained = false
    for on, going_on in cargo {
      for off, going_off in cargo {
        var pieces_off = 0
        loop {
          if steps == max_steps { return removed }
          steps += 1
          pieces_on = pieces_off * going_off.each_kg / going_on.each_kg + 1
          if pieces_on > removed[on] or pieces_off > going_off.count - removed[off] { break }

          swapped = payload.plus(going_off, -pieces_off).plus(going_on, pieces_on)
          if fits(swapped) {
            removed[off] += pieces_off
            removed[on] -= pieces_on
            (payload, has_gained, pieces_off) = (swapped, true, 0)
          } else {
            // It may take a large swap to make room for one more piece.
            pieces_off += 1 + pieces_off / 8
          }
        }
      }
    }
  }

  removed
}

// Puts pieces on the empty truck one at a time, in this order of the items, until the load fits.
pub fn load_until_it_fits(
  cargo: [Cargo],
  order: [Int],
  max_steps: Size,
  fits: fn(Payload) -> Bool,
) -> List<Int>? {
  var removed = cargo.map(item => Int(item.count)), payload = Payload {}, steps = 0
  for at in order {
    while removed[at] > 0 {
      // The last piece may be of any item, since the next in order could be too heavy.
      for last in order {
        if steps == max_steps { return none }
        steps += 1
        if removed[last] > 0 and fits(payload.plus(cargo[last], 1)) {
          removed[last] -= 1
          return removed
        }
      }

      removed[at] -= 1
      payload = payload.plus(cargo[at], 1)
    }
  }

  none
}
