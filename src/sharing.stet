// Shares the pieces that came off among the trucks that go. It only proposes: `reload` checks the
// loads and what is left.
import ./bridges { Verdict }
import ./carriers { Carrier, Piece }
import ./loads { Load, Placement }
import ./routes { Route }
import ./trucks { Truck }

// The pieces of one item that are still to be placed.
data Lot { from: Size, item: Size, count: Int, piece: Piece, urgent: Bool }

// A truck that goes, and how many pieces it has taken for each place, truck and item.
type Taker { carrier: Carrier, counts: Map<(Size, Size, Size), Int> = Map() }

// Returns what to put on each truck, by place and then in the plan's order. A truck that stays
// behind has none in `starts`, and `given_up` has a count for each truck and item.
pub fn share(
  convoy: [Truck],
  starts: [Load?],
  given_up: [List<Int>],
  route: Route,
  goal: Verdict,
) -> List<List<Placement>> {
  var takers = List<Taker?>()
  for at, start in starts {
    takers.push(
      if start is some(load) {
        Taker { carrier: Carrier(load, convoy[at].spare, route, goal) }
      } else {
        none
      }
    )
  }

  // A piece that didn't fit may do so once another has gone on as its counterweight.
  var lots = lots_in_order(convoy, given_up), has_placed = true
  while has_placed {
    has_placed = false
    for edit lot in lots {
      // A lot's pieces are alike, so a truck that has refused one would refuse the rest.
      for turn in 0..takers.size {
        edit taker = takers[truck_to_try(turn, lot.from)] else continue
        if taker.take_from(edit lot) { has_placed = true }
        if lot.count == 0 { break }
      }
    }

    lots.retain(lot => lot.count > 0)
  }

  takers.map(taker => taker?.placements() else [])
}

// Urgent first, then heaviest first, then in the plan's order.
fn lots_in_order(convoy: [Truck], given_up: [List<Int>]) -> List<Lot> {
  var lots = List<Lot>()
  for from, truck in convoy {
    for item, cargo in truck.cargo {
      count = given_up[from][item]
      piece = Piece { kg: cargo.each_kg, width_m: truck.width_m }
      if count > 0 {
        lots.push(Lot { from, item, count, piece, urgent: cargo.urgent })
      }
    }
  }

  lots.sort_by(lot => (not lot.urgent, -lot.piece.kg))
  lots
}

// A piece tries its own truck first, and then the others in order.
fn truck_to_try(turn: Size, own: Size) -> Size {
  if turn == 0 { own } else if turn <= own { turn - 1 } else { turn }
}

// Puts on pieces one at a time, for as long as they fit. Returns whether any did.
fn Taker.take_from(edit self, edit lot: Lot) -> Bool {
  offered = lot.count
  while lot.count > 0 {
    place = @carrier.place_for(lot.piece) else break
    @carrier.put_on(lot.piece, place)
    @counts.increment((place, lot.from, lot.item))
    lot.count -= 1
  }

  lot.count < offered
}

fn Taker.placements(self) -> List<Placement> {
  @counts
    .map(((place, from, item), count) => Placement { place, from, item, count })
    .sorted_by(placement => (placement.place, placement.from, placement.item))
}
