import ./samples { crate, deck, flatbed, girder, lorry, unrated }
import ./trucks { Cargo, Pieces, Place }

// It has 8,000 kg on its rear axle.
fn loaded() -> Truck { lorry([Cargo { ..crate(1000, 4), count: 6 }]) }

fn Sheet.left(self) -> List<List<Int>> { @sections.map(section => section.left_behind) }

test "what comes off one truck goes on another, and the rest is left behind" {
  sheet = reload([loaded(), flatbed(2, 2500)], [deck(5000, 7000)], :normally)
  expect sheet.sections[0].advice.unloading?.removed == [3]
  expect sheet.sections[1].load?.put_on == [Placement { place: 0, from: 0, item: 0, count: 2 }]
  expect sheet.left() == [[1], []] and not sheet.leaves_nothing()

  expect reload([loaded(), flatbed(2, 2500)], [deck(5000, 7000)], :alone).leaves_nothing()
}

test "unloading adds no room" {
  truck = Truck { ..loaded(), spare: [Place { at_m: 0, kg: 999 }] }
  expect reload([truck], [deck(7000, 7000)], :alone).left() == [[1]]
}

test "a truck that stays behind takes nothing, and gives up all its cargo" {
  heavy = Truck { ..flatbed(2, 9000), empty_axle_kg: [3000, 9001], cargo: [crate(100, 2)] }
  sheet = reload([heavy, flatbed(2, 100)], [deck(9000, 9000)], :alone)
  expect sheet.sections[0].load is none and sheet.sections[1].load?.room_kg == [0]
  expect sheet.left() == [[0], []] and not sheet.leaves_nothing()
}

test "nothing goes on a route with an unrated bridge" {
  sheet = reload([loaded(), flatbed(2, 9000)], [girder(9000), unrated()], each(Goal.all))
  expect sheet.sections.all(section => section.load is none) and sheet.left() == [[6], []]
}

test "a truck that takes wide cargo doesn't pass that width on with its own" {
  wide = Truck { ..loaded(), width_m: 4 }
  middle = Truck { ..lorry([crate(500, 4), crate(5000, 4)]), spare: [Place { at_m: 0, kg: 1000 }] }
  sheet = reload([wide, middle, flatbed(2, 500)], [deck(7000, 7000)], :alone)
  expect sheet.leaves_nothing()
  expect sheet.sections.map(section => section.load?.loaded.width_m) == [4, 4, 2.5]
}

test "a convoy with a truck that would tip is refused" {
  expect reload([loaded(), lorry([crate(3000, 8)])], [girder(9000)], :alone) fails :would_tip(1)
}

test "a convoy of over a million pieces is refused, even if none has to move" {
  half = lorry([Cargo { ..crate(1, 2), count: 500_000 }])
  route: Route = [deck(900_000, 900_000)]
  expect reload([half, half], route, :alone).leaves_nothing()
  expect reload([half, half, lorry([crate(1, 2)])], route, :alone) fails :too_many_pieces
}
