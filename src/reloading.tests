import ./samples { crate, deck, flatbed, girder, loaded, lorry, unrated }
import ./trucks { Cargo, Place }
import ./units { Kilograms, Length, Position }

test "what comes off one truck goes on another, and the rest is left behind" {
  sheet = reload([loaded(), flatbed(2, 2500)], [deck(5000, 7000)], :normally)
  expect sheet.sections[0].advice.unloading?.removed == [3]
  expect sheet.sections[1].load?.put_on == [Placement { place: 0, from: 0, item: 0, count: 2 }]
  expect sheet.left_behind == [[1], []] and not sheet.leaves_nothing()

  expect reload([loaded(), flatbed(2, 2500)], [deck(5000, 7000)], :alone).leaves_nothing()
}

test "unloading adds no room" {
  truck = Truck { ..loaded(), spare: [Place { at_m: 0, kg: 999 }] }
  expect reload([truck], [deck(7000, 7000)], :alone).left_behind == [[1]]
}

test "a truck that stays behind takes nothing, and gives up all its cargo" {
  heavy = Truck { ..flatbed(2, 9000), empty_axle_kg: [3000, 9001], cargo: [crate(100, 2)] }
  sheet = reload([heavy, flatbed(2, 100)], [deck(9000, 9000)], :alone)
  expect sheet.sections[0].load is none and sheet.sections[1].load?.room_kg == [0]
  expect sheet.left_behind == [[0], []] and not sheet.leaves_nothing()
}

test "nothing goes on a route with an unrated bridge" {
  sheet = reload([loaded(), flatbed(2, 9000)], [girder(9000), unrated()], each(Goal.all))
  expect sheet.sections.all(section => section.load is none) and sheet.left_behind == [[6], []]
}

test "a truck that takes wide cargo doesn't pass that width on with its own" {
  wide = Truck { ..loaded(), width_m: 4 }
  middle = Truck { ..lorry([crate(500, 4), crate(5000, 4)]), spare: [Place { at_m: 0, kg: 1000 }] }
  sheet = reload([wide, middle, flatbed(2, 500)], [deck(7000, 7000)], :alone)
  expect sheet.leaves_nothing()
  expect sheet.sections.map(section => section.load?.loaded.width_m) == [4, 4, 2.5]
}

test "a convoy with a truck that would tip is refused" {
  expect reload([loaded(), lorry([crate(3000, 8)])], [girder(9000)], :alone) fails :would_tip(1)
}

test "a convoy of over a million pieces is refused, even if none has to move" {
  half = lorry([Cargo { ..crate(1, 2), count: 500_000 }])
  route: Route = [deck(900_000, 900_000)]
  expect reload([half, half], route, :alone).leaves_nothing()
  expect reload([half, half, lorry([crate(1, 2)])], route, :alone) fails :too_many_pieces
}

// With at most 20 pieces of each of three items, a truck weighs up to just what a plan allows.
type Count = Int where 0 <= it <= 20
type Heavy = Int where 1 <= it <= 10_000_000
type EmptyAxle = Int where 1 <= it <= 200_000_000

data ExtremeTruck {
  spacing_m: Length,
  empty_kg: [EmptyAxle; 2],
  items: [(Count, Heavy, Position); 3],
  spare: [Place; 2],
}

fn ExtremeTruck.truck(self) -> Truck {
  Truck {
    ..lorry(@items.map(((count, kg, at_m)) => Cargo { ..crate(kg, at_m), count })),
    axle_spacings_m: [@spacing_m],
    empty_axle_kg: @empty_kg.map(kg => kg),
    spare: @spare.map(place => place),
  }
}

test "extreme sizes don't overflow, and the checks accept what the sharing proposes" (
  extremes: [ExtremeTruck; 3],
  axle_kg: Kilograms,
) {
  convoy = extremes.map(extreme => extreme.truck()).filter(truck => truck.axles() is not none)
  sheet = reload(convoy, [deck(axle_kg, axle_kg)], :alone, search_steps: 50)
  going =
    sheet.sections.sum(section => section.load?.loaded.cargo.sum(item => Int(item.count)) else 0)
  left = sheet.left_behind.sum(counts => counts.sum())
  expect going + left == convoy.sum(truck => truck.cargo.sum(item => Int(item.count)))
}
