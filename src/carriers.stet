// A truck while pieces are put on it. It keeps running totals, so that trying one more piece
// doesn't mean adding up all of its cargo again.
import ./bridges { Verdict }
import ./loads { Load }
import ./routes { Route, route_allows }
import ./trucks { Axles, Burden, Payload, Place, Truck }
import ./units { Kilograms, Length, max_kg }

// All that decides where a piece fits. Its width is that of its own truck, as it was entered.
pub data Piece { kg: Kilograms, width_m: Length }

pub type Carrier {
  chassis: read Truck,  // only its axles and its least front share are used
  spare: [Place],
  route: read Route,
  goal: Verdict,
  room_kg: List<Int>,
  width_m: Length,
  payload: Payload,
  // The index of the last bridge to refuse a piece, which is likely to refuse the next as well.
  obstacle: Size = 0,
}

// `spare` has the truck's places as the plan lists them.
pub fn Carrier.new(load: Load, spare: [Place], route: Route, goal: Verdict) -> Carrier {
  claim every piece: Piece {
    result.has_place_for(piece) == would_fit(piece, load, spare, route, goal)
  }

  Carrier {
    chassis: load.loaded,
    spare,
    route,
    goal,
    room_kg: load.room_kg,
    width_m: load.loaded.width_m,
    payload: load.loaded.payload(),
  }
}

// The first of the truck's places where the piece fits.
pub fn Carrier.place_for(edit self, piece: Piece) -> Size? {
  claim identical(self, Carrier { ..old self, obstacle: @obstacle })
  claim if result is some(place) { @fits(piece, place) }
  claim every earlier in 0..(result else @spare.size) { not @fits(piece, earlier) }

  for place in 0..@spare.size {
    if piece.kg <= @room_kg[place] and @can_bear(piece, place) { return place }
  }

  none
}

pub fn Carrier.put_on(edit self, piece: Piece, place: Size) {
  @payload = @payload_with(piece, place)
  @width_m = max(@width_m, piece.width_m)
  @room_kg[place] -= piece.kg
}

fn Carrier.can_bear(edit self, piece: Piece, place: Size) -> Bool {
  claim identical(self, Carrier { ..old self, obstacle: @obstacle })
  claim result == @may_bear(piece, place)

  payload = @payload_with(piece, place)
  if @chassis.empty_axle_kg.sum() + payload.kg > max_kg { return false }
  axles = @chassis.axles_under(payload) else return false
  width_m = max(@width_m, piece.width_m)
  proof axles_decide_bearing(@chassis, payload.burden(), axles, width_m, @route, @goal)
  if not @chassis.steering(axles).can_steer() { return false }
  if @route[@obstacle].refuses(axles, width_m, @goal) { return false }
  @obstacle = @route.find_where(bridge => bridge.refuses(axles, width_m, @goal)) else return true
  false
}

fn Carrier.payload_with(self, piece: Piece, place: Size) -> Payload {
  Payload {
    kg: @payload.kg + piece.kg,
    kg_mm: @payload.kg_mm + piece.kg * @spare[place].at_m.units,
  }
}

// What the claims above mean.

// Some place on the truck that has this load would take the piece.
pub spec fn would_fit(
  piece: Piece,
  load: Load,
  spare: [Place],
  route: Route,
  goal: Verdict,
) -> Bool {
  any at in 0..min(spare.size, load.room_kg.size) {
    piece.kg <= load.room_kg[at]
      and may_bear(
        load.loaded,
        piece.added_to(load.loaded.burden(), spare[at]),
        max(load.loaded.width_m, piece.width_m),
        route,
        goal,
      )
  }
}

// With this burden and width, the truck weighs no more than a plan allows, stands on all its axles,
// can steer, and is allowed the goal on every bridge.
spec fn may_bear(
  truck: Truck,
  burden: Burden,
  width_m: Length,
  route: Route,
  goal: Verdict,
) -> Bool {
  opaque
  truck.empty_axle_kg.sum() + burden.kg <= max_kg and any axles: Axles {
    truck.rests_on(axles, burden)
      and truck.steers_on(axles)
      and route_allows(route, axles, width_m, goal)
  }
}

// Only one set of axles bears a burden, so those decide.
proof fn axles_decide_bearing(
  truck: Truck,
  burden: Burden,
  axles: Axles,
  width_m: Length,
  route: Route,
  goal: Verdict,
) {
  require truck.rests_on(axles, burden) and truck.empty_axle_kg.sum() + burden.kg <= max_kg
  claim may_bear(truck, burden, width_m, route, goal)
    == (truck.steers_on(axles) and route_allows(route, axles, width_m, goal))
}

spec fn Piece.added_to(self, burden: Burden, place: Place) -> Burden {
  Burden { kg: burden.kg + @kg, kg_mm: burden.kg_mm + @kg * place.at_m.units }
}

pub spec fn Carrier.fits(self, piece: Piece, place: Int) -> Bool {
  0 <= place < @room_kg.size and piece.kg <= @room_kg[place] and @may_bear(piece, place)
}

spec fn Carrier.may_bear(self, piece: Piece, place: Int) -> Bool {
  0 <= place < @spare.size
    and may_bear(
      @chassis,
      piece.added_to(@payload.burden(), @spare[place]),
      max(@width_m, piece.width_m),
      @route,
      @goal,
    )
}

pub spec fn Carrier.has_place_for(self, piece: Piece) -> Bool {
  any place in 0..@spare.size { @fits(piece, place) }
}
