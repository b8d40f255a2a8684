// A truck while pieces are put on it. It keeps running totals, so that trying one more piece
// doesn't mean adding up all of its cargo again.
import ./bridges { Verdict }
import ./loads { Load }
import ./routes { Route, route_verdict }
import ./trucks { Payload, Place, Truck }
import ./units { Kilograms, Length, max_kg }

// All that decides where a piece fits. Its width is that of its own truck, as it was entered.
pub data Piece { kg: Kilograms, width_m: Length }

pub type Carrier {
  chassis: read Truck,  // only its axles and its least front share are used
  spare: [Place],
  room_kg: List<Int>,
  width_m: Length,
  payload: Payload,
}

// `spare` has the truck's places as the plan lists them.
pub fn Carrier.new(load: Load, spare: [Place]) -> Carrier {
  Carrier {
    chassis: load.loaded,
    spare,
    room_kg: load.room_kg,
    width_m: load.loaded.width_m,
    payload: load.loaded.payload(),
  }
}

// The first of the truck's places where the piece fits.
pub fn Carrier.place_for(self, piece: Piece, route: Route, goal: Verdict) -> Size? {
  for place in 0..@spare.size {
    if @fits(piece, place, route, goal) { return place }
  }

  none
}

pub fn Carrier.put_on(edit self, piece: Piece, place: Size) {
  @payload = @payload_with(piece, place)
  @width_m = max(@width_m, piece.width_m)
  @room_kg[place] -= piece.kg
}

fn Carrier.fits(self, piece: Piece, place: Size, route: Route, goal: Verdict) -> Bool {
  if piece.kg > @room_kg[place] { return false }
  payload = @payload_with(piece, place)
  if @chassis.empty_axle_kg.sum() + payload.kg > max_kg { return false }
  axles = @chassis.axles_under(payload) else return false
  @chassis.steering(axles).can_steer()
    and route_verdict(route, axles, max(@width_m, piece.width_m)).meets(goal)
}

fn Carrier.payload_with(self, piece: Piece, place: Size) -> Payload {
  Payload {
    kg: @payload.kg + piece.kg,
    kg_mm: @payload.kg_mm + piece.kg * @spare[place].at_m.units,
  }
}
