// A truck while pieces are put on it. It keeps running totals, so that trying one more piece
// doesn't mean adding up all of its cargo again.
import ./bridges { Bridge, Verdict }
import ./loads { Load }
import ./routes { Route }
import ./trucks { Axles, Payload, Place, Truck }
import ./units { Kilograms, Length, max_kg }

// All that decides where a piece fits. Its width is that of its own truck, as it was entered.
pub data Piece { kg: Kilograms, width_m: Length }

pub type Carrier {
  chassis: read Truck,  // only its axles and its least front share are used
  spare: [Place],
  route: read Route,
  goal: Verdict,
  room_kg: List<Int>,
  width_m: Length,
  payload: Payload,
  // The index of the last bridge to refuse a piece, which is likely to refuse the next as well.
  obstacle: Size = 0,
}

// `spare` has the truck's places as the plan lists them.
pub fn Carrier.new(load: Load, spare: [Place], route: Route, goal: Verdict) -> Carrier {
  Carrier {
    chassis: load.loaded,
    spare,
    route,
    goal,
    room_kg: load.room_kg,
    width_m: load.loaded.width_m,
    payload: load.loaded.payload(),
  }
}

// The first of the truck's places where the piece fits.
pub fn Carrier.place_for(edit self, piece: Piece) -> Size? {
  for place in 0..@spare.size {
    if piece.kg <= @room_kg[place] and @can_bear(piece, place) { return place }
  }

  none
}

pub fn Carrier.put_on(edit self, piece: Piece, place: Size) {
  @payload = @payload_with(piece, place)
  @width_m = max(@width_m, piece.width_m)
  @room_kg[place] -= piece.kg
}

fn Carrier.can_bear(edit self, piece: Piece, place: Size) -> Bool {
  payload = @payload_with(piece, place)
  if @chassis.empty_axle_kg.sum() + payload.kg > max_kg { return false }
  axles = @chassis.axles_under(payload) else return false
  if not @chassis.steering(axles).can_steer() { return false }

  width_m = max(@width_m, piece.width_m)
  if @is_refused(@route[@obstacle], axles, width_m) { return false }
  @obstacle = @route.find_where(bridge => @is_refused(bridge, axles, width_m)) else return true
  false
}

fn Carrier.is_refused(self, bridge: Bridge, axles: Axles, width_m: Length) -> Bool {
  not bridge.judge(axles, width_m).verdict.meets(@goal)
}

fn Carrier.payload_with(self, piece: Piece, place: Size) -> Payload {
  Payload {
    kg: @payload.kg + piece.kg,
    kg_mm: @payload.kg_mm + piece.kg * @spare[place].at_m.units,
  }
}
