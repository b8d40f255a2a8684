// What a loading sheet has to say, from the owner's rules alone. It places one piece at a time, and
// builds and judges a whole truck for each try. Only what comes off is taken from the library.
import ./bridges { Verdict }
import ./clearance { Advice, Goal, least_unloading }
import ./report_model { advice_lines, steering_line, thousandths, weighing, words }
import ./routes { Route, Trip, judge_trip }
import ./trucks { Cargo, Truck }
import ./units { max_kg }

pub data ExpectedSheet { text: Text, exit_code: u8 }

data Piece { from: Int, item: Int }
data Move { piece: Piece, to: Int, place: Int }

type Model {
  convoy: [Truck],
  route: read Route,
  goal: Verdict,
  advice: List<Advice>,
  moves: List<Move> = [],
}

// Like `expected_report`, this writes no commas in large numbers.
pub fn expected_sheet(
  convoy: [Truck],
  route: Route,
  goal: Goal,
  search_steps: Size,
) -> ExpectedSheet {
  advice = convoy.map(truck => least_unloading(truck, route, goal, search_steps))
  verdict: Verdict = if goal == :alone { :cross_alone } else { :cross_normally }
  var model = Model { convoy, route, goal: verdict, advice }
  var left = model.pieces_off()
  loop {
    var still_left = List<Piece>()
    for piece in left {
      if model.first_fit(piece) is some(move) {
        model.moves.push(move)
      } else {
        still_left.push(piece)
      }
    }

    if still_left == left { break }
    left = still_left
  }

  var text = ""
  for at in 0..convoy.size { text += model.section(at) + "\n" }
  all_go = left.is_empty() and advice.all(each => each.unloading is not none)
  ExpectedSheet { text: text + model.total(left), exit_code: if all_go { 0 } else { 1 } }
}

fn Model.item(self, piece: Piece) -> Cargo { @convoy[piece.from].cargo[piece.item] }

// One piece of each item, in the plan's order.
fn Model.kinds(self) -> List<Piece> {
  var kinds = List<Piece>()
  for from, truck in @convoy {
    for item in 0..truck.cargo.size { kinds.push(Piece { from, item }) }
  }

  kinds
}

fn Model.count_off(self, kind: Piece) -> Int {
  offer = @advice[kind.from].unloading else return @item(kind).count
  offer.removed[kind.item]
}

fn Model.pieces_off(self) -> List<Piece> {
  @kinds().flat_map(kind => List.filled(@count_off(kind), kind)).sorted_by(piece => {
    item = @item(piece)
    (if item.urgent { 0 } else { 1 }, -item.each_kg, piece.from, piece.item)
  })
}

fn Model.first_fit(self, piece: Piece) -> Move? {
  others = List.filled_by(@convoy.size, at => Int(at)).filter(at => at != piece.from)
  for to in [piece.from] + others {
    if @advice[to].unloading is none { continue }
    for place in 0..@convoy[to].spare.size {
      move = Move { piece, to, place }
      if @after(to, @moves + [move]) is not none { return move }
    }
  }

  none
}

// The truck after these moves, or none if that breaks any rule.
fn Model.after(self, to: Int, moves: [Move]) -> (Truck, Trip)? {
  entered = @convoy[to]
  var cargo = copy entered.cargo, width_m = entered.width_m
  for item in 0..cargo.size { cargo[item].count -= @count_off(Piece { from: to, item }) }
  for at, place in entered.spare {
    here = moves.filter(move => move.to == to and move.place == at)
    if here.sum(move => Int(@item(move.piece).each_kg)) > place.kg { return none }
    for move in here {
      cargo.push(Cargo { ..@item(move.piece), count: 1, at_m: place.at_m })
      if @convoy[move.piece.from].width_m > width_m { width_m = @convoy[move.piece.from].width_m }
    }
  }

  if entered.empty_axle_kg.sum() + kilograms(cargo) > max_kg { return none }
  truck = Truck { ..entered, cargo, width_m }
  trip = try judge_trip(truck, @route)
  if steering_line(truck, trip.axles) != "" { return none }
  if trip.crossings.any(each => each.verdict != @goal and each.verdict != :cross_normally) {
    return none
  }

  (truck, trip)
}

fn Model.section(self, at: Int) -> Text {
  (entered, advice) = (@convoy[at], @advice[at])
  if advice.unloading is none {
    axles = entered.axles() else panic("the truck tips")
    return "{entered.name}: STAYS BEHIND\n"
      + steering_line(entered, axles)
      + advice_lines(entered, @route, advice)
  }

  changes = @take_off_lines(at) + @put_on_lines(at)
  (truck, trip) = @after(at, @moves) else panic("the final load breaks a rule")
  var text = "{truck.name}: {words(trip.verdict).upper_ascii()} "
  text += if changes == "" { "as it is\n" } else { "once reloaded\n" + changes }
  text += "  checked again with {weighing(truck, trip.axles)}, "
  text += "{thousandths(truck.width_m.units)} m wide:\n"
  for index, bridge in @route {
    text += "    {bridge.name}: {words(trip.crossings[index].verdict)}\n"
  }

  text
}

fn Model.take_off_lines(self, from: Int) -> Text {
  var text = ""
  for at, item in @convoy[from].cargo {
    count = @count_off(Piece { from, item: at })
    if count == 0 { continue }
    text += "  take off {item.name}: {count} of {item.count} "
    text += "({item.each_kg} kg each, at {thousandths(item.at_m.units)} m)\n"
  }

  if text == "" or @advice[from].is_search_complete { return text }
  text + "  (the search ran out of steps, so less may be enough)\n"
}

fn Model.put_on_lines(self, to: Int) -> Text {
  var text = ""
  for at, place in @convoy[to].spare {
    for piece in @kinds() {
      count = @moves.count(move => move == Move { piece, to, place: at })
      if count == 0 { continue }
      text += "  put on {@item(piece).name}: {count} at {thousandths(place.at_m.units)} m "
      text += "{@source(piece)}\n"
    }
  }

  text
}

fn Model.total(self, left: [Piece]) -> Text {
  var all_kg = 0, going_kg = 0
  for at, truck in @convoy {
    all_kg += kilograms(truck.cargo)
    if @advice[at].unloading is not none and @after(at, @moves) is some((loaded, _)) {
      going_kg += kilograms(loaded.cargo)
    }
  }

  left_kg = left.sum(piece => Int(@item(piece).each_kg))
  var text = "Cargo: {going_kg} of {all_kg} kg goes, and {left_kg} kg is left behind\n"
  for kind in @kinds() {
    count = left.count(piece => piece == kind)
    if count == 0 { continue }
    text += "  {@item(kind).name}: {count} {@source(kind)}"
    text += if @item(kind).urgent { " URGENT\n" } else { "\n" }
  }

  text
}

fn Model.source(self, piece: Piece) -> Text {
  item = @item(piece)
  "({item.each_kg} kg each, from {@convoy[piece.from].name} at {thousandths(item.at_m.units)} m)"
}

fn kilograms(cargo: [Cargo]) -> Int { cargo.sum(item => item.count * item.each_kg) }
