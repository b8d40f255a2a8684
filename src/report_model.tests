// What a report has to say. This shares no code with src/report.stet, and takes as little as it can
// from the assessment: it finds the reasons for a refusal itself, and unloads the truck by the
// counts to judge it afresh, as a planner would.
import ./bridges { Bridge, Crossing, Limits, Verdict }
import ./checkpoints { LocalClearance }
import ./clearance { Advice, Clearance, assess }
import ./routes { Route }
import ./trucks { Axles, Truck }

// Takes the commas out of large numbers, which `expected_report` doesn't write.
pub fn without_commas(text: Str) -> Text {
  text.replace(", ", "\t").replace(",", "").replace("\t", ", ")
}

pub fn expected_report(truck: Truck, route: Route, clearance: Clearance) -> Text {
  trip = clearance.trip
  var text = "{truck.name}: {words(trip.verdict).upper_ascii()}\n"
  text += "  {weighing(truck, trip.axles)}, {thousandths(truck.width_m.units)} m wide\n"
  text += steering_line(truck, trip.axles)
  for at, bridge in route {
    text += crossing_lines(truck, trip.axles, bridge, trip.crossings[at])
  }

  for advice in clearance.advice { text += advice_lines(truck, route, advice) }
  text
}

// The section for one bridge's spans, whose verdicts and figures are those of the whole route's
// report.
pub fn expected_at(truck: Truck, route: Route, shown: [Int], answer: LocalClearance) -> Text {
  trip = (assess(truck, route, search_steps: 0) catch _ { panic("the truck tips") }).trip
  spans: Route = shown.map(at => route[at])
  name = spans[0].name
  worst = worst_of(shown.map(at => trip.crossings[at].verdict))
  var text = "{truck.name} at {name}: {words(worst).upper_ascii()}\n"
  text += "  {weighing(truck, trip.axles)}, {thousandths(truck.width_m.units)} m wide\n"
  text += steering_line(truck, trip.axles)
  for at in shown {
    text += crossing_lines(truck, trip.axles, route[at], trip.crossings[at])
  }

  for verdict in Verdict.all[Int(worst) + 1..].reversed() {
    text += elsewhere_line(route, trip.crossings, verdict)
  }

  for goal in Verdict.all[..Int(worst)].reversed() {
    advice = answer.clearance.advice.first_where(each => each.goal == goal) else panic("no advice")
    lines = advice_lines(truck, spans, advice).replace("every bridge", name)
    text += if answer.blocked.has(goal) {
      "{lines.trim_suffix(".\n")} and suits the other bridges.\n"
        + "    (another bridge would refuse it or give a worse verdict: see the whole report)\n"
    } else {
      lines
    }
  }

  text
}

fn worst_of(verdicts: [Verdict]) -> Verdict {
  Verdict.all.last_where(verdict => verdicts.has(verdict)) else panic("a bridge has a span")
}

// This takes the spans of a bridge that isn't shown to have exactly the same name.
fn elsewhere_line(route: Route, crossings: [Crossing], verdict: Verdict) -> Text {
  var verdicts = Map<Text, List<Verdict>>()
  for at, bridge in route {
    verdicts.get_or_insert(bridge.name, []).push(crossings[at].verdict)
  }

  names = verdicts.keys().filter(name => worst_of(verdicts[name]) == verdict)
  if names.is_empty() { return "" }
  "  elsewhere on the route, {words(verdict)}: {names.join("; ")}\n"
}

pub fn steering_line(truck: Truck, axles: Axles) -> Text {
  front_kg = axles.first_items(truck.front_axles).sum(axle => axle.kg)
  (total_kg, percent) = (truck.total_kg(), truck.least_front_percent)
  if front_kg >= (total_kg * percent).ceil_div(100) { return "" }
  "  too light in front to steer: {front_kg} of {total_kg} kg is under {percent}%\n"
}

fn crossing_lines(truck: Truck, axles: Axles, bridge: Bridge, crossing: Crossing) -> Text {
  worst = crossing.strain.worst
  var text = "  {bridge.name}: {words(crossing.verdict)}\n"
  text += "    worst bending {thousandths(worst.bending_knm.units)} kN·m, "
  text += "with axle {worst.axle + 1} at {thousandths(worst.axle_at_m.units)} m "
  text += "of {thousandths(bridge.span_m.units)} m\n"

  rating = bridge.rating else return text + "    the bridge has no rating\n"
  for (kind, limits) in [("normal", rating.normal), ("alone", rating.alone)] {
    if limits is some(most) {
      reasons = excesses(truck, axles, worst.bending_knm.units, most)
      if reasons.is_empty() { break }
      text += "    over the {kind} limits: {reasons.join(", ")}\n"
    } else {
      text += "    the bridge has no {kind} limits\n"
    }
  }

  text
}

fn excesses(truck: Truck, axles: Axles, bending_nm: Int, most: Limits) -> List<Text> {
  heaviest_kg = axles.map(axle => Int(axle.kg)).max() else panic("a truck has axles")
  var reasons = List<Text>()
  if bending_nm > most.bending_knm.units {
    reasons.push("bending {thousandths(bending_nm)} > {thousandths(most.bending_knm.units)} kN·m")
  }

  if heaviest_kg > most.axle_kg { reasons.push("axle {heaviest_kg} > {most.axle_kg} kg") }
  if truck.width_m > most.width_m {
    reasons.push("width {thousandths(truck.width_m.units)} > {thousandths(most.width_m.units)} m")
  }

  reasons
}

pub fn advice_lines(truck: Truck, route: Route, advice: Advice) -> Text {
  goal = if advice.goal == :cross_alone { "at least alone" } else { "normally" }
  offer = advice.unloading else {
    tried = if advice.is_search_complete { "" } else { " that was tried" }
    return "  No unloading{tried} lets it cross every bridge {goal}.\n"
      + width_line(truck, route, advice.goal)
  }

  var cargo = copy truck.cargo, counts = ""
  for at, item in truck.cargo {
    removed = offer.removed[at]
    if removed == 0 { continue }
    cargo[at].count -= removed
    counts += "    {item.name}: {removed} of {item.count} "
    counts += "({item.each_kg} kg each, at {thousandths(item.at_m.units)} m)\n"
  }

  lighter = Truck { ..truck, cargo }
  trip = (assess(lighter, route, search_steps: 0) catch _ { panic("the lighter truck tips") }).trip
  var text = "  To cross every bridge {goal}, remove {truck.total_kg() - lighter.total_kg()} kg:\n"
  text += counts
  if not advice.is_search_complete {
    text += "    (the search ran out of steps, so less may be enough)\n"
  }

  text += "    checked again with {weighing(lighter, trip.axles)}:\n"
  for at, bridge in route {
    text += "      {bridge.name}: {words(trip.crossings[at].verdict)}\n"
  }

  text
}

fn width_line(truck: Truck, route: Route, goal: Verdict) -> Text {
  for bridge in route {
    sets = [bridge.rating?.normal, bridge.rating?.alone]
    widths =
      sets.first_items(if goal == :cross_alone { 2 } else { 1 }).filter_map(set => set?.width_m)
    if not widths.is_empty() and widths.all(width_m => truck.width_m > width_m) {
      return "    (width is taken as fixed: if cargo makes it wide, enter it again without that cargo)\n"
    }
  }

  ""
}

pub table words(verdict: Verdict) -> Str {
  :cross_normally => "cross normally"
  :cross_alone    => "cross alone"
  :do_not_cross   => "do not cross"
}

pub fn weighing(truck: Truck, axles: Axles) -> Text {
  "axles {axles.map(axle => "{axle.kg}").join(" + ")} = {truck.total_kg()} kg"
}

pub fn thousandths(units: Int) -> Text {
  var digits = "{units.abs() / 1000}.{(units.abs() % 1000).zero_pad(3)}"
  while digits.ends_with("0") { _ = digits.pop() }
  "{if units < 0 { "-" } else { "" }}{digits.trim_suffix(".")}"
}
