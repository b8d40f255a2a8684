// Words a clearance or a loading sheet for a planner.
pub module

import printf { replace_control_chars }
import ./bridges { Bridge, Crossing, Limit, Limits, Strain, Verdict }
import ./checkpoints { Checkpoint, LocalClearance }
import ./clearance { Advice, Clearance }
import ./reloading { Section, Sheet }
import ./routes { Route, Trip }
import ./trucks { Axles, Cargo, Steering, Truck }
import ./units { KilonewtonMetres, Metres }
import ./unloading { Unloading }

// A plan can't say which cargo is wide.
const width_note =
  "(width is taken as fixed: if cargo makes it wide, enter it again without that cargo)"

const steps_note = "(the search ran out of steps, so less may be enough)"

const blocked_note =
  "(another bridge would refuse it or give a worse verdict: see the whole report)"

const whole_route = "every bridge"

pub fn describe(truck: Truck, route: Route, clearance: Clearance) -> Text {
  var text = describe_trip(truck.name, truck, route, clearance)
  for advice in clearance.advice { text += describe_advice(truck, route, whole_route, advice) }
  text
}

pub fn describe_at(truck: Truck, checkpoint: Checkpoint, answer: LocalClearance) -> Text {
  (name, spans) = (checkpoint.name(), checkpoint.spans)
  var text = describe_trip("{truck.name} at {name}", truck, spans, answer.clearance)
  for verdict in Verdict.all.reversed() {
    names = answer.elsewhere.filter(other => other.verdict == verdict).map(other => other.name)
    if names.is_empty() { continue }
    text += line(1, "elsewhere on the route, {verdict.words}: {names.join("; ")}")
  }

  for advice in answer.clearance.advice {
    if answer.blocked.has(advice.goal) {
      text += line(1, "{refusal_words(name, advice)} and suits the other bridges.")
      text += line(2, blocked_note)
    } else {
      text += describe_advice(truck, spans, name, advice)
    }
  }

  text
}

fn describe_trip(heading: Str, truck: Truck, route: Route, clearance: Clearance) -> Text {
  trip = clearance.trip
  var text = line(0, "{heading}: {trip.verdict.words.upper_ascii()}")
  text += line(1, "{weights(trip.axles)}, {metres(truck.width_m)} wide")
  if not clearance.steering.can_steer() { text += line(1, too_light(clearance.steering)) }
  for at, bridge in route { text += describe_crossing(bridge, trip.crossings[at]) }
  text
}

fn too_light(steering: Steering) -> Text {
  share = "{steering.front_kg.with_commas()} of {kilograms(steering.total_kg)}"
  "too light in front to steer: {share} is under {steering.least_front_percent}%"
}

fn describe_crossing(bridge: Bridge, crossing: Crossing) -> Text {
  worst = crossing.strain.worst
  place = "axle {worst.axle + 1} at {metres(worst.axle_at_m)} of {metres(bridge.span_m)}"
  var text = line(1, "{bridge.name}: {crossing.verdict.words}")
  text += line(2, "worst bending {kilonewton_metres(worst.bending_knm)}, with {place}")

  rating = bridge.rating else return text + line(2, "the bridge has no rating")
  if crossing.verdict != :cross_normally {
    text += line(2, why_refused("normal", rating.normal, crossing.strain))
  }

  if crossing.verdict == :do_not_cross {
    text += line(2, why_refused("alone", rating.alone, crossing.strain))
  }

  text
}

fn why_refused(kind: Str, limits: Limits?, strain: Strain) -> Text {
  most = limits else return "the bridge has no {kind} limits"
  excesses = Limit.all.filter(limit => most.is_exceeded(limit, strain)).map(limit => match limit {
    :bending => "bending {number(strain.worst.bending_knm)} > {kilonewton_metres(most.bending_knm)}"
    :axle => "axle {strain.heaviest_axle_kg.with_commas()} > {kilograms(most.axle_kg)}"
    :width => "width {number(strain.width_m)} > {metres(most.width_m)}"
  })

  "over the {kind} limits: {excesses.join(", ")}"
}

fn describe_advice(truck: Truck, route: Route, route_name: Str, advice: Advice) -> Text {
  offer = advice.unloading else return no_unloading(truck, route, route_name, advice)
  removed = kilograms(offer.removed_kg())
  var text = line(1, "To cross {route_name} {goal_words(advice)}, remove {removed}:")
  for removal in removals(truck, offer) { text += line(2, removal) }
  if not advice.is_search_complete { text += line(2, steps_note) }
  text += line(2, "checked again with {weights(offer.trip.axles)}:")
  text + bridge_verdicts(3, route, offer.trip)
}

fn no_unloading(truck: Truck, route: Route, route_name: Str, advice: Advice) -> Text {
  refusal = line(1, "{refusal_words(route_name, advice)}.")
  is_too_wide = route.any(bridge => bridge.is_too_narrow(truck.width_m, advice.goal))
  if is_too_wide { refusal + line(2, width_note) } else { refusal }
}

fn refusal_words(route_name: Str, advice: Advice) -> Text {
  opening = if advice.is_search_complete { "No unloading" } else { "No unloading that was tried" }
  "{opening} lets it cross {route_name} {goal_words(advice)}"
}

fn goal_words(advice: Advice) -> Str {
  if advice.goal == :cross_normally { "normally" } else { "at least alone" }
}

fn removals(truck: Truck, offer: Unloading) -> List<Text> {
  var lines = List<Text>()
  for at, item in truck.cargo {
    if offer.removed[at] == 0 { continue }
    details = "{kilograms(item.each_kg)} each, at {metres(item.at_m)}"
    lines.push("{item.name}: {offer.removed[at]} of {item.count} ({details})")
  }

  lines
}

fn bridge_verdicts(depth: Size, route: Route, trip: Trip) -> Text {
  var text = ""
  for at, bridge in route {
    text += line(depth, "{bridge.name}: {trip.crossings[at].verdict.words}")
  }

  text
}

pub fn describe_sheet(convoy: [Truck], route: Route, sheet: Sheet) -> Text {
  var text = ""
  for at, truck in convoy {
    text += describe_section(truck, convoy, route, sheet.sections[at]) + "\n"
  }

  text + describe_cargo(convoy, sheet)
}

fn describe_section(truck: Truck, convoy: [Truck], route: Route, section: Section) -> Text {
  (some(offer), some(load)) = (section.advice.unloading, section.load) else {
    var text = line(0, "{truck.name}: STAYS BEHIND")
    if not section.steering.can_steer() { text += line(1, too_light(section.steering)) }
    return text + no_unloading(truck, route, whole_route, section.advice)
  }

  var steps = removals(truck, offer).map(removal => "take off {removal}")
  if not steps.is_empty() and not section.advice.is_search_complete { steps.push(steps_note) }
  for placement in load.put_on {
    owner = convoy[placement.from]
    item = owner.cargo[placement.item]
    at = metres(truck.spare[placement.place].at_m)
    steps.push("put on {item.name}: {placement.count} at {at} ({origin(item, owner)})")
  }

  state = if steps.is_empty() { "as it is" } else { "once reloaded" }
  var text = line(0, "{truck.name}: {load.trip.verdict.words.upper_ascii()} {state}")
  for step in steps { text += line(1, step) }
  width = metres(load.loaded.width_m)
  text += line(1, "checked again with {weights(load.trip.axles)}, {width} wide:")
  text + bridge_verdicts(2, route, load.trip)
}

fn describe_cargo(convoy: [Truck], sheet: Sheet) -> Text {
  var left = "", left_kg = 0
  for from, owner in convoy {
    for at, item in owner.cargo {
      count = sheet.left_behind[from][at]
      if count == 0 { continue }
      mark = if item.urgent { " URGENT" } else { "" }
      left += line(1, "{item.name}: {count} ({origin(item, owner)}){mark}")
      left_kg += count * item.each_kg
    }
  }

  all_kg = convoy.sum(truck => truck.payload().kg)
  going = "{(all_kg - left_kg).with_commas()} of {kilograms(all_kg)}"
  line(0, "Cargo: {going} goes, and {kilograms(left_kg)} is left behind") + left
}

fn origin(item: Cargo, owner: Truck) -> Text {
  "{kilograms(item.each_kg)} each, from {owner.name} at {metres(item.at_m)}"
}

// A name can't start a line of its own, where it could pass for a verdict.
fn line(depth: Size, words: Str) -> Text { "{"  ".repeat(depth)}{replace_control_chars(words)}\n" }

fn weights(axles: Axles) -> Text {
  loads = axles.map(axle => axle.kg.with_commas()).join(" + ")
  "axles {loads} = {kilograms(axles.sum(axle => axle.kg))}"
}

fn kilograms(kg: Int) -> Text { "{kg.with_commas()} kg" }
fn metres(length: Metres) -> Text { "{number(length)} m" }
fn kilonewton_metres(bending: KilonewtonMetres) -> Text { "{number(bending)} kN·m" }
fn number<D: Decimal>(value: D) -> Text { value.text().without_trailing_zeros().with_commas() }
