// Words a clearance for a planner.
pub module

import printf { replace_control_chars }
import ./bridges { Bridge, Crossing, Limit, Limits, Strain }
import ./clearance { Advice, Clearance }
import ./routes { Route }
import ./trucks { Axles, Steering, Truck }
import ./units { KilonewtonMetres, Metres }

// A plan can't say which cargo is wide.
const width_note =
  "(width is taken as fixed: if cargo makes it wide, enter it again without that cargo)"

pub fn describe(truck: Truck, route: Route, clearance: Clearance) -> Text {
  trip = clearance.trip
  var text = line(0, "{truck.name}: {trip.verdict.words.upper_ascii()}")
  text += line(1, "{weights(trip.axles)}, {metres(truck.width_m)} wide")
  if not clearance.steering.can_steer() { text += line(1, too_light(clearance.steering)) }
  for at, bridge in route { text += describe_crossing(bridge, trip.crossings[at]) }
  for advice in clearance.advice { text += describe_advice(truck, route, advice) }
  text
}

fn too_light(steering: Steering) -> Text {
  share = "{steering.front_kg.with_commas()} of {kilograms(steering.total_kg)}"
  "too light in front to steer: {share} is under {steering.least_front_percent}%"
}

fn describe_crossing(bridge: Bridge, crossing: Crossing) -> Text {
  worst = crossing.strain.worst
  place = "axle {worst.axle + 1} at {metres(worst.axle_at_m)} of {metres(bridge.span_m)}"
  var text = line(1, "{bridge.name}: {crossing.verdict.words}")
  text += line(2, "worst bending {kilonewton_metres(worst.bending_knm)}, with {place}")

  rating = bridge.rating else return text + line(2, "the bridge has no rating")
  if crossing.verdict != :cross_normally {
    text += line(2, why_refused("normal", rating.normal, crossing.strain))
  }

  if crossing.verdict == :do_not_cross {
    text += line(2, why_refused("alone", rating.alone, crossing.strain))
  }

  text
}

fn why_refused(kind: Str, limits: Limits?, strain: Strain) -> Text {
  most = limits else return "the bridge has no {kind} limits"
  excesses = Limit.all.filter(limit => most.is_exceeded(limit, strain)).map(limit => match limit {
    :bending => "bending {number(strain.worst.bending_knm)} > {kilonewton_metres(most.bending_knm)}"
    :axle => "axle {strain.heaviest_axle_kg.with_commas()} > {kilograms(most.axle_kg)}"
    :width => "width {number(strain.width_m)} > {metres(most.width_m)}"
  })

  "over the {kind} limits: {excesses.join(", ")}"
}

fn describe_advice(truck: Truck, route: Route, advice: Advice) -> Text {
  goal = if advice.goal == :cross_normally { "normally" } else { "at least alone" }
  offer = advice.unloading else {
    opening = if advice.is_search_complete { "No unloading" } else { "No unloading that was tried" }
    refusal = line(1, "{opening} lets it cross every bridge {goal}.")
    is_too_wide = route.any(bridge => bridge.is_too_narrow(truck.width_m, advice.goal))
    return if is_too_wide { refusal + line(2, width_note) } else { refusal }
  }

  var text = line(1, "To cross every bridge {goal}, remove {kilograms(offer.removed_kg())}:")
  for at, item in truck.cargo {
    if offer.removed[at] == 0 { continue }
    details = "{kilograms(item.each_kg)} each, at {metres(item.at_m)}"
    text += line(2, "{item.name}: {offer.removed[at]} of {item.count} ({details})")
  }

  if not advice.is_search_complete {
    text += line(2, "(the search ran out of steps, so less may be enough)")
  }

  text += line(2, "checked again with {weights(offer.trip.axles)}:")
  for at, bridge in route {
    text += line(3, "{bridge.name}: {offer.trip.crossings[at].verdict.words}")
  }

  text
}

// A name can't start a line of its own, where it could pass for a verdict.
fn line(depth: Size, words: Str) -> Text { "{"  ".repeat(depth)}{replace_control_chars(words)}\n" }

fn weights(axles: Axles) -> Text {
  loads = axles.map(axle => axle.kg.with_commas()).join(" + ")
  "axles {loads} = {kilograms(axles.sum(axle => axle.kg))}"
}

fn kilograms(kg: Int) -> Text { "{kg.with_commas()} kg" }
fn metres(length: Metres) -> Text { "{number(length)} m" }
fn kilonewton_metres(bending: KilonewtonMetres) -> Text { "{number(bending)} kN·m" }
fn number<D: Decimal>(value: D) -> Text { value.text().without_trailing_zeros().with_commas() }
