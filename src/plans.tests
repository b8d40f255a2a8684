import ./clearance { assess }
import ./main { demo }
import ./reloading { reload }
import ./report
import ./samples { crate, lorry }
import ./trucks { Place }

pub const truck_json =
  `{"name": "lorry", "width_m": 2.5, "axle_spacings_m": [4], "front_axles": 1, `
    + `"empty_axle_kg": [3000, 2000], "cargo": [{"name": "crate", "each_kg": 900, "at_m": 3.25}]}`

const limits = `"normal": {"bending_knm": 70, "axle_kg": 8000, "width_m": 3}, `
  + `"alone": {"bending_knm": 90.5, "axle_kg": 9000, "width_m": 3.5}`

const bridge = `{"name": "culvert", "span_m": 6, "rating": {` + limits + `}}`
const valid = `{"trucks": [` + truck_json + `], "route": [` + bridge + `]}`

// What is wrong with the valid plan after this edit, or else "accepted".
pub fn refusal(from: Str, to: Str) -> Text {
  _ = read_plan(valid.replace(from, to)) catch e { return "{e.path}: {e.reason}" }
  "accepted"
}

test "a plan is read" {
  plan = read_plan(valid)
  expect plan.trucks == [lorry([crate(900, 3.25)])]
  expect plan.route[0].rating?.alone?.bending_knm == 90.5
}

test "a rating that's left out or null means that there is none" {
  rating = each("", `, "rating": null`)
  plan = read_plan(valid.replace(`, "rating": {` + limits + `}`, rating))
  expect plan.route[0].rating is none
}

test "a truck that makes no sense is refused" {
  expect refusal("[4]", "[4, 1]")
    == "trucks[0]: must have one more weight in empty_axle_kg than it has axle_spacings_m"
  expect refusal("[4]", "[0]") == "trucks[0].axle_spacings_m[0]: must be 0.001 to 1000"
  expect refusal(`"front_axles": 1`, each(`"front_axles": 0`, `"front_axles": 2`))
    == "trucks[0]: must have at least one front and one rear axle"
  expect refusal("900,", "-900,") == "trucks[0].cargo[0].each_kg: must be 1 to 1000000000"
  expect refusal("3.25", "3.2501")
    == "trucks[0].cargo[0].at_m: must have at most 3 digits after the point"
  expect refusal(`"each_kg"`, `"cuont": 9, "each_kg"`).contains("cuont isn't allowed here")
}

test "a truck's least front share is 20%, unless it gives a whole number from 0 to 100" {
  expect read_plan(valid).trucks[0].least_front_percent == 20
  percent = each(0, 35, 100)
  plan = read_plan(valid.replace(`"cargo"`, `"least_front_percent": ` + "{percent}" + `, "cargo"`))
  expect plan.trucks[0].least_front_percent == percent
}

test "any other least front share is refused by name" {
  value = each("101", "-1", "20.5", "1e30", `"20"`, "null", "true", "[20]")
  expect refusal(`"cargo"`, `"least_front_percent": ` + value + `, "cargo"`)
    .starts_with("trucks[0].least_front_percent: ")
}

test "a truck may list spare places, and an item may be urgent" {
  plain = read_plan(valid).trucks[0]
  expect plain.spare.is_empty() and not plain.cargo[0].urgent

  source = valid
    .replace(`"cargo"`, `"spare": [{"at_m": -0.5, "kg": 1}], "cargo"`)
    .replace(`"each_kg"`, `"urgent": true, "each_kg"`)
  marked = read_plan(source).trucks[0]
  expect marked.spare == [Place { at_m: -0.5, kg: 1 }] and marked.cargo[0].urgent
}

test "a spare place or an urgency that makes no sense is refused by name" {
  place = each(`{"at_m": 2, "kg": 0}`, `{"at_m": 2, "kg": 1.5}`, `{"at_m": 2}`, `{"kg": 5}`)
  expect refusal(`"cargo"`, `"spare": [` + place + `], "cargo"`).starts_with("trucks[0].spare[0].")
  expect refusal(`"each_kg"`, `"urgent": "yes", "each_kg"`)
    .starts_with("trucks[0].cargo[0].urgent: ")
}

test "a total weight that would overflow is refused" {
  huge = `{"name": "x", "count": 1000000000, "each_kg": 1000000000, "at_m": 0}, `
  expect refusal(`"cargo": [`, `"cargo": [` + huge.repeat(20))
    == "trucks[0]: must weigh at most 1,000,000,000 kg"
}

test "a bridge that makes no sense is refused" {
  expect refusal(`"span_m": 6`, `"span_m": 6000`) == "route[0].span_m: must be 0.001 to 1000"
  expect refusal(limits, "") == "route[0].rating: must have normal or alone limits"
  expect refusal("70", "0") == "route[0].rating.normal.bending_knm: must be above 0"
  expect refusal(`"axle_kg": 8000, `, "") == "route[0].rating.normal.axle_kg: is needed"
  (from, to) = each(("90.5", "69.999"), ("9000", "7999"), ("3.5", "2.999"))
  expect refusal(from, to) == "route[0].rating: must not have a normal limit above its alone limit"
}

test "a plan needs a bridge, and trucks that can be told apart" {
  expect refusal(bridge, "") == "route: must have at least one bridge"
  expect refusal(truck_json, "") == "trucks: must have at least one truck"
  expect refusal(truck_json, "{truck_json}, {truck_json}")
    == "trucks: must all have different names"
}

test "a damaged plan is refused or judged, and never panics" (position: u16, new_byte: u8?) {
  var source = copy demo
  at = Int(position) % source.size
  if new_byte is some(byte) { source[at] = byte } else { source.truncate(at) }
  plan = read_plan(source) catch _ { return }
  for truck in plan.trucks {
    answer = assess(truck, plan.route) catch _ { continue }
    _ = report.describe(truck, plan.route, answer)
  }
}

test "a damaged plan is refused or reloaded, and never panics" (position: u16, new_byte: u8) {
  var source = copy demo
  source[Int(position) % source.size] = new_byte
  plan = read_plan(source) catch _ { return }
  sheet = reload(plan.trucks, plan.route, :normally, search_steps: 1000) catch _ { return }
  _ = report.describe_sheet(plan.trucks, plan.route, sheet)
}
