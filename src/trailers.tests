// A plan is refused if a truck's axles suggest a trailer.
import server/scenarios { CommandResult, run_command }
import ./main { with_tool }
import ./plans { refusal }

// These trucks are written by hand, since the library needn't accept them.
const semi = `{"name": "Semi", "width_m": 2.5, "axle_spacings_m": [3.6, 7, 1.3], `
  + `"front_axles": 1, "empty_axle_kg": [5000, 4000, 2500, 2500], `
  + `"cargo": [{"name": "rice", "count": 400, "each_kg": 50, "at_m": 6.5}]}`

const long = `{"name": "Long", "width_m": 2.5, "axle_spacings_m": [3, 6, 3], `
  + `"front_axles": 2, "empty_axle_kg": [3000, 3000, 2000, 2000], `
  + `"cargo": [{"name": "rice", "count": 200, "each_kg": 50, "at_m": 6}]}`

fn plan_at_culvert(trucks: Str) -> Text {
  `{"trucks": [`
    + trucks
    + `], "route": [{"name": "Culvert", "span_m": 6, `
    + `"rating": {"normal": {"bending_knm": 180, "axle_kg": 11000, "width_m": 3}}}]}`
}

fn trailer_refusal(position: Int) -> CommandResult {
  stderr = "convoy: \"trucks[{position}]\": must not have neighbouring axles of one group over 3 m "
    + "apart, as a trailer or semi-trailer can't be judged\n"
  CommandResult { exit_code: 2, stderr }
}

test "a semi-trailer is refused, whatever the options" with scenarios {
  with_tool(() => {
    expect run_command(each("", "--bridge Culvert", "--reload alone"), input: plan_at_culvert(semi))
      == trailer_refusal(0)
  })
}

test "a group's axles may be exactly 3 m apart, and the two groups further" with scenarios {
  stdout = """
    Long: CROSS NORMALLY
      axles 5,500 + 5,500 + 4,500 + 4,500 = 20,000 kg, 2.5 m wide
      Culvert: cross normally
        worst bending 91.018 kN·m, with axle 1 at 3.75 m of 6 m

    """
  with_tool(() => {
    expect run_command("", input: plan_at_culvert(long)) == CommandResult { exit_code: 0, stdout }
  })
}

test "a millimetre more in either group refuses the whole plan" with scenarios {
  longer = long.replace("[3, 6, 3]", each("[3.001, 6, 3]", "[3, 6, 3.001]"))
  input = plan_at_culvert("{long.replace("Long", "First")}, {longer}")
  with_tool(() => {
    expect run_command("--reload alone", input: input) == trailer_refusal(1)
  })
}

test "a truck is refused as a trailer exactly when one group has a gap of over 3 m" {
  gaps_m = List.filled_by(each(1..5), _ => each("1.3", "3", "3.001"))
  front_axles = each(1..gaps_m.size + 1)
  layout = `[`
    + gaps_m.join(", ")
    + `], "front_axles": `
    + "{front_axles}"
    + `, "empty_axle_kg": [`
    + "3000, ".repeat(gaps_m.size)
  answer = refusal(`[4], "front_axles": 1, "empty_axle_kg": [3000, `, layout)

  (front, rear) = (gaps_m[..front_axles - 1], gaps_m[front_axles..])
  if front.has("3.001") or rear.has("3.001") {
    expect answer.starts_with("trucks[0]: ") and answer.contains("trailer")
  } else {
    expect answer == "accepted"
  }
}
