// These tests run the real main on a simulated machine.
import json
import random
import server/scenarios { CommandResult, run_command, start_command }
import ./bridges { Bridge, Verdict }
import ./checkpoints { Checkpoint }
import ./report_model { expected_at, expected_report, without_commas }
import ./samples {
  RouteSketch, TruckSketch, deck, drawn_convoy, drawn_route, limits, lorry, rated, rice_lorry,
  stack, sturdy, tent_lorry,
}
import ./sheet_model { expected_sheet }
import ./trucks { Cargo }

const demo: [u8] = embed "../demo/plan.json"
const demo_sheet: [u8] = embed "../demo/sheet.txt"

pub fn with_tool(scene: fn()) {
  scenarios.run(main, autostart: false, files: [("plan.json", demo.utf8_lossy())], scene)
}

pub fn expect_output(args: Str, plan: Plan, exit_code: u8, stdout: Str) {
  with_tool(() => {
    expect run_command(args, input: json.encode(plan)) == CommandResult { exit_code, stdout }
  })
}

// Runs the demo plan with one edit.
fn run_edited(from: Str, to: Str, args: Str = "") -> CommandResult {
  run_command(args, input: demo.utf8_lossy().replace(from, to))
}

test "exits with 1 if any truck may not cross" with scenarios {
  with_tool(() => {
    run = run_command("plan.json")
    expect run.exit_code == 1 and run.stderr == ""
    expect run.stdout.starts_with("Two-axle: DO NOT CROSS\n")
    expect run.stdout.contains("\n\nThree-axle: CROSS NORMALLY\n")
  })
}

test "exits with 0 if all may cross, even alone" with scenarios {
  with_tool(() => {
    run = run_edited(`"count": 160`, `"count": 130`)
    expect run.exit_code == 0 and run.stdout.starts_with("Two-axle: CROSS ALONE\n")
  })
}

test "--search-steps limits the search" with scenarios {
  with_tool(() => {
    expect not run_command("plan.json").stdout.contains("ran out of steps")
    expect run_command("plan.json --search-steps 1").stdout.contains("ran out of steps")
  })
}

test "spare places and urgent cargo don't change the report" with scenarios {
  with_tool(() => {
    plain = run_command("plan.json")
    expect run_edited(`[{"at_m": 2.0, "kg": 1500}]`, "[]") == plain
    expect run_edited(`"each_kg": 900`, `"urgent": true, "each_kg": 900`) == plain
  })
}

test "exits with 2, and gives no verdicts, if the plan is refused" with scenarios {
  with_tool(() => {
    expect run_command("x")
      == CommandResult { exit_code: 2, stderr: "convoy: \"x\": no such file or folder\n" }
    expect run_edited(`"span_m": 24`, `"span_m": 0`) == CommandResult {
      exit_code: 2,
      stderr: "convoy: \"route[1].span_m\": must be 0.001 to 1000\n",
    }

    expect run_edited(`"at_m": 3.6`, `"at_m": 36`) == CommandResult {
      exit_code: 2,
      stderr: "convoy: Three-axle: its cargo would lift an axle off the road\n",
    }
  })
}

test "--reload prints a sheet, and exits with 0 only if everything goes" with scenarios {
  with_tool(() => {
    expect run_command("plan.json --reload alone")
      == CommandResult { exit_code: 0, stdout: demo_sheet.utf8_lossy() }

    run = run_command("plan.json --reload normally")
    expect run.exit_code == 1 and run.stderr == ""
    expect run.stdout.starts_with("Two-axle: CROSS NORMALLY once reloaded\n")
  })
}

test "--reload needs one of the two goals" with scenarios {
  with_tool(() => {
    run = run_command(each("plan.json --reload", "plan.json --reload do_not_cross"))
    expect run.exit_code == 2 and run.stdout == ""
  })
}

test "--reload refuses a truck that would tip, and over a million pieces" with scenarios {
  with_tool(() => {
    expect run_edited(`"at_m": 3.6`, `"at_m": 36`, "--reload alone") == CommandResult {
      exit_code: 2,
      stderr: "convoy: Three-axle: its cargo would lift an axle off the road\n",
    }

    (from, to) = (`"count": 360`, `"count": 1000000`)
    expect run_edited(from, to, "--reload alone")
      == CommandResult { exit_code: 2, stderr: "convoy: can't reload more than 1,000,000 pieces\n" }
    expect run_edited(from, to).exit_code == 1
  })
}

test "exits with 3 if the output is lost" with scenarios {
  with_tool(() => {
    process =
      start_command(each("plan.json", "plan.json --reload alone", "plan.json --bridge Gorge"))
    process.close_output()
    expect process.wait_for_exit(1m) == 3
  })
}

test "the report and the exit code are those of each truck's assessment" (
  first: TruckSketch,
  others: List<TruckSketch>,
  has_sacks: Bool,
  way: RouteSketch,
  search_steps: u8,
) with scenarios {
  var convoy = List<Truck>()
  for at, sketch in others.first_items(2) + [first] {
    truck = sketch.first_items(5).with_sacks_or_pieces(has_sacks)
    convoy.push(Truck { ..truck, name: "truck {at}" })
  }

  route = way.route_for(convoy[convoy.size / 2])
  with_tool(() => {
    input = json.encode(Plan { trucks: convoy, route })
    run = run_command("--search-steps {search_steps}", input: input)
    if convoy.first_where(truck => truck.axles() is none) is some(tipped) {
      stderr = "convoy: {tipped.name}: its cargo would lift an axle off the road\n"
      expect run == CommandResult { exit_code: 2, stderr }
      return
    }

    var sections = List<Text>(), exit_code = 0
    for truck in convoy {
      answer = assess(truck, route, search_steps)
      sections.push(expected_report(truck, route, answer))
      if answer.trip.crossings.any(crossing => crossing.verdict == :do_not_cross) { exit_code = 1 }
    }

    expect without_commas(run.stdout) == sections.join("\n")
    expect run.exit_code == exit_code and run.stderr == ""
  })
}

test "with --bridge, the report and the exit code are that bridge's part of the assessment" (
  first: TruckSketch,
  others: List<TruckSketch>,
  way: RouteSketch,
  is_shown: [Bool; 4],
  search_steps: u8,
) with scenarios {
  var convoy = List<Truck>()
  for at, sketch in others.first_items(2) + [first] {
    truck = sketch.first_items(5).truck()
    convoy.push(Truck { ..truck, name: "truck {at}" })
  }

  var route = way.route_for(convoy[convoy.size / 2]), shown = List<Int>(), rest = List<Bridge>()
  for at in 0..route.size {
    if not is_shown[at] {
      rest.push(route[at])
      continue
    }

    route[at].name = ["Long Span", "long span", "LONG  SPAN", " Long span"][at]
    shown.push(at)
  }

  with_tool(() => {
    input = json.encode(Plan { trucks: convoy, route })
    run = run_command("--bridge 'long Span' --search-steps {search_steps}", input: input)
    if shown.is_empty() or convoy.any(truck => truck.axles() is none) {
      expect run.exit_code == 2 and run.stdout == ""
      return
    }

    checkpoint = Checkpoint { spans: shown.map(at => route[at]), others: rest }
    var sections = List<Text>()
    for truck in convoy {
      sections.push(expected_at(truck, route, shown, assess_at(truck, checkpoint, search_steps)))
    }

    expect without_commas(run.stdout) == sections.join("\n")
    expect run.exit_code == if run.stdout.contains("DO NOT CROSS") { 1 } else { 0 }
    expect run.stderr == ""
  })
}

// Each row has the ways to type one bridge's name.
const bridge_names: List<List<Text>> = [
  ["KM 12", "km\t12", " KM  12\u{200f}"],
  ["KM12", "km12\r\n", "KM\u{200b}12"],
  ["KM 12 (span 2)", "KM 12 (SPAN 2)", "KM\u{a0}12 (span 2)"],
  ["Aşağı", "AŞAĞI", "aşaği"],
]

test "the lines on other bridges have the name and the verdict of each one's own heading" (
  seed: u64,
) with scenarios {
  var rng = random.new(seed), route = List<Bridge>(), rows = List<Int>()
  for _ in 0..1 + rng.below(9) {
    row = rng.below(bridge_names.size)
    bridge = [deck(9500, 9500), deck(9000, 9500), deck(9000, 9000)][rng.below(5) % 3]
    route.push(Bridge { ..bridge, name: bridge_names[row][rng.below(3)] })
    rows.push_unique(row)
  }

  input = json.encode(Plan { trucks: [rice_lorry()], route })
  with_tool(() => {
    sections =
      rows.map(row => run_command("--bridge '{bridge_names[row][0]}'", input: input).stdout)
    headings = sections.map(section => heading_of(section))
    for at, section in sections {
      var expected = List<Text>()
      for verdict in Verdict.all[Int(headings[at].1) + 1..].reversed() {
        names = headings.filter(heading => heading.1 == verdict).map(heading => heading.0)
        if names.is_empty() { continue }
        expected.push("  elsewhere on the route, {verdict.words}: {names.join("; ")}")
      }

      expect section.lines().filter(text => text.contains("elsewhere")).join("\n")
        == expected.join("\n")
    }
  })
}

fn heading_of(section: Str) -> (Text, Verdict) {
  (name, words) = section.lines()[0].trim_prefix("Lorry at ").cut_text(": ")
  verdict = Verdict.all.first_where(each => words == each.words.upper_ascii())
  (name, verdict else panic("a heading has a verdict"))
}

test "the sheet and the exit code are those of placing one piece at a time" (seed: u64)
    with scenarios {
  with_tool(() => {
    var rng = random.new(seed)
    for _ in 0..5 {
      (convoy, route) = (drawn_convoy(edit rng), drawn_route(edit rng))
      (goal, search_steps) = (Goal.all[rng.below(2)], [3, 1000][rng.below(2)])
      input = json.encode(Plan { trucks: convoy, route })
      run = run_command("--reload {goal.name} --search-steps {search_steps}", input: input)
      if convoy.any(truck => truck.axles() is none) {
        expect run.exit_code == 2 and run.stdout == ""
        continue
      }

      expected = expected_sheet(convoy, route, goal, search_steps)
      expect without_commas(run.stdout) == expected.text
      expect run.exit_code == expected.exit_code and run.stderr == ""
    }
  })
}

test "no drawn plan's report depends on its spare places or its urgent cargo" (seed: u64)
    with scenarios {
  var rng = random.new(seed)
  (convoy, route) = (drawn_convoy(edit rng), drawn_route(edit rng))
  plain = convoy.map(truck => Truck {
    ..truck,
    cargo: truck.cargo.map(item => Cargo { ..item, urgent: false }),
    spare: [],
  })

  with_tool(() => {
    expect run_command("", input: json.encode(Plan { trucks: convoy, route }))
      == run_command("", input: json.encode(Plan { trucks: plain, route }))
  })
}

test "a damaged plan is refused or judged, and never panics" (position: u16, new_byte: u8?) {
  var source = copy demo
  at = Int(position) % source.size
  if new_byte is some(byte) { source[at] = byte } else { source.truncate(at) }
  plan = read_plan(source) catch _ { return }
  for truck in plan.trucks {
    answer = assess(truck, plan.route) catch _ { continue }
    _ = report.describe(truck, plan.route, answer)
  }
}

test "a damaged plan is refused or reloaded, and never panics" (position: u16, new_byte: u8) {
  var source = copy demo
  source[Int(position) % source.size] = new_byte
  plan = read_plan(source) catch _ { return }
  sheet = reload(plan.trucks, plan.route, :normally, search_steps: 1000) catch _ { return }
  _ = report.describe_sheet(plan.trucks, plan.route, sheet)
}

// The owner's worked examples of --bridge.
const highway = rated("Highway", 10, limits(600, 13_000, 4), limits(700, 15_000, 4))
const culvert = rated("Culvert", 6, limits(100, 6000), limits(120, 7500))

fn maize() -> Truck { lorry([stack("maize", 120, 50, 3)], name: "Maize") }

test "--bridge narrows the demo's report" with scenarios {
  expect_output("--bridge 'Mill Creek'", read_plan(demo), exit_code: 1, """
    Two-axle at Mill Creek: DO NOT CROSS
      axles 6,086 + 11,914 = 18,000 kg, 2.5 m wide
      Mill Creek: do not cross
        worst bending 175.255 kN·m, with axle 2 at 3 m of 6 m
        over the normal limits: bending 175.255 > 140 kN·m, axle 11,914 > 10,000 kg
        over the alone limits: bending 175.255 > 165 kN·m
      To cross Mill Creek at least alone, remove 900 kg:
        generator: 1 of 1 (900 kg each, at 5.6 m)
        checked again with axles 6,386 + 10,714 = 17,100 kg:
          Mill Creek: cross alone
      To cross Mill Creek normally, remove 2,100 kg:
        rice: 3 of 160 (50 kg each, at 3 m)
        water tank: 1 of 2 (1,050 kg each, at 4.4 m)
        generator: 1 of 1 (900 kg each, at 5.6 m)
        checked again with axles 6,393 + 9,507 = 15,900 kg:
          Mill Creek: cross normally

    Three-axle at Mill Creek: CROSS NORMALLY
      axles 6,357 + 5,821 + 5,822 = 18,000 kg, 2.5 m wide
      Mill Creek: cross normally
        worst bending 133.64 kN·m, with axle 3 at 2.65 m of 6 m

    """)
}

test "--bridge gives advice only for verdicts that are better than the heading's" with scenarios {
  route: Route = [highway, culvert, Bridge { ..highway, name: "Town" }]
  expect_output(
    "--bridge Culvert",
    Plan { trucks: [tent_lorry(), maize()], route },
    exit_code: 0,
    """
      Light at Culvert: CROSS NORMALLY
        axles 3,300 + 2,300 = 5,600 kg, 2.5 m wide
        Culvert: cross normally
          worst bending 48.543 kN·m, with axle 1 at 3 m of 6 m

      Maize at Culvert: CROSS ALONE
        axles 4,500 + 6,500 = 11,000 kg, 2.5 m wide
        Culvert: cross alone
          worst bending 95.615 kN·m, with axle 2 at 3 m of 6 m
          over the normal limits: axle 6,500 > 6,000 kg
        To cross Culvert normally, remove 700 kg:
          maize: 14 of 120 (50 kg each, at 3 m)
          checked again with axles 4,325 + 5,975 = 10,300 kg:
            Culvert: cross normally

      """,
  )
}

test "--bridge exits with 0 though another bridge refuses a truck" with scenarios {
  plan = Plan {
    trucks: [lorry([stack("rice", 160, 50, 3)], name: "Heavy")],
    route: [culvert, highway],
  }

  expect_output("--bridge Highway", plan, exit_code: 0, """
    Heavy at Highway: CROSS NORMALLY
      axles 5,000 + 8,000 = 13,000 kg, 2.5 m wide
      Highway: cross normally
        worst bending 228.194 kN·m, with axle 2 at 4.231 m of 10 m
      elsewhere on the route, do not cross: Culvert

    """)
}

test "--bridge shows every span with the name, under the worst of their verdicts" with scenarios {
  first = rated("Long Bridge", 12, limits(400, 9000))
  route: Route = [first, highway, Bridge { ..culvert, name: "long bridge" }]
  expect_output("--bridge ' LONG  BRIDGE'", Plan { trucks: [maize()], route }, exit_code: 0, """
    Maize at Long Bridge: CROSS ALONE
      axles 4,500 + 6,500 = 11,000 kg, 2.5 m wide
      Long Bridge: cross normally
        worst bending 241.378 kN·m, with axle 2 at 5.182 m of 12 m
      long bridge: cross alone
        worst bending 95.615 kN·m, with axle 2 at 3 m of 6 m
        over the normal limits: axle 6,500 > 6,000 kg
      To cross Long Bridge normally, remove 700 kg:
        maize: 14 of 120 (50 kg each, at 3 m)
        checked again with axles 4,325 + 5,975 = 10,300 kg:
          Long Bridge: cross normally
          long bridge: cross normally

    """)
}

test "--bridge sends no truck over an unrated bridge" with scenarios {
  route: Route = [highway, Bridge { name: "Old Ford", span_m: 8 }]
  expect_output("--bridge 'Old Ford'", Plan { trucks: [tent_lorry()], route }, exit_code: 1, """
    Light at Old Ford: DO NOT CROSS
      axles 3,300 + 2,300 = 5,600 kg, 2.5 m wide
      Old Ford: do not cross
        worst bending 69.356 kN·m, with axle 1 at 4.821 m of 8 m
        the bridge has no rating
      No unloading lets it cross Old Ford at least alone.
      No unloading lets it cross Old Ford normally.

    """)
}

test "--bridge keeps the lines on width and steering" with scenarios {
  wide = Truck { ..lorry([stack("tank", 1, 1000, 2)], name: "Wide"), width_m: 3.2 }
  plan = Plan {
    trucks: [wide, lorry([stack("pump", 1, 2000, 7.6)], name: "Tail-heavy")],
    route: [rated("Bailey", 12, limits(400, 9000), limits(450, 9500, 3.1)), highway],
  }

  expect_output("--bridge Bailey", plan, exit_code: 1, """
    Wide at Bailey: DO NOT CROSS
      axles 3,500 + 2,500 = 6,000 kg, 3.2 m wide
      Bailey: do not cross
        worst bending 130.892 kN·m, with axle 1 at 6.833 m of 12 m
        over the normal limits: width 3.2 > 3 m
        over the alone limits: width 3.2 > 3.1 m
      No unloading lets it cross Bailey at least alone.
        (width is taken as fixed: if cargo makes it wide, enter it again without that cargo)
      No unloading lets it cross Bailey normally.
        (width is taken as fixed: if cargo makes it wide, enter it again without that cargo)

    Tail-heavy at Bailey: CROSS NORMALLY
      axles 1,200 + 5,800 = 7,000 kg, 2.5 m wide
      too light in front to steer: 1,200 of 7,000 kg is under 20%
      Bailey: cross normally
        worst bending 183.077 kN·m, with axle 2 at 5.657 m of 12 m

    """)
}

test "an option that is given twice is refused by name, even with the same value" with scenarios {
  (option, args) = each(
    ("--bridge", "--bridge Weak --bridge Strong"),
    ("--bridge", "--bridge=Strong --search-steps 5 --bridge Strong"),
    ("--reload", "--reload normally --reload alone"),
    ("--reload", "--reload alone --reload alone"),
    ("--search-steps", "--search-steps 5 --search-steps 5"),
  )

  route: Route = [rated("Weak", 6, limits(50, 4000)), rated("Strong", 6, sturdy)]
  with_tool(() => {
    expect run_command(args, input: json.encode(Plan { trucks: [rice_lorry()], route }))
      == CommandResult { exit_code: 2, stderr: "convoy: {option} was given twice (see --help)\n" }
  })
}

test "--bridge refuses an unknown name, --reload, and a truck that would tip" with scenarios {
  input = json.encode(Plan { trucks: [tent_lorry()], route: [culvert, highway] })
  with_tool(() => {
    expect run_command("--bridge Culver", input: input) == CommandResult {
      exit_code: 2,
      stderr: "convoy: no bridge on the route is named \"Culver\"\n",
    }

    expect run_command("--bridge Culvert --reload alone", input: input) == CommandResult {
      exit_code: 2,
      stderr: "convoy: --bridge can't be used with --reload (see --help)\n",
    }

    expect run_edited(`"at_m": 3.6`, `"at_m": 36`, "--bridge Gorge") == CommandResult {
      exit_code: 2,
      stderr: "convoy: Three-axle: its cargo would lift an axle off the road\n",
    }
  })
}

// These trucks are written by hand, since the library needn't accept them.
const semi = `{"name": "Semi", "width_m": 2.5, "axle_spacings_m": [3.6, 7, 1.3], `
  + `"front_axles": 1, "empty_axle_kg": [5000, 4000, 2500, 2500], `
  + `"cargo": [{"name": "rice", "count": 400, "each_kg": 50, "at_m": 6.5}]}`

const long = `{"name": "Long", "width_m": 2.5, "axle_spacings_m": [3, 6, 3], `
  + `"front_axles": 2, "empty_axle_kg": [3000, 3000, 2000, 2000], `
  + `"cargo": [{"name": "rice", "count": 200, "each_kg": 50, "at_m": 6}]}`

fn plan_at_culvert(trucks: Str) -> Text {
  `{"trucks": [`
    + trucks
    + `], "route": [{"name": "Culvert", "span_m": 6, `
    + `"rating": {"normal": {"bending_knm": 180, "axle_kg": 11000, "width_m": 3}}}]}`
}

fn trailer_refusal(position: Int) -> CommandResult {
  stderr = "convoy: \"trucks[{position}]\": must not have neighbouring axles of one group over 3 m "
    + "apart, as a trailer or semi-trailer can't be judged\n"
  CommandResult { exit_code: 2, stderr }
}

test "a semi-trailer is refused, whatever the options" with scenarios {
  with_tool(() => {
    expect run_command(each("", "--bridge Culvert", "--reload alone"), input: plan_at_culvert(semi))
      == trailer_refusal(0)
  })
}

test "a group's axles may be exactly 3 m apart, and the two groups further" with scenarios {
  stdout = """
    Long: CROSS NORMALLY
      axles 5,500 + 5,500 + 4,500 + 4,500 = 20,000 kg, 2.5 m wide
      Culvert: cross normally
        worst bending 91.018 kN·m, with axle 1 at 3.75 m of 6 m

    """
  with_tool(() => {
    expect run_command("", input: plan_at_culvert(long)) == CommandResult { exit_code: 0, stdout }
  })
}

test "a millimetre more in either group refuses the whole plan" with scenarios {
  longer = long.replace("[3, 6, 3]", each("[3.001, 6, 3]", "[3, 6, 3.001]"))
  input = plan_at_culvert("{long.replace("Long", "First")}, {longer}")
  with_tool(() => {
    expect run_command("--reload alone", input: input) == trailer_refusal(1)
  })
}

test "--bridge names each other bridge that is worse for a truck than its heading" with scenarios {
  ford = rated("Ford", 6, limits(400, 9000), sturdy)
  route: Route = [
    ford,
    rated("Long Bridge", 6, sturdy),
    Bridge { name: "Long Bridge (span 2)", span_m: 20 },
    Bridge { ..ford, name: "Gorge" },
    rated("GORGE", 8, limits(400, 9000)),
    Bridge { ..ford, name: "LongBridge" },
    rated("Highway", 10, limits(600, 13_000)),
  ]

  expect_output(
    "--bridge 'Long Bridge'",
    Plan { trucks: [rice_lorry(), tent_lorry()], route },
    exit_code: 0,
    """
      Lorry at Long Bridge: CROSS NORMALLY
        axles 5,500 + 9,500 = 15,000 kg, 2.5 m wide
        Long Bridge: cross normally
          worst bending 139.745 kN·m, with axle 2 at 3 m of 6 m
        elsewhere on the route, do not cross: Long Bridge (span 2); Gorge
        elsewhere on the route, cross alone: Ford; LongBridge

      Light at Long Bridge: CROSS NORMALLY
        axles 3,300 + 2,300 = 5,600 kg, 2.5 m wide
        Long Bridge: cross normally
          worst bending 48.543 kN·m, with axle 1 at 3 m of 6 m
        elsewhere on the route, do not cross: Long Bridge (span 2)

      """,
  )
}
