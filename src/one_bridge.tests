// The report of --bridge. Its lines on the other bridges are tested in elsewhere.tests.
import json
import server/scenarios { CommandResult, run_command }
import ./bridges { Bridge }
import ./checkpoints { Checkpoint, assess_at }
import ./main { demo, expect_output, expect_refusal, run_edited, with_tool }
import ./plans { Plan, read_plan }
import ./report { describe_at }
import ./report_model { expected_at, without_commas }
import ./routes { Route }
import ./samples {
  RouteSketch, TruckSketch, crate, deck, girder, limits, lorry, rated, rice_lorry, stack, sturdy,
  tent_lorry, unrated,
}
import ./trucks { Truck }

const highway = rated("Highway", 10, limits(600, 13_000, 4), limits(700, 15_000, 4))
const culvert = rated("Culvert", 6, limits(100, 6000), limits(120, 7500))

fn maize() -> Truck { lorry([stack("maize", 120, 50, 3)], name: "Maize") }

pub fn report_at(truck: Truck, bridge: Bridge, other: Bridge, search_steps: Size = 1000) -> Text {
  checkpoint = Checkpoint { spans: [bridge], others: [other] }
  describe_at(truck, checkpoint, assess_at(truck, checkpoint, search_steps))
}

test "--bridge narrows the demo's report" with scenarios {
  expect_output("--bridge 'Mill Creek'", read_plan(demo), exit_code: 1, """
    Two-axle at Mill Creek: DO NOT CROSS
      axles 6,086 + 11,914 = 18,000 kg, 2.5 m wide
      Mill Creek: do not cross
        worst bending 175.255 kN·m, with axle 2 at 3 m of 6 m
        over the normal limits: bending 175.255 > 140 kN·m, axle 11,914 > 10,000 kg
        over the alone limits: bending 175.255 > 165 kN·m
      To cross Mill Creek at least alone, remove 900 kg:
        generator: 1 of 1 (900 kg each, at 5.6 m)
        checked again with axles 6,386 + 10,714 = 17,100 kg:
          Mill Creek: cross alone
      To cross Mill Creek normally, remove 2,100 kg:
        rice: 3 of 160 (50 kg each, at 3 m)
        water tank: 1 of 2 (1,050 kg each, at 4.4 m)
        generator: 1 of 1 (900 kg each, at 5.6 m)
        checked again with axles 6,393 + 9,507 = 15,900 kg:
          Mill Creek: cross normally

    Three-axle at Mill Creek: CROSS NORMALLY
      axles 6,357 + 5,821 + 5,822 = 18,000 kg, 2.5 m wide
      Mill Creek: cross normally
        worst bending 133.64 kN·m, with axle 3 at 2.65 m of 6 m

    """)
}

test "--bridge gives advice only for verdicts that are better than the heading's" with scenarios {
  route: Route = [highway, culvert, Bridge { ..highway, name: "Town" }]
  expect_output(
    "--bridge Culvert",
    Plan { trucks: [tent_lorry(), maize()], route },
    exit_code: 0,
    """
      Light at Culvert: CROSS NORMALLY
        axles 3,300 + 2,300 = 5,600 kg, 2.5 m wide
        Culvert: cross normally
          worst bending 48.543 kN·m, with axle 1 at 3 m of 6 m

      Maize at Culvert: CROSS ALONE
        axles 4,500 + 6,500 = 11,000 kg, 2.5 m wide
        Culvert: cross alone
          worst bending 95.615 kN·m, with axle 2 at 3 m of 6 m
          over the normal limits: axle 6,500 > 6,000 kg
        To cross Culvert normally, remove 700 kg:
          maize: 14 of 120 (50 kg each, at 3 m)
          checked again with axles 4,325 + 5,975 = 10,300 kg:
            Culvert: cross normally

      """,
  )
}

test "--bridge exits with 0 though another bridge refuses a truck" with scenarios {
  plan = Plan {
    trucks: [lorry([stack("rice", 160, 50, 3)], name: "Heavy")],
    route: [culvert, highway],
  }

  expect_output("--bridge Highway", plan, exit_code: 0, """
    Heavy at Highway: CROSS NORMALLY
      axles 5,000 + 8,000 = 13,000 kg, 2.5 m wide
      Highway: cross normally
        worst bending 228.194 kN·m, with axle 2 at 4.231 m of 10 m
      elsewhere on the route, do not cross: Culvert

    """)
}

test "--bridge shows every span with the name, under the worst of their verdicts" with scenarios {
  first = rated("Long Bridge", 12, limits(400, 9000))
  route: Route = [first, highway, Bridge { ..culvert, name: "long bridge" }]
  expect_output("--bridge ' LONG  BRIDGE'", Plan { trucks: [maize()], route }, exit_code: 0, """
    Maize at Long Bridge: CROSS ALONE
      axles 4,500 + 6,500 = 11,000 kg, 2.5 m wide
      Long Bridge: cross normally
        worst bending 241.378 kN·m, with axle 2 at 5.182 m of 12 m
      long bridge: cross alone
        worst bending 95.615 kN·m, with axle 2 at 3 m of 6 m
        over the normal limits: axle 6,500 > 6,000 kg
      To cross Long Bridge normally, remove 700 kg:
        maize: 14 of 120 (50 kg each, at 3 m)
        checked again with axles 4,325 + 5,975 = 10,300 kg:
          Long Bridge: cross normally
          long bridge: cross normally

    """)
}

test "--bridge sends no truck over an unrated bridge" with scenarios {
  route: Route = [highway, Bridge { name: "Old Ford", span_m: 8 }]
  expect_output("--bridge 'Old Ford'", Plan { trucks: [tent_lorry()], route }, exit_code: 1, """
    Light at Old Ford: DO NOT CROSS
      axles 3,300 + 2,300 = 5,600 kg, 2.5 m wide
      Old Ford: do not cross
        worst bending 69.356 kN·m, with axle 1 at 4.821 m of 8 m
        the bridge has no rating
      No unloading lets it cross Old Ford at least alone.
      No unloading lets it cross Old Ford normally.

    """)
}

test "--bridge keeps the lines on width and steering" with scenarios {
  wide = Truck { ..lorry([stack("tank", 1, 1000, 2)], name: "Wide"), width_m: 3.2 }
  plan = Plan {
    trucks: [wide, lorry([stack("pump", 1, 2000, 7.6)], name: "Tail-heavy")],
    route: [rated("Bailey", 12, limits(400, 9000), limits(450, 9500, 3.1)), highway],
  }

  expect_output("--bridge Bailey", plan, exit_code: 1, """
    Wide at Bailey: DO NOT CROSS
      axles 3,500 + 2,500 = 6,000 kg, 3.2 m wide
      Bailey: do not cross
        worst bending 130.892 kN·m, with axle 1 at 6.833 m of 12 m
        over the normal limits: width 3.2 > 3 m
        over the alone limits: width 3.2 > 3.1 m
      No unloading lets it cross Bailey at least alone.
        (width is taken as fixed: if cargo makes it wide, enter it again without that cargo)
      No unloading lets it cross Bailey normally.
        (width is taken as fixed: if cargo makes it wide, enter it again without that cargo)

    Tail-heavy at Bailey: CROSS NORMALLY
      axles 1,200 + 5,800 = 7,000 kg, 2.5 m wide
      too light in front to steer: 1,200 of 7,000 kg is under 20%
      Bailey: cross normally
        worst bending 183.077 kN·m, with axle 2 at 5.657 m of 12 m

    """)
}

test "--bridge removes more if the least unloading would overload another bridge" with scenarios {
  // Removing the pump would do for the girder, but would put 7,000 kg on the front axle.
  truck = lorry([stack("tank", 1, 5000, 0.8), stack("pump", 1, 2000, 5)], name: "Overhung")
  route: Route = [rated("Girder", 20, limits(450, 12_000)), rated("Deck", 4, limits(400, 6500))]
  expect_output("--bridge Girder", Plan { trucks: [truck], route }, exit_code: 1, """
    Overhung at Girder: DO NOT CROSS
      axles 6,500 + 5,500 = 12,000 kg, 2.5 m wide
      Girder: do not cross
        worst bending 485.471 kN·m, with axle 1 at 10.917 m of 20 m
        over the normal limits: bending 485.471 > 450 kN·m
        the bridge has no alone limits
      To cross Girder at least alone, remove 5,000 kg:
        tank: 1 of 1 (5,000 kg each, at 0.8 m)
        checked again with axles 2,500 + 4,500 = 7,000 kg:
          Girder: cross normally
      To cross Girder normally, remove 5,000 kg:
        tank: 1 of 1 (5,000 kg each, at 0.8 m)
        checked again with axles 2,500 + 4,500 = 7,000 kg:
          Girder: cross normally

    """)
}

test "--bridge blames an unrated bridge only for the goal that this one would allow"
    with scenarios {
  here = rated("Here", 6, limits(400, 2500), limits(400, 9000))
  route: Route = [here, Bridge { name: "Far", span_m: 20 }]
  expect_output("--bridge Here", Plan { trucks: [rice_lorry()], route }, exit_code: 1, """
    Lorry at Here: DO NOT CROSS
      axles 5,500 + 9,500 = 15,000 kg, 2.5 m wide
      Here: do not cross
        worst bending 139.745 kN·m, with axle 2 at 3 m of 6 m
        over the normal limits: axle 9,500 > 2,500 kg
        over the alone limits: axle 9,500 > 9,000 kg
      No unloading lets it cross Here at least alone and suits the other bridges.
        (another bridge would refuse it or give a worse verdict: see the whole report)
      No unloading lets it cross Here normally.

    """)
}

test "--bridge refuses an unknown name, --reload, and a truck that would tip" with scenarios {
  input = json.encode(Plan { trucks: [tent_lorry()], route: [culvert, highway] })
  with_tool(() => {
    expect run_command("--bridge Culver", input: input) == CommandResult {
      exit_code: 2,
      stderr: "convoy: no bridge on the route is named \"Culver\"\n",
    }

    expect run_command("--bridge Culvert --reload alone", input: input) == CommandResult {
      exit_code: 2,
      stderr: "convoy: --bridge can't be used with --reload (see --help)\n",
    }

    expect run_edited(`"at_m": 3.6`, `"at_m": 36`, "--bridge Gorge") == CommandResult {
      exit_code: 2,
      stderr: "convoy: Three-axle: its cargo would lift an axle off the road\n",
    }
  })
}

test "--bridge gives no verdict for an earlier truck if a later one would tip" with scenarios {
  crane = lorry([stack("jib", 1, 3000, 8)], name: "Crane")
  input = json.encode(Plan { trucks: [rice_lorry(), crane], route: [rated("Depot", 6, sturdy)] })
  expect_refusal("--bridge Depot", input, "Crane: its cargo would lift an axle off the road")
}

test "at one bridge, the heading and the advice name it, and no other bridge has a line" {
  expect report_at(lorry([crate(8000, 4)]), deck(2000, 9000), girder(9000)) == """
    lorry at deck: DO NOT CROSS
      axles 3,000 + 10,000 = 13,000 kg, 2.5 m wide
      deck: do not cross
        worst bending 98.067 kN·m, with axle 2 at 2 m of 4 m
        over the normal limits: axle 10,000 > 2,000 kg
        over the alone limits: axle 10,000 > 9,000 kg
      To cross deck at least alone, remove 8,000 kg:
        crate: 1 of 1 (8,000 kg each, at 4 m)
        checked again with axles 3,000 + 2,000 = 5,000 kg:
          deck: cross alone
      No unloading lets it cross deck normally.

    """
}

test "a bridge isn't blamed for an unloading that another would refuse" {
  text = report_at(lorry([crate(8000, 4)]), deck(2000, 9000), unrated())
  expect text.ends_with("""
      No unloading lets it cross deck at least alone and suits the other bridges.
        (another bridge would refuse it or give a worse verdict: see the whole report)
      No unloading lets it cross deck normally.

    """)
}

test "nor is a search that was cut short taken to have ruled one out" {
  text = report_at(lorry([crate(8000, 4)]), deck(3000, 10_000), deck(2000, 2000), search_steps: 0)
  expect text.contains(
    "No unloading that was tried lets it cross deck normally and suits the other"
  )
}

test "a bridge's name can't forge a line" {
  bridge = Bridge { ..unrated(), name: "a: CROSS NORMALLY\nb" }
  lines = report_at(lorry([]), bridge, unrated()).lines()
  expect lines[0].ends_with("b: DO NOT CROSS") and lines[1..].all(text => text.starts_with("  "))
}

test "with --bridge, the report and the exit code are that bridge's part of the assessment" (
  first: TruckSketch,
  others: List<TruckSketch>,
  way: RouteSketch,
  is_shown: [Bool; 4],
  search_steps: u8,
) with scenarios {
  var convoy = List<Truck>()
  for at, sketch in others.first_items(2) + [first] {
    truck = sketch.first_items(5).truck()
    convoy.push(Truck { ..truck, name: "truck {at}" })
  }

  var route = way.route_for(convoy[convoy.size / 2]), shown = List<Int>(), rest = List<Bridge>()
  for at in 0..route.size {
    if not is_shown[at] {
      rest.push(route[at])
      continue
    }

    route[at].name = ["Long Span", "long span", "LONG  SPAN", " Long span"][at]
    shown.push(at)
  }

  with_tool(() => {
    input = json.encode(Plan { trucks: convoy, route })
    run = run_command("--bridge 'long Span' --search-steps {search_steps}", input: input)
    if shown.is_empty() or convoy.any(truck => truck.axles() is none) {
      expect run.exit_code == 2 and run.stdout == ""
      return
    }

    checkpoint = Checkpoint { spans: shown.map(at => route[at]), others: rest }
    var sections = List<Text>()
    for truck in convoy {
      sections.push(expected_at(truck, route, shown, assess_at(truck, checkpoint, search_steps)))
    }

    expect without_commas(run.stdout) == sections.join("\n")
    expect run.exit_code == if run.stdout.contains("DO NOT CROSS") { 1 } else { 0 }
    expect run.stderr == ""
  })
}
