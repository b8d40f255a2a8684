// The report on a whole route.
import json
import random
import server/scenarios { CommandResult, run_command }
import ./bridges { Rating }
import ./clearance { WouldTip, assess }
import ./main { expect_output, run_edited, with_tool }
import ./plans { Plan }
import ./report_model { expected_report, without_commas }
import ./samples {
  RouteSketch, TruckSketch, crate, deck, drawn_convoy, drawn_route, girder, limits, lorry, rated,
  rice_lorry, stack, sturdy, unrated,
}
import ./units { Kilograms, Length }

pub fn report_on(truck: Truck, route: Route, search_steps: Size = 1000) -> Text fails WouldTip {
  describe(truck, route, assess(truck, route, search_steps))
}

pub fn convoy_report(convoy: [Truck], bridge: Bridge) -> Text fails WouldTip {
  convoy.map(truck => report_on(truck, [bridge])).join("\n")
}

test "a refusal gives its reasons and the cargo to remove" {
  expect report_on(lorry([crate(500, 0), crate(8000, 4)]), [deck(3000, 9000)]) == """
    lorry: DO NOT CROSS
      axles 3,500 + 10,000 = 13,500 kg, 2.5 m wide
      deck: do not cross
        worst bending 98.067 kN·m, with axle 2 at 2 m of 4 m
        over the normal limits: axle 10,000 > 3,000 kg
        over the alone limits: axle 10,000 > 9,000 kg
      To cross every bridge at least alone, remove 8,000 kg:
        crate: 1 of 1 (8,000 kg each, at 4 m)
        checked again with axles 3,500 + 2,000 = 5,500 kg:
          deck: cross alone
      To cross every bridge normally, remove 8,500 kg:
        crate: 1 of 1 (500 kg each, at 0 m)
        crate: 1 of 1 (8,000 kg each, at 4 m)
        checked again with axles 3,000 + 2,000 = 5,000 kg:
          deck: cross normally

    """
}

test "a bridge that is crossed twice is listed twice, and may have only alone limits"
    with scenarios {
  truck = lorry([stack("winch", 2, 600, -0.5), stack("rice", 80, 50, 1.5)], name: "Winch truck")
  timber = Bridge { name: "Timber", span_m: 8, rating: Rating { alone: limits(400, 6000) } }
  route: Route = [timber, rated("Depot", 6, sturdy), timber]
  expect_output("", Plan { trucks: [truck], route }, exit_code: 1, """
    Winch truck: DO NOT CROSS
      axles 6,850 + 3,350 = 10,200 kg, 2.5 m wide
      Timber: do not cross
        worst bending 139.746 kN·m, with axle 1 at 4.657 m of 8 m
        the bridge has no normal limits
        over the alone limits: axle 6,850 > 6,000 kg
      Depot: cross normally
        worst bending 100.764 kN·m, with axle 1 at 3 m of 6 m
      Timber: do not cross
        worst bending 139.746 kN·m, with axle 1 at 4.657 m of 8 m
        the bridge has no normal limits
        over the alone limits: axle 6,850 > 6,000 kg
      To cross every bridge at least alone, remove 900 kg:
        winch: 1 of 2 (600 kg each, at -0.5 m)
        rice: 6 of 80 (50 kg each, at 1.5 m)
        checked again with axles 5,987 + 3,313 = 9,300 kg:
          Timber: cross alone
          Depot: cross normally
          Timber: cross alone
      No unloading lets it cross every bridge normally.

    """)
}

test "a missing rating, missing limits and too much width are named" {
  text = report_on(Truck { ..lorry([]), width_m: 4.2 }, [unrated(), girder(1000)])
  expect text.contains("    the bridge has no rating\n")
  expect text.contains("width 4.2 > 4 m\n    the bridge has no alone limits\n")
  expect text.contains("  No unloading lets it cross every bridge at least alone.\n")
}

test "a search that was cut short says so" {
  text = report_on(lorry([crate(8000, 4)]), [deck(2000, 9000)], search_steps: 0)
  expect text.contains("the search ran out of steps, so less may be enough")
  expect text.contains("No unloading that was tried lets it cross every bridge normally.")
}

test "with no search steps, a first guess is offered, and no goal is ruled out" with scenarios {
  route: Route = [rated("Here", 6, limits(400, 2500), limits(400, 9000))]
  expect_output("--search-steps 0", Plan { trucks: [rice_lorry()], route }, exit_code: 1, """
    Lorry: DO NOT CROSS
      axles 5,500 + 9,500 = 15,000 kg, 2.5 m wide
      Here: do not cross
        worst bending 139.745 kN·m, with axle 2 at 3 m of 6 m
        over the normal limits: axle 9,500 > 2,500 kg
        over the alone limits: axle 9,500 > 9,000 kg
      To cross every bridge at least alone, remove 700 kg:
        rice: 14 of 200 (50 kg each, at 3 m)
        (the search ran out of steps, so less may be enough)
        checked again with axles 5,325 + 8,975 = 14,300 kg:
          Here: cross alone
      No unloading that was tried lets it cross every bridge normally.

    """)
}

test "a name can't forge a line" {
  truck = Truck { ..lorry([]), name: "a: CROSS NORMALLY\nb" }
  expect report_on(truck, [unrated()]).lines()[0].ends_with("b: DO NOT CROSS")
}

test "a truck that is too wide is told that its cargo may be why" {
  tank = Cargo { name: "water tank", each_kg: 900, at_m: 3 }
  wide = Truck { ..lorry([tank]), name: "Wide", width_m: 3.1 }
  wider = Truck { ..lorry([Cargo { ..tank, name: "cabin" }]), name: "Wider", width_m: 3.6 }
  bailey = rated("Bailey", 20, limits(560, 13_000), limits(700, 13_000, 3.5))
  expect convoy_report([wide, wider], bailey) == """
    Wide: CROSS ALONE
      axles 3,225 + 2,675 = 5,900 kg, 3.1 m wide
      Bailey: cross alone
        worst bending 239.21 kN·m, with axle 1 at 10.907 m of 20 m
        over the normal limits: width 3.1 > 3 m
      No unloading lets it cross every bridge normally.
        (width is taken as fixed: if cargo makes it wide, enter it again without that cargo)

    Wider: DO NOT CROSS
      axles 3,225 + 2,675 = 5,900 kg, 3.6 m wide
      Bailey: do not cross
        worst bending 239.21 kN·m, with axle 1 at 10.907 m of 20 m
        over the normal limits: width 3.6 > 3 m
        over the alone limits: width 3.6 > 3.5 m
      No unloading lets it cross every bridge at least alone.
        (width is taken as fixed: if cargo makes it wide, enter it again without that cargo)
      No unloading lets it cross every bridge normally.
        (width is taken as fixed: if cargo makes it wide, enter it again without that cargo)

    """
}

// Each set of limits is missing, or just narrower than the lorry, or exactly as wide.
fn each_bridge(axle_kg: Kilograms) -> Bridge {
  (normal_m, alone_m): (Length?, Length?) = each(
    (none, none),
    (2.499, none),
    (2.5, none),
    (none, 2.499),
    (none, 2.5),
    (2.499, 2.499),
    (2.499, 2.5),
    (2.5, 2.5),
  )

  if normal_m is none and alone_m is none { return unrated() }
  normal = normal_m.map(width_m => Limits { bending_knm: 1000, axle_kg, width_m })
  alone = alone_m.map(width_m => Limits { bending_knm: 1000, axle_kg, width_m })
  Bridge { ..unrated(), name: "rated", rating: Rating { normal, alone } }
}

test "width is mentioned exactly when some bridge's limits for the goal are all too narrow" {
  // The first bridge bears the loaded lorry, only the empty one, or neither.
  route: Route = [each_bridge(each(4000, 3000, 2000)), each_bridge(4000)]
  truck = lorry([crate(1000, 0)])
  expect without_commas(report_on(truck, route))
    == expected_report(truck, route, assess(truck, route))
}

test "the report and the exit code are those of each truck's assessment" (
  first: TruckSketch,
  others: List<TruckSketch>,
  has_sacks: Bool,
  way: RouteSketch,
  search_steps: u8,
) with scenarios {
  var convoy = List<Truck>()
  for at, sketch in others.first_items(2) + [first] {
    truck = sketch.first_items(5).with_sacks_or_pieces(has_sacks)
    convoy.push(Truck { ..truck, name: "truck {at}" })
  }

  route = way.route_for(convoy[convoy.size / 2])
  with_tool(() => {
    input = json.encode(Plan { trucks: convoy, route })
    run = run_command("--search-steps {search_steps}", input: input)
    if convoy.first_where(truck => truck.axles() is none) is some(tipped) {
      stderr = "convoy: {tipped.name}: its cargo would lift an axle off the road\n"
      expect run == CommandResult { exit_code: 2, stderr }
      return
    }

    var sections = List<Text>(), exit_code = 0
    for truck in convoy {
      answer = assess(truck, route, search_steps)
      sections.push(expected_report(truck, route, answer))
      if answer.trip.crossings.any(crossing => crossing.verdict == :do_not_cross) { exit_code = 1 }
    }

    expect without_commas(run.stdout) == sections.join("\n")
    expect run.exit_code == exit_code and run.stderr == ""
  })
}

test "spare places and urgent cargo don't change the report" with scenarios {
  with_tool(() => {
    plain = run_command("plan.json")
    expect run_edited(`[{"at_m": 2.0, "kg": 1500}]`, "[]") == plain
    expect run_edited(`"each_kg": 900`, `"urgent": true, "each_kg": 900`) == plain
  })
}

test "no drawn plan's report depends on its spare places or its urgent cargo" (seed: u64)
    with scenarios {
  var rng = random.new(seed)
  (convoy, route) = (drawn_convoy(edit rng), drawn_route(edit rng))
  plain = convoy.map(truck => Truck {
    ..truck,
    cargo: truck.cargo.map(item => Cargo { ..item, urgent: false }),
    spare: [],
  })

  with_tool(() => {
    expect run_command("", input: json.encode(Plan { trucks: convoy, route }))
      == run_command("", input: json.encode(Plan { trucks: plain, route }))
  })
}
