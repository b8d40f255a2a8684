// The loading sheet that --reload prints.
import json
import random
import server/scenarios { run_command }
import ./bridges { Bridge }
import ./clearance { Goal, default_search_steps }
import ./main { with_tool }
import ./plans { Plan }
import ./reloading { reload }
import ./report { describe_sheet }
import ./report_model { without_commas }
import ./routes { Route }
import ./samples { crate, deck, drawn_convoy, drawn_route, limits, lorry, rated, stack }
import ./sheet_model { expected_sheet }
import ./trucks { Cargo, Place, Truck }
import ./units { Kilograms, Position }

fn urgent(cargo: Cargo) -> Cargo { Cargo { ..cargo, urgent: true } }
fn place(at_m: Position, kg: Kilograms) -> Place { Place { at_m, kg } }

fn sheet(
  convoy: [Truck],
  route: Route,
  goal: Goal,
  all_go: Bool,
  search_steps: Size = default_search_steps,
) -> Text {
  answer = reload(convoy, route, goal, search_steps)
  expect answer.leaves_nothing() == all_go
  describe_sheet(convoy, route, answer)
}

test "a piece is moved on its own truck, though another has room" {
  convoy: List<Truck> = [
    lorry([], name: "Lead", spare: [place(2, 3000)]),
    Truck {
      ..lorry([stack("rice", 60, 50, 1.6), stack("pump", 1, 1100, 6)], name: "Second"),
      empty_axle_kg: [2500, 2500],
      spare: [place(5, 2000), place(3, 2000)],
    },
  ]

  route: Route = [rated("Culvert", 6, limits(500, 4800), limits(600, 5500))]
  expect sheet(convoy, route, :normally, all_go: true) == """
    Lead: CROSS NORMALLY as it is
      checked again with axles 3,000 + 2,000 = 5,000 kg, 2.5 m wide:
        Culvert: cross normally

    Second: CROSS NORMALLY once reloaded
      take off pump: 1 of 1 (1,100 kg each, at 6 m)
      put on pump: 1 at 3 m (1,100 kg each, from Second at 6 m)
      checked again with axles 4,575 + 4,525 = 9,100 kg, 2.5 m wide:
        Culvert: cross normally

    Cargo: 4,100 of 4,100 kg goes, and 0 kg is left behind

    """
}

test "urgent pieces are placed first, and marked if they're left" {
  convoy: List<Truck> = [
    Truck {
      ..lorry(
        [
          stack("maize", 10, 50, 2),
          stack("pump", 1, 400, 2),
          urgent(stack("cholera kits", 4, 45, 2)),
          urgent(stack("clinic tent", 1, 900, 2)),
        ],
        name: "Heavy",
      ),
      empty_axle_kg: [3000, 6500],
    },
    lorry([stack("soap", 20, 25, 2)], name: "Light", spare: [place(2, 700)]),
  ]

  route: Route = [rated("Culvert", 6, limits(500, 6000))]
  expect sheet(convoy, route, :normally, all_go: false) == """
    Heavy: STAYS BEHIND
      No unloading lets it cross every bridge normally.

    Light: CROSS NORMALLY once reloaded
      put on maize: 2 at 2 m (50 kg each, from Heavy at 2 m)
      put on pump: 1 at 2 m (400 kg each, from Heavy at 2 m)
      put on cholera kits: 4 at 2 m (45 kg each, from Heavy at 2 m)
      checked again with axles 3,590 + 2,590 = 6,180 kg, 2.5 m wide:
        Culvert: cross normally

    Cargo: 1,180 of 2,480 kg goes, and 1,300 kg is left behind
      maize: 8 (50 kg each, from Heavy at 2 m)
      clinic tent: 1 (900 kg each, from Heavy at 2 m) URGENT

    """
}

test "a stack is spread over several trucks and places" {
  convoy: List<Truck> = [
    lorry([stack("rice", 200, 50, 2.5)], name: "A"),
    lorry([stack("flour", 200, 25, 2.5)], name: "B", spare: [place(2, 5000)]),
    lorry([stack("beans", 40, 50, 2.5)], name: "C", spare: [place(1.5, 500), place(3, 4000)]),
    lorry([], name: "D", spare: [place(2, 4000)]),
  ]

  route: Route = [
    rated("Culvert", 6, limits(500, 12000), limits(600, 13000)),
    rated("Bailey", 20, limits(400, 12000), limits(470, 13000)),
  ]
  expect sheet(convoy, route, :alone, all_go: true) == """
    A: CROSS ALONE once reloaded
      take off rice: 67 of 200 (50 kg each, at 2.5 m)
      checked again with axles 5,494 + 6,156 = 11,650 kg, 2.5 m wide:
        Culvert: cross normally
        Bailey: cross alone

    B: CROSS ALONE once reloaded
      put on rice: 35 at 2 m (50 kg each, from A at 2.5 m)
      checked again with axles 5,750 + 6,000 = 11,750 kg, 2.5 m wide:
        Culvert: cross normally
        Bailey: cross alone

    C: CROSS NORMALLY once reloaded
      put on rice: 10 at 1.5 m (50 kg each, from A at 2.5 m)
      put on rice: 22 at 3 m (50 kg each, from A at 2.5 m)
      checked again with axles 4,337 + 4,263 = 8,600 kg, 2.5 m wide:
        Culvert: cross normally
        Bailey: cross normally

    D: CROSS NORMALLY as it is
      checked again with axles 3,000 + 2,000 = 5,000 kg, 2.5 m wide:
        Culvert: cross normally
        Bailey: cross normally

    Cargo: 17,000 of 17,000 kg goes, and 0 kg is left behind

    """
}

test "a second round places a piece that needed a counterweight" {
  convoy: List<Truck> = [
    Truck {
      ..lorry([stack("generator", 1, 2000, 2), stack("rice", 10, 50, 2)], name: "Tanker"),
      empty_axle_kg: [4000, 9000],
    },
    Truck {
      ..lorry([], name: "Flatbed", spare: [place(1, 500), place(6, 2000)]),
      empty_axle_kg: [2200, 2000],
    },
  ]

  route: Route = [rated("Culvert", 6, limits(500, 8000))]
  expect sheet(convoy, route, :normally, all_go: false) == """
    Tanker: STAYS BEHIND
      No unloading lets it cross every bridge normally.

    Flatbed: CROSS NORMALLY once reloaded
      put on rice: 10 at 1 m (50 kg each, from Tanker at 2 m)
      put on generator: 1 at 6 m (2,000 kg each, from Tanker at 2 m)
      checked again with axles 1,575 + 5,125 = 6,700 kg, 2.5 m wide:
        Culvert: cross normally

    Cargo: 2,500 of 2,500 kg goes, and 0 kg is left behind

    """
}

test "a truck that takes a piece takes on the width of that piece's truck" {
  convoy: List<Truck> = [
    Truck { ..lorry([stack("water tank", 1, 800, 2)], name: "Wide"), width_m: 3.1 },
    Truck { ..lorry([stack("rice", 100, 50, 4)], name: "Full"), width_m: 2.6 },
    Truck { ..lorry([], name: "Narrow", spare: [place(2, 5000)]), width_m: 2.4 },
  ]

  route: Route = [rated("Truss", 12, limits(600, 6000, 2.5), limits(700, 6500))]
  expect sheet(convoy, route, :alone, all_go: false) == """
    Wide: STAYS BEHIND
      No unloading lets it cross every bridge at least alone.
        (width is taken as fixed: if cargo makes it wide, enter it again without that cargo)

    Full: CROSS ALONE once reloaded
      take off rice: 10 of 100 (50 kg each, at 4 m)
      checked again with axles 3,000 + 6,500 = 9,500 kg, 2.6 m wide:
        Truss: cross alone

    Narrow: CROSS ALONE once reloaded
      put on rice: 10 at 2 m (50 kg each, from Full at 4 m)
      checked again with axles 3,250 + 2,250 = 5,500 kg, 2.6 m wide:
        Truss: cross alone

    Cargo: 5,000 of 5,800 kg goes, and 800 kg is left behind
      water tank: 1 (800 kg each, from Wide at 2 m)

    """
}

test "a truck that can't steer is unloaded, or else stays behind" {
  convoy: List<Truck> = [
    lorry([stack("cement", 8, 500, 6)], name: "Tail heavy"),
    Truck {
      ..lorry([stack("tools", 2, 100, 3)], name: "Crane", spare: [place(0, 3000)]),
      empty_axle_kg: [1000, 6000],
    },
  ]

  route: Route = [rated("Culvert", 6, limits(500, 9000), limits(600, 10000))]
  expect sheet(convoy, route, :normally, all_go: false) == """
    Tail heavy: CROSS NORMALLY once reloaded
      take off cement: 3 of 8 (500 kg each, at 6 m)
      checked again with axles 1,750 + 5,750 = 7,500 kg, 2.5 m wide:
        Culvert: cross normally

    Crane: STAYS BEHIND
      too light in front to steer: 1,050 of 7,200 kg is under 20%
      No unloading lets it cross every bridge normally.

    Cargo: 2,500 of 4,200 kg goes, and 1,700 kg is left behind
      cement: 3 (500 kg each, from Tail heavy at 6 m)
      tools: 2 (100 kg each, from Crane at 3 m)

    """
}

test "an unrated bridge keeps everything behind" {
  convoy: List<Truck> = [
    lorry([urgent(stack("vaccines", 3, 20, 2))], name: "A"),
    lorry([], name: "B", spare: [place(2, 1000)]),
  ]

  route: Route = [
    rated("Culvert", 6, limits(500, 9000), limits(600, 10000)),
    Bridge { name: "Timber", span_m: 8 },
  ]
  expect sheet(convoy, route, :alone, all_go: false) == """
    A: STAYS BEHIND
      No unloading lets it cross every bridge at least alone.

    B: STAYS BEHIND
      No unloading lets it cross every bridge at least alone.

    Cargo: 0 of 60 kg goes, and 60 kg is left behind
      vaccines: 3 (20 kg each, from A at 2 m) URGENT

    """
}

test "a sheet says that the search ran out of steps between what comes off and what goes on" {
  item = Cargo { ..crate(1, 4), count: 6000, urgent: true }
  heavy = Truck { ..lorry([item]), name: "flatbed", spare: [Place { at_m: 0, kg: 1000 }] }
  expect sheet([heavy, lorry([])], [deck(4500, 5000)], :alone, all_go: false, search_steps: 0)
    == """
      flatbed: CROSS ALONE once reloaded
        take off crate: 3000 of 6000 (1 kg each, at 4 m)
        (the search ran out of steps, so less may be enough)
        put on crate: 1000 at 0 m (1 kg each, from flatbed at 4 m)
        checked again with axles 4,000 + 5,000 = 9,000 kg, 2.5 m wide:
          deck: cross alone

      lorry: CROSS NORMALLY as it is
        checked again with axles 3,000 + 2,000 = 5,000 kg, 2.5 m wide:
          deck: cross normally

      Cargo: 4,000 of 6,000 kg goes, and 2,000 kg is left behind
        crate: 2000 (1 kg each, from flatbed at 4 m) URGENT

      """
}

test "a truck that stays behind after a search that was cut short isn't said to be hopeless" {
  empty = Cargo { ..crate(100, 2), count: 0 }
  truck = lorry([empty, crate(100, 2)])
  expect sheet([truck], [deck(2000, 2000)], :normally, all_go: false, search_steps: 0) == """
    lorry: STAYS BEHIND
      No unloading that was tried lets it cross every bridge normally.

    Cargo: 0 of 100 kg goes, and 100 kg is left behind
      crate: 1 (100 kg each, from lorry at 2 m)

    """
}

test "no name can start a line of a sheet" {
  item = Cargo { ..crate(1000, 4), name: "a\nb", count: 6 }
  truck = Truck { ..lorry([item]), name: "c\nd", spare: [Place { at_m: 0, kg: 1000 }] }
  bridge = Bridge { ..deck(5000, 5000), name: "e\nf" }
  expect sheet([truck], [bridge], :alone, all_go: false, search_steps: 1000).lines().size == 8
}

test "the sheet and the exit code are those of placing one piece at a time" (seed: u64)
    with scenarios {
  with_tool(() => {
    var rng = random.new(seed)
    for _ in 0..5 {
      (convoy, route) = (drawn_convoy(edit rng), drawn_route(edit rng))
      (goal, search_steps) = (Goal.all[rng.below(2)], [3, 1000][rng.below(2)])
      input = json.encode(Plan { trucks: convoy, route })
      run = run_command("--reload {goal.name} --search-steps {search_steps}", input: input)
      if convoy.any(truck => truck.axles() is none) {
        expect run.exit_code == 2 and run.stdout == ""
        continue
      }

      expected = expected_sheet(convoy, route, goal, search_steps)
      expect without_commas(run.stdout) == expected.text
      expect run.exit_code == expected.exit_code and run.stderr == ""
    }
  })
}
