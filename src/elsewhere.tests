// The lines of a --bridge report that name the other bridges that are worse for a truck.
import json
import random
import server/scenarios { run_command }
import ./bridges { Bridge, Verdict }
import ./checkpoints { Checkpoint, Heading, assess_at }
import ./main { expect_output, with_tool }
import ./one_bridge { report_at }
import ./plans { Plan }
import ./routes { Route }
import ./samples { deck, limits, loaded, lorry, rated, rice_lorry, sturdy, tent_lorry, unrated }

// Each row has the ways to type one bridge's name.
const bridge_names: List<List<Text>> = [
  ["KM 12", "km\t12", " KM  12\u{200f}"],
  ["KM12", "km12\r\n", "KM\u{200b}12"],
  ["KM 12 (span 2)", "KM 12 (SPAN 2)", "KM\u{a0}12 (span 2)"],
  ["Aşağı", "AŞAĞI", "aşaği"],
]

fn heading_of(section: Str) -> (Text, Verdict) {
  (name, words) = section.lines()[0].trim_prefix("Lorry at ").cut_text(": ")
  verdict = Verdict.all.first_where(each => words == each.words.upper_ascii())
  (name, verdict else panic("a heading has a verdict"))
}

test "--bridge names each other bridge that is worse for a truck than its heading" with scenarios {
  ford = rated("Ford", 6, limits(400, 9000), sturdy)
  route: Route = [
    ford,
    rated("Long Bridge", 6, sturdy),
    Bridge { name: "Long Bridge (span 2)", span_m: 20 },
    Bridge { ..ford, name: "Gorge" },
    rated("GORGE", 8, limits(400, 9000)),
    Bridge { ..ford, name: "LongBridge" },
    rated("Highway", 10, limits(600, 13_000)),
  ]

  expect_output(
    "--bridge 'Long Bridge'",
    Plan { trucks: [rice_lorry(), tent_lorry()], route },
    exit_code: 0,
    """
      Lorry at Long Bridge: CROSS NORMALLY
        axles 5,500 + 9,500 = 15,000 kg, 2.5 m wide
        Long Bridge: cross normally
          worst bending 139.745 kN·m, with axle 2 at 3 m of 6 m
        elsewhere on the route, do not cross: Long Bridge (span 2); Gorge
        elsewhere on the route, cross alone: Ford; LongBridge

      Light at Long Bridge: CROSS NORMALLY
        axles 3,300 + 2,300 = 5,600 kg, 2.5 m wide
        Long Bridge: cross normally
          worst bending 48.543 kN·m, with axle 1 at 3 m of 6 m
        elsewhere on the route, do not cross: Long Bridge (span 2)

      """,
  )
}

test "another bridge is named before the advice, and its name can't forge a line" {
  other = Bridge { ..unrated(), name: "a\nb" }
  expect report_at(lorry([]), deck(2000, 9000), other).ends_with("""
        over the normal limits: axle 3,000 > 2,000 kg
      elsewhere on the route, do not cross: a\u{fffd}b
      No unloading lets it cross deck normally.

    """)
}

test "a span whose name is the same as two different bridges' counts for both" {
  sound = ["KM 12", "KM\u{200f}12"].map(name => Bridge { ..deck(8000, 8000), name })
  others = sound + [Bridge { ..unrated(), name: "KM\t12" }]
  expect assess_at(loaded(), Checkpoint { spans: [deck(8000, 8000)], others }).elsewhere
    == sound.map(bridge => Heading { name: bridge.name, verdict: :do_not_cross })
}

test "the lines on other bridges have the name and the verdict of each one's own heading" (
  seed: u64,
) with scenarios {
  var rng = random.new(seed), route = List<Bridge>(), rows = List<Int>()
  for _ in 0..1 + rng.below(9) {
    row = rng.below(bridge_names.size)
    bridge = [deck(9500, 9500), deck(9000, 9500), deck(9000, 9000)][rng.below(5) % 3]
    route.push(Bridge { ..bridge, name: bridge_names[row][rng.below(3)] })
    rows.push_unique(row)
  }

  input = json.encode(Plan { trucks: [rice_lorry()], route })
  with_tool(() => {
    sections =
      rows.map(row => run_command("--bridge '{bridge_names[row][0]}'", input: input).stdout)
    headings = sections.map(section => heading_of(section))
    for at, section in sections {
      var expected = List<Text>()
      for verdict in Verdict.all[Int(headings[at].1) + 1..].reversed() {
        names = headings.filter(heading => heading.1 == verdict).map(heading => heading.0)
        if names.is_empty() { continue }
        expected.push("  elsewhere on the route, {verdict.words}: {names.join("; ")}")
      }

      expect section.lines().filter(text => text.contains("elsewhere")).join("\n")
        == expected.join("\n")
    }
  })
}
