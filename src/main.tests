// The command's options and exit codes. The helpers here run the real main on a simulated machine,
// for other subjects' tests too.
import json
import server/scenarios { CommandResult, run_command, start_command }
import ./samples { limits, lorry, rated, rice_lorry, stack, sturdy }

pub const demo: [u8] = embed "../demo/plan.json"
const demo_sheet: [u8] = embed "../demo/sheet.txt"

pub fn with_tool(scene: fn()) {
  scenarios.run(main, autostart: false, files: [("plan.json", demo.utf8_lossy())], scene)
}

pub fn expect_output(args: Str, plan: Plan, exit_code: u8, stdout: Str) {
  with_tool(() => {
    expect run_command(args, input: json.encode(plan)) == CommandResult { exit_code, stdout }
  })
}

pub fn expect_refusal(args: Str, input: Str, message: Str) {
  with_tool(() => {
    expect run_command(args, input: input)
      == CommandResult { exit_code: 2, stderr: "convoy: {message}\n" }
  })
}

// Runs the demo plan with one edit.
pub fn run_edited(from: Str, to: Str, args: Str = "") -> CommandResult {
  run_command(args, input: demo.utf8_lossy().replace(from, to))
}

test "exits with 1 if any truck may not cross" with scenarios {
  with_tool(() => {
    run = run_command("plan.json")
    expect run.exit_code == 1 and run.stderr == ""
    expect run.stdout.starts_with("Two-axle: DO NOT CROSS\n")
    expect run.stdout.contains("\n\nThree-axle: CROSS NORMALLY\n")
  })
}

test "exits with 0 if all may cross, even alone" with scenarios {
  with_tool(() => {
    run = run_edited(`"count": 160`, `"count": 130`)
    expect run.exit_code == 0 and run.stdout.starts_with("Two-axle: CROSS ALONE\n")
  })
}

test "exits with 2, and gives no verdicts, if the plan is refused" with scenarios {
  with_tool(() => {
    expect run_command("x")
      == CommandResult { exit_code: 2, stderr: "convoy: \"x\": no such file or folder\n" }
    expect run_edited(`"span_m": 24`, `"span_m": 0`) == CommandResult {
      exit_code: 2,
      stderr: "convoy: \"route[1].span_m\": must be 0.001 to 1000\n",
    }

    expect run_edited(`"at_m": 3.6`, `"at_m": 36`) == CommandResult {
      exit_code: 2,
      stderr: "convoy: Three-axle: its cargo would lift an axle off the road\n",
    }
  })
}

test "exits with 2 if an alone limit is a kilogram below the normal one" with scenarios {
  route: Route = [rated("Depot", 6, sturdy, limits(400, 12_001))]
  input = json.encode(Plan { trucks: [rice_lorry()], route }).replace("12001", "11999")
  expect_refusal("", input, `"route[0].rating": must not have a normal limit above its alone limit`)
}

test "exits with 3 if the output is lost" with scenarios {
  with_tool(() => {
    process =
      start_command(each("plan.json", "plan.json --reload alone", "plan.json --bridge Gorge"))
    process.close_output()
    expect process.wait_for_exit(1m) == 3
  })
}

test "--search-steps limits the search" with scenarios {
  with_tool(() => {
    expect not run_command("plan.json").stdout.contains("ran out of steps")
    expect run_command("plan.json --search-steps 1").stdout.contains("ran out of steps")
  })
}

test "--reload prints a sheet, and exits with 0 only if everything goes" with scenarios {
  with_tool(() => {
    expect run_command("plan.json --reload alone")
      == CommandResult { exit_code: 0, stdout: demo_sheet.utf8_lossy() }

    run = run_command("plan.json --reload normally")
    expect run.exit_code == 1 and run.stderr == ""
    expect run.stdout.starts_with("Two-axle: CROSS NORMALLY once reloaded\n")
  })
}

test "--reload needs one of the two goals" with scenarios {
  with_tool(() => {
    run = run_command(each("plan.json --reload", "plan.json --reload do_not_cross"))
    expect run.exit_code == 2 and run.stdout == ""
  })
}

test "--reload refuses a truck that would tip, and over a million pieces" with scenarios {
  with_tool(() => {
    expect run_edited(`"at_m": 3.6`, `"at_m": 36`, "--reload alone") == CommandResult {
      exit_code: 2,
      stderr: "convoy: Three-axle: its cargo would lift an axle off the road\n",
    }

    (from, to) = (`"count": 360`, `"count": 1000000`)
    expect run_edited(from, to, "--reload alone")
      == CommandResult { exit_code: 2, stderr: "convoy: can't reload more than 1,000,000 pieces\n" }
    expect run_edited(from, to).exit_code == 1
  })
}

test "--reload refuses one piece over a million" with scenarios {
  bulk = lorry([stack("bags", 1_000_001, 1, 2)], name: "Bulk")
  input = json.encode(Plan { trucks: [bulk], route: [rated("Depot", 6, sturdy)] })
  expect_refusal("--reload alone", input, "can't reload more than 1,000,000 pieces")
}

test "an option that is given twice is refused by name, even with the same value" with scenarios {
  (option, args) = each(
    ("--bridge", "--bridge Weak --bridge Strong"),
    ("--bridge", "--bridge=Strong --search-steps 5 --bridge Strong"),
    ("--reload", "--reload normally --reload alone"),
    ("--reload", "--reload alone --reload alone"),
    ("--search-steps", "--search-steps 5 --search-steps 5"),
  )

  route: Route = [rated("Weak", 6, limits(50, 4000)), rated("Strong", 6, sturdy)]
  input = json.encode(Plan { trucks: [rice_lorry()], route })
  expect_refusal(args, input, "{option} was given twice (see --help)")
}
