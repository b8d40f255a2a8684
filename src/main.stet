// The command, which reads a plan and prints each truck's clearance, or a loading sheet.
import cli
import io
import system
import ./bridges { Verdict }
import ./checkpoints { Checkpoint, assess_at }
import ./clearance { Goal, WouldTip, assess, default_search_steps }
import ./plans { Plan, find_checkpoint, read_plan }
import ./reloading { Sheet, cannot_reload, max_pieces, reload }
import ./report
import ./routes { Route, may_carry }
import ./trucks { Truck }

// Judges whether each truck in a JSON plan may cross each bridge on its route. Exits with 0 if all
// may cross, 1 if any may not, 2 if the plan is refused and 3 if the output was lost. With
// --bridge, only that bridge's verdicts count. With --reload, it exits with 0 if every truck and
// every piece goes, and otherwise with 1.
data Options {
  plan: cli.File?,                            // standard input if it's left out
  bridge: Text?,                              // report on just the bridge with this name
  reload: Goal?,                              // print a loading sheet, in place of the report
  search_steps: Size = default_search_steps,  // how long to look for the least cargo to remove
}

Options is cli.Cli {
  plan as "PLAN", bridge as "--bridge NAME", reload as "--reload GOAL"
}

fn stop(exit_code: u8, message: Str) -> u8 {
  io.report(exit_code, "convoy: {system.unquoted_line(message)}")
}

spec fn may_cross(truck: Truck, route: Route) -> Bool {
  may_carry(truck, truck.burden(), route, :cross_alone)
}

spec fn is_report_code(exit_code: u8, plan: Plan) -> Bool {
  match exit_code {
    0 => every truck in plan.trucks { may_cross(truck, plan.route) }
    1 => any truck in plan.trucks { not may_cross(truck, plan.route) }
    2 => any truck in plan.trucks { truck.tips_under(truck.burden()) }
    else => exit_code == 3
  }
}

spec fn is_bridge_code(exit_code: u8, plan: Plan, name: Str) -> Bool {
  checkpoint = find_checkpoint(plan.route, name) else return exit_code == 2
  is_report_code(exit_code, Plan { ..plan, route: checkpoint.spans })
}

spec fn sheet_code(sheet: Sheet) -> Int {
  if any section in sheet.sections { section.load is none } { return 1 }
  if any counts in sheet.left_behind {
    any count in counts { count != 0 }
  } {
    1
  } else {
    0
  }
}

fn main() -> u8 {
  // A script that acts on the exit code is told just what the engineer's limits allow.
  claim every cli.read<Options> returned options {
    every read_plan returned plan {
      if options.bridge is some(name) {
        is_bridge_code(result, plan, name)
      } else if options.reload is none {
        is_report_code(result, plan)
      } else {
        (result == 2) == cannot_reload(plan.trucks)
      }
    }
  }

  // With --reload, it's told whether the sheet leaves any truck or piece behind.
  claim every reload returned sheet { result == 3 or result == sheet_code(sheet) }

  options = cli.read<Options>("convoy", reject_repeats: true) catch e { return cli.report(e) }
  if options.bridge is not none and options.reload is not none {
    return cli.report(cli.invalid("convoy", "--bridge can't be used with --reload"))
  }

  source = io.reader_or_stdin(options.plan?.path()).read_all() catch e { return stop(2, "{e}") }
  plan = read_plan(source) catch e { return stop(2, "{e}") }
  if options.bridge is some(name) { return print_bridge(plan, name, options.search_steps) }
  goal = options.reload else return print_report(plan, checkpoint: none, options.search_steps)
  print_sheet(plan, goal, options.search_steps)
}

fn print_bridge(plan: Plan, name: Str, search_steps: Size) -> u8 {
  claim is_bridge_code(result, plan, name)

  checkpoint = find_checkpoint(plan.route, name)
    else return stop(2, "no bridge on the route is named \"{name}\"")

  print_report(plan, checkpoint, search_steps)
}

// The report is on the checkpoint's bridge if there is one, and otherwise on the whole route.
fn print_report(plan: Plan, checkpoint: Checkpoint?, search_steps: Size) -> u8 {
  spec shown = checkpoint?.spans else plan.route
  claim is_report_code(result, Plan { ..plan, route: shown })

  var sections = List<Text>(), all_may_cross = true
  for at, truck in plan.trucks {
    invariant all_may_cross == every done in plan.trucks[..at] { may_cross(done, shown) }

    (verdict, section) = judge_and_describe(
      truck, plan.route, checkpoint, search_steps,
    ) catch WouldTip {} {
      return refuse_tipping(truck)
    }

    if verdict == :do_not_cross { all_may_cross = false }
    sections.push(section)
  }

  finish(sections.join("\n"), all_may_cross)
}

fn judge_and_describe(
  truck: Truck,
  route: Route,
  checkpoint: Checkpoint?,
  search_steps: Size,
) -> (Verdict, Text) {
  if checkpoint is some(here) {
    answer = assess_at(truck, here, search_steps)
    return (answer.clearance.trip.verdict, report.describe_at(truck, here, answer))
  }

  answer = assess(truck, route, search_steps)
  (answer.trip.verdict, report.describe(truck, route, answer))
}

fn print_sheet(plan: Plan, goal: Goal, search_steps: Size) -> u8 {
  claim (result == 2) == cannot_reload(plan.trucks)
  claim result == 2 or reload returned _

  sheet = reload(plan.trucks, plan.route, goal, search_steps) catch refusal {
    return match refusal {
      :too_many_pieces => stop(2, "can't reload more than {max_pieces.with_commas()} pieces")
      :would_tip(at) => refuse_tipping(plan.trucks[at])
    }
  }

  finish(report.describe_sheet(plan.trucks, plan.route, sheet), sheet.leaves_nothing())
}

fn refuse_tipping(truck: Truck) -> u8 {
  stop(2, "{truck.name}: its cargo would lift an axle off the road")
}

fn finish(output: Str, all_go: Bool) -> u8 {
  io.write_stdout(output) catch e { return stop(3, "the output is incomplete: {e}") }
  if all_go { 0 } else { 1 }
}
