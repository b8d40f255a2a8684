// The command, which reads a plan and prints each truck's clearance.
import cli
import io
import system
import ./clearance { assess, default_search_steps }
import ./plans { read_plan }
import ./report
import ./routes { Route, may_carry }
import ./trucks { Truck }

// Judges whether each truck in a JSON plan may cross each bridge on its route. Exits with 0 if all
// may cross, 1 if any may not, 2 if the plan is refused and 3 if the output was lost.
data Options {
  plan: cli.File?,                            // standard input if it's left out
  search_steps: Size = default_search_steps,  // how long to look for the least cargo to remove
}

Options is cli.Cli { plan as "PLAN" }

fn stop(exit_code: u8, message: Str) -> u8 {
  io.report(exit_code, "convoy: {system.unquoted_line(message)}")
}

spec fn may_cross(truck: Truck, route: Route) -> Bool {
  may_carry(truck, truck.burden(), route, :cross_alone)
}

fn main() -> u8 {
  // A script that acts on the exit code is told just what the engineer's limits allow.
  claim every read_plan returned plan {
    match result {
      0 => every truck in plan.trucks { may_cross(truck, plan.route) }
      1 => any truck in plan.trucks { not may_cross(truck, plan.route) }
      2 => any truck in plan.trucks { truck.tips_under(truck.burden()) }
      else => result == 3
    }
  }

  options = cli.read<Options>("convoy") catch e { return cli.report(e) }
  source = io.reader_or_stdin(options.plan?.path()).read_all() catch e { return stop(2, "{e}") }
  plan = read_plan(source) catch e { return stop(2, "{e}") }

  var sections = List<Text>(), all_may_cross = true
  for at, truck in plan.trucks {
    invariant all_may_cross == every done in plan.trucks[..at] { may_cross(done, plan.route) }

    answer = assess(truck, plan.route, options.search_steps) catch clearance.WouldTip {} {
      return stop(2, "{truck.name}: its cargo would lift an axle off the road")
    }

    if answer.trip.verdict == :do_not_cross { all_may_cross = false }
    sections.push(report.describe(truck, plan.route, answer))
  }

  io.write_stdout(sections.join("\n")) catch e { return stop(3, "the output is incomplete: {e}") }
  if all_may_cross { 0 } else { 1 }
}
