// The command, which reads a plan and prints each truck's clearance.
import cli
import io
import system
import ./clearance { assess, default_search_steps }
import ./plans { read_plan }
import ./report

// Judges whether each truck in a JSON plan may cross each bridge on its route. Exits with 0 if all
// may cross, 1 if any may not, 2 if the plan is refused and 3 if the output was lost.
data Options {
  plan: cli.File?,                            // standard input if it's left out
  search_steps: Size = default_search_steps,  // how long to look for the least cargo to remove
}

Options is cli.Cli { plan as "PLAN" }

fn stop(exit_code: u8, message: Str) -> u8 {
  io.report(exit_code, "convoy: {system.unquoted_line(message)}")
}

fn main() -> u8 {
  options = cli.read<Options>("convoy") catch e { return cli.report(e) }
  source = io.reader_or_stdin(options.plan?.path()).read_all() catch e { return stop(2, "{e}") }
  plan = read_plan(source) catch e { return stop(2, "{e}") }

  var sections = List<Text>(), all_may_cross = true
  for truck in plan.trucks {
    answer = assess(truck, plan.route, options.search_steps) catch clearance.WouldTip {} {
      return stop(2, "{truck.name}: its cargo would lift an axle off the road")
    }

    if answer.trip.verdict == :do_not_cross { all_may_cross = false }
    sections.push(report.describe(truck, plan.route, answer))
  }

  io.write_stdout(sections.join("\n")) catch e { return stop(3, "the output is incomplete: {e}") }
  if all_may_cross { 0 } else { 1 }
}
