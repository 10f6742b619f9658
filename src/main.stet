// sailspeed BOAT.json: predicts a yacht's speed on every course. It prints a page of speeds, best
// angles and sail changes, or with --polar, a polar file for a router.
import cli
import io
import system
import unix { Stderr }
import ./boat { Boat }
import ./boat_file
import ./cell { Choice }
import ./forces { Course }
import ./options { Options }
import ./plan { Changes }
import ./polar { Polar }
import ./polar_file { PolarFile }
import ./report

fn main() -> u8 {
  options = cli.read<Options>("sailspeed", reject_repeats: true) catch e { return cli.report(e) }
  source = io.read(options.boat.path()) catch e { return report_error(2, "{e}") }
  boat = boat_file.read(source, options.without, options.max_heel) catch e {
    return report_error(2, "{options.boat.text()}: {e.message}")
  }

  polars = options.winds.knots.map(wind => polar.solve(boat, wind))
  angles = options.angles.degrees
  if options.polar { return print_polar_file(PolarFile(polars, angles)) }
  print(report.page(boat, polars, angles, plan_changes(boat, options), options.details))
}

fn plan_changes(boat: Boat, options: Options) -> Changes? {
  claim is_as_planned(options, boat, result)

  range = try options.changes
  slack = options.slack_in_force()
  plans = options.angles.degrees.map(angle => plan.solve(boat, angle, range, slack))
  Changes { slack, plans }
}

// Returns the exit code. If the warning can't be written, there's nowhere to say so.
fn print_polar_file(file: PolarFile) -> u8 {
  if file.warning() is some(warning) and Stderr.write("sailspeed: {warning}\n") is not :done {
    return 3
  }

  print(file.text())
}

// Returns the exit code.
fn print(text: Str) -> u8 {
  io.with_stdout(add => add(text)) catch e {
    return report_error(3, "the output is incomplete: {e}")
  }

  0
}

fn report_error(exit_code: u8, message: Str) -> u8 {
  io.report(exit_code, "sailspeed: {system.unquoted_line(message)}")
}

// The page and its plans are for the boat, the winds and the options that she gave.
claim before report.page(boat, polars, _, changes, _) {
  any cli.read<Options>(_, _, _, _, _) returned options {
    are_as_asked(options, boat, polars) and is_as_planned(options, boat, changes)
  }
}

// Nothing is filled in or smoothed on its way to a wind's details.
claim before report.details(boat, polar, _) {
  any cli.read<Options>(_, _, _, _, _) returned options {
    was_read_with(options, boat) and allows_all(options, boat, polar) and is_as_solved(boat, polar)
  }
}

// The polar file is made of the same cells as the page.
claim before PolarFile.new(polars, angles) {
  any cli.read<Options>(_, _, _, _, _) returned options {
    angles == options.angles.degrees
      and any boat_file.read returned boat { are_as_asked(options, boat, polars) }
  }
}

// No unsolved cell goes to the router as 0.00 unless its warning was written.
claim before PolarFile.text(file) {
  if file.warning() is some(warning) {
    any Stderr.write(bytes) returned :done { bytes == "sailspeed: {warning}\n".bytes }
  }
}

spec fn are_as_asked(options: Options, boat: Boat, polars: [Polar]) -> Bool {
  was_read_with(options, boat)
    and honors(options, boat, polars)
    and every polar in polars { is_as_solved(boat, polar) }
}

// This is the boat that was read with her options.
spec fn was_read_with(options: Options, boat: Boat) -> Bool {
  any boat_file.read(_, without, max_heel) returned accepted {
    identical(boat, accepted)
      and without == options.without
      and identical(max_heel, options.max_heel)
  }
}

// There's a polar for each wind that she asked for. None of its cells has a sail that she said to
// do without, or more heel than she said to allow.
spec fn honors(options: Options, boat: Boat, polars: [Polar]) -> Bool {
  polars.size == options.winds.knots.size and every at, polar in polars {
    identical(polar.wind, options.winds.knots[at]) and allows_all(options, boat, polar)
  }
}

spec fn allows_all(options: Options, boat: Boat, polar: Polar) -> Bool {
  every angle in 0..181 {
    if polar.cells[angle] is :sailing(choice) { allows(options, boat, choice) }
  }
}

spec fn allows(options: Options, boat: Boat, choice: Choice) -> Bool {
  boat.combinations.get(choice.rig.combination) is some(combination)
    and every name in options.without { not combination.sails.has(name) }
    and if options.max_heel is some(limit) { -limit <= choice.motion.heel <= limit }
}

// Each cell is what solving it alone gives.
spec fn is_as_solved(boat: Boat, polar: Polar) -> Bool {
  every angle in 0..181 {
    identical(polar.cells[angle], cell.solve(boat, Course { wind: polar.wind, angle: F64(angle) }))
  }
}

// Each angle that's printed has its plan, for the winds and the slack that she asked for.
spec fn is_as_planned(options: Options, boat: Boat, changes: Changes?) -> Bool {
  range = options.changes else return changes is none
  changes is some(planned)
    and planned.slack == (options.slack else 1.0)
    and planned.plans.size == options.angles.degrees.size
    and every at, angle in options.angles.degrees {
      identical(planned.plans[at], plan.solve(boat, angle, range, planned.slack))
    }
}
