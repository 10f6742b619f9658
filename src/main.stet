// sailspeed BOAT.json: predicts a yacht's speed, best angles and sail changes.
import cli
import io
import system
import unix { Stderr }
import ./boat { Boat }
import ./boat_file
import ./cell { Choice }
import ./forces { Course }
import ./options { Options }
import ./plan { Changes }
import ./polar { Polar }
import ./polar_file { PolarFile }
import ./report

fn report_error(exit_code: u8, message: Str) -> u8 {
  io.report(exit_code, "sailspeed: {system.unquoted_line(message)}")
}

// Returns the exit code.
fn print(text: Str) -> u8 {
  io.with_stdout(add => add(text)) catch e {
    return report_error(3, "the output is incomplete: {e}")
  }

  0
}

// There's a polar for each wind that she asked for. None of its cells has a sail that she said to
// do without, or more heel than she said to allow.
spec fn honors(options: Options, boat: Boat, polars: [Polar]) -> Bool {
  polars.size == options.winds.knots.size and every at, polar in polars {
    identical(polar.wind, options.winds.knots[at]) and allows_all(options, boat, polar)
  }
}

spec fn allows_all(options: Options, boat: Boat, polar: Polar) -> Bool {
  every angle in 0..181 {
    if polar.cells[angle] is :sailing(choice) { allows(options, boat, choice) }
  }
}

spec fn allows(options: Options, boat: Boat, choice: Choice) -> Bool {
  boat.combinations.get(choice.rig.combination) is some(combination)
    and every name in options.without { not combination.sails.has(name) }
    and if options.max_heel is some(limit) { -limit <= choice.motion.heel <= limit }
}

// Each cell is what solving it alone gives, for the boat that was read.
spec fn is_as_solved(boat: Boat, polar: Polar) -> Bool {
  any boat_file.read returned accepted { identical(boat, accepted) } and every angle in 0..181 {
    identical(polar.cells[angle], cell.solve(boat, Course { wind: polar.wind, angle: F64(angle) }))
  }
}

// Each angle that's printed has its plan, for the winds and the slack that she asked for.
spec fn is_as_planned(options: Options, boat: Boat, changes: Changes?) -> Bool {
  range = options.changes else return changes is none
  changes is some(planned)
    and planned.slack == (options.slack else 1.0)
    and planned.plans.size == options.angles.degrees.size
    and every at, angle in options.angles.degrees {
      identical(planned.plans[at], plan.solve(boat, angle, range, planned.slack))
    }
}

fn plan_changes(boat: Boat, options: Options) -> Changes? {
  claim is_as_planned(options, boat, result)

  range = try options.changes
  slack = options.slack_in_force()
  plans = options.angles.degrees.map(angle => plan.solve(boat, angle, range, slack))
  Changes { slack, plans }
}

fn main() -> u8 {
  claim before report.summary(boat, polars, _, _) {
    any cli.read<Options>(_, _, _, _, _) returned options { honors(options, boat, polars) }
  }

  claim before report.details(boat, polar, _) {
    any cli.read<Options>(_, _, _, _, _) returned options { allows_all(options, boat, polar) }
  }

  // Nothing is filled in or smoothed on its way to either part of the report.
  claim before report.summary(boat, polars, _, _) {
    every polar in polars { is_as_solved(boat, polar) }
  }

  claim before report.details(boat, polar, _) { is_as_solved(boat, polar) }

  // The plans are for the boat that was read with her options.
  claim before report.summary(boat, _, _, changes) {
    any cli.read<Options>(_, _, _, _, _) returned options {
      is_as_planned(options, boat, changes)
        and any boat_file.read(_, without, max_heel) returned accepted {
          identical(boat, accepted)
            and without == options.without
            and identical(max_heel, options.max_heel)
        }
    }
  }

  // The polar file is made of the same cells as the page, for the boat that was read with her
  // options.
  claim before PolarFile.new(polars, angles) {
    any cli.read<Options>(_, _, _, _, _) returned options {
      angles == options.angles.degrees and any boat_file.read(_, without, max_heel) returned boat {
        without == options.without
          and identical(max_heel, options.max_heel)
          and honors(options, boat, polars)
          and every polar in polars { is_as_solved(boat, polar) }
      }
    }
  }

  // No unsolved cell goes to the router as 0.00 unless its warning was written.
  claim before PolarFile.text(file) {
    if file.warning() is some(warning) {
      any Stderr.write(bytes) returned :done { bytes == "sailspeed: {warning}\n".bytes }
    }
  }

  options = cli.read<Options>("sailspeed", reject_repeats: true) catch e { return cli.report(e) }
  source = io.read(options.boat.path()) catch e { return report_error(2, "{e}") }
  boat = boat_file.read(source, options.without, options.max_heel) catch e {
    return report_error(2, "{options.boat.text()}: {e.message}")
  }

  polars = options.winds.knots.map(wind => polar.solve(boat, wind))
  if options.polar {
    file = PolarFile(polars, options.angles.degrees)

    // If the warning can't be written, there's nowhere to say so.
    if file.warning() is some(warning) and Stderr.write("sailspeed: {warning}\n") is not :done {
      return 3
    }

    return print(file.text())
  }

  var text = report.summary(boat, polars, options.angles.degrees, plan_changes(boat, options))
  if options.details {
    for polar in polars {
      text += "\n" + report.details(boat, polar, options.angles.degrees)
    }
  }

  print(text)
}
