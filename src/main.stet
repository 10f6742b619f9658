// sailspeed BOAT.json: predicts a yacht's speed, best angles and sail changes.
import cli
import io
import system
import ./boat { Boat }
import ./boat_file
import ./cell { Choice }
import ./options { Options }
import ./polar { Polar }
import ./report

fn report_error(exit_code: u8, message: Str) -> u8 {
  io.report(exit_code, "sailspeed: {system.unquoted_line(message)}")
}

// There's a polar for each wind that she asked for. None of its cells has a sail that she said to
// do without, or more heel than she said to allow.
spec fn honors(options: Options, boat: Boat, polars: [Polar]) -> Bool {
  polars.size == options.winds.knots.size and every at, polar in polars {
    identical(polar.wind, options.winds.knots[at]) and every angle in 0..181 {
      if polar.cells[angle] is :sailing(choice) { allows(options, boat, choice) }
    }
  }
}

spec fn allows(options: Options, boat: Boat, choice: Choice) -> Bool {
  boat.combinations.get(choice.rig.combination) is some(combination)
    and every name in options.without { not combination.sails.has(name) }
    and if options.max_heel is some(limit) { -limit <= choice.motion.heel <= limit }
}

fn main() -> u8 {
  claim before report.summary(boat, polars, _) {
    any cli.read<Options>(_, _, _, _, _) returned options { honors(options, boat, polars) }
  }

  options = cli.read<Options>("sailspeed", reject_repeats: true) catch e { return cli.report(e) }
  source = io.read(options.boat.path()) catch e { return report_error(2, "{e}") }
  boat = boat_file.read(source, options.without, options.max_heel) catch e {
    return report_error(2, "{options.boat.text()}: {e.message}")
  }

  polars = options.winds.knots.map(wind => polar.solve(boat, wind))
  var text = report.summary(boat, polars, options.angles.degrees)
  if options.details {
    for polar in polars {
      text += "\n" + report.details(boat, polar, options.angles.degrees)
    }
  }

  io.with_stdout(add => add(text)) catch e {
    return report_error(3, "the output is incomplete: {e}")
  }

  0
}
