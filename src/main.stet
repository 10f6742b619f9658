// sailspeed BOAT.json: predicts a yacht's speed, best angles and sail changes.
import cli
import io
import system
import ./boat_file
import ./options { Options }
import ./polar
import ./report

fn report_error(exit_code: u8, message: Str) -> u8 {
  io.report(exit_code, "sailspeed: {system.unquoted_line(message)}")
}

fn main() -> u8 {
  options = cli.read<Options>("sailspeed", reject_repeats: true) catch e { return cli.report(e) }
  source = io.read(options.boat.path()) catch e { return report_error(2, "{e}") }
  boat = boat_file.read(source, options.without, options.max_heel) catch e {
    return report_error(2, "{options.boat.text()}: {e.message}")
  }

  polars = options.winds.knots.map(wind => polar.solve(boat, wind))
  var text = report.summary(boat, polars, options.angles.degrees)
  if options.details {
    for polar in polars {
      text += "\n" + report.details(boat, polar, options.angles.degrees)
    }
  }

  io.with_stdout(add => add(text)) catch e {
    return report_error(3, "the output is incomplete: {e}")
  }

  0
}
