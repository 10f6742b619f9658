// sailspeed BOAT.json: predicts a yacht's speed, best angles and sail changes.
import cli
import io
import system
import ./boat_file
import ./polar { Angle }
import ./report

const winds: List<F64> = [6.0, 8.0, 10.0, 12.0, 14.0, 16.0, 20.0, 25.0, 30.0, 35.0]

const angles: List<Angle> = [
  35, 40, 45, 52, 60, 70, 80, 90, 100, 110, 120, 130, 140, 150, 160, 170, 180,
]

// Predicts a yacht's speed on every course, her best angles, and when to change sails.
data Options {
  boat: cli.File,  // the boat's hull, keel and sails, as JSON
}

Options is cli.Cli { boat as "BOAT" }

fn report_error(exit_code: u8, message: Str) -> u8 {
  io.report(exit_code, "sailspeed: {system.unquoted_line(message)}")
}

fn main() -> u8 {
  options = cli.read<Options>("sailspeed") catch e { return cli.report(e) }
  source = io.read(options.boat.path()) catch e { return report_error(2, "{e}") }
  boat = boat_file.read(source) catch e {
    return report_error(2, "{options.boat.text()}: {e.message}")
  }

  text = report.summary(boat, winds.map(wind => polar.solve(boat, wind)), angles)
  io.with_stdout(add => add(text)) catch e {
    return report_error(3, "the output is incomplete: {e}")
  }

  0
}
