// The command line.
import cli
import ./boat { Acute, Magnitude }
import ./plan { Range }
import ./polar { Angle }
import ./schedule { Slack }

// Predicts a yacht's speed on every course, her best angles, and when to change sails.
pub data Options {
  boat: cli.File,                 // the boat's hull, keel and sails, as JSON
  winds: Winds = usual_winds,     // true wind speeds
  angles: Angles = usual_angles,  // true wind angles to print
  without: List<Text>,            // a sail that's ashore or blown out
  max_heel: Acute?,               // a heel limit in place of the file's
  details: Bool,                  // add each wind's heel, leeway, trim and apparent wind
  changes: Range?,                // add a plan of sail changes, for every whole knot in this range
  slack: Slack?,                  // the speed to give up to save a change (1 by default)
  polar: Bool,                    // print a polar file for a router, in place of the page
}
  where not polar or (not details and changes is none),
    "--polar can't be used with --details or --changes",
    slack is none or changes is not none, "--slack needs --changes"

pub Options is cli.Cli {
  boat as "BOAT",
  winds as "--winds KNOTS,...",
  angles as "--angles DEGREES,...",
  without as "--without SAIL",
  max_heel as "--max-heel DEGREES",
  changes as "--changes FROM-TO",
  slack as "--slack PERCENT"
}

// -0 is in range, and mustn't be printed with its sign.
pub fn Options.slack_in_force(self) -> Slack { (@slack else 1.0).abs() }

const usual_winds = Winds { knots: [6.0, 8.0, 10.0, 12.0, 14.0, 16.0, 20.0, 25.0, 30.0, 35.0] }

const usual_angles = Angles {
  degrees: [35, 40, 45, 52, 60, 70, 80, 90, 100, 110, 120, 130, 140, 150, 160, 170, 180],
}

pub data Winds { knots: List<Magnitude> }
pub data Angles { degrees: List<Angle> }

pub Winds is Shown {
  fn text(self) -> Text { @knots.map(wind => "{wind}").join(",") }
}

pub Angles is Shown {
  fn text(self) -> Text { @degrees.map(angle => "{angle}").join(",") }
}

pub Winds is FromText {
  misfit = "must be speeds of zero or more, as in 8,12.5,20"

  fn read(text: Str) -> Winds? {
    var knots = List<Magnitude>()
    for part in text.split(',') { knots.push(try Magnitude.of(try part.trim().to_float())) }
    Winds { knots }
  }
}

pub Angles is FromText {
  misfit = "must be whole degrees from 0 to 180, as in 45,90,135"

  fn read(text: Str) -> Angles? {
    var degrees = List<Angle>()
    for part in text.split(',') { degrees.push(try Angle.of(try part.trim().to_int())) }
    Angles { degrees }
  }
}
