// The one way that tests run the real main, on a simulated machine.
import json
import server/scenarios { CommandResult, run_command }
import ./boat { Boat }
import ./main

// The machine's only file is boat.json, with these contents.
pub fn run_with_file(contents: [u8], arguments: Str) -> CommandResult {
  var result = CommandResult {}
  scenarios.run(main.main, autostart: false, files: [("boat.json", contents)], () => {
    result = run_command(arguments)
  })

  result
}

pub fn run(boat: Boat, options: Str) -> CommandResult {
  run_with_file(json.encode(boat), "boat.json {options}")
}

// What it prints, in a run that has to succeed with nothing to warn of.
pub fn output(boat: Boat, options: Str) -> Text {
  result = run(boat, options)
  expect result.exit_code == 0 and result.stderr == ""
  result.stdout
}
