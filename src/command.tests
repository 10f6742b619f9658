// The one way that tests run the real main, on a simulated machine.
import json
import random
import server/scenarios { CommandResult, run_command }
import ./boat { Boat }
import ./boatyard
import ./main

// The machine's only file is boat.json, with these contents.
pub fn run_with_file(contents: [u8], arguments: Str) -> CommandResult {
  var result = CommandResult {}
  scenarios.run(main.main, autostart: false, files: [("boat.json", contents)], () => {
    result = run_command(arguments)
  })

  result
}

pub fn run(boat: Boat, options: Str) -> CommandResult {
  run_with_file(json.encode(boat), "boat.json {options}")
}

// What it prints, in a run that has to succeed with nothing to warn of.
pub fn output(boat: Boat, options: Str) -> Text {
  result = run(boat, options)
  expect result.exit_code == 0 and result.stderr == ""
  result.stdout
}

// As --winds and --angles take them.
pub fn comma_list<T: Shown>(items: [T]) -> Text { items.map(item => "{item}").join(",") }

// Changes her heel limit and leaves sails ashore, and returns the options that ask for the same.
pub fn draw_restrictions(edit rng: random.Rng, edit boat: Boat) -> Text {
  var arguments = ""
  if rng.chance(0.7) {
    boat.crew.max_heel = boatyard.draw_heel_limit(edit rng)
    arguments += " --max-heel {boat.crew.max_heel}"
  }

  for edit sail in boat.sails {
    if rng.chance(0.2) {
      sail.on_board = false
      arguments += " --without '{sail.name}'"
    }
  }

  arguments
}
