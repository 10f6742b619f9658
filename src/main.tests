// These tests run the real main on a simulated machine.
import server/scenarios { CommandResult, run_command }
import ./fleet

fn with_tool(scene: fn()) {
  scenarios.run(
    main,
    autostart: false,
    files: [
      ("plain.json", fleet.plain_json),
      ("petrel.json", fleet.petrel_json),
      ("bad.json", "["),
    ],
    scene,
  )
}

test "a boat that can't be read prints no tables" with scenarios {
  with_tool(() => {
    expect run_command("x")
      == CommandResult { exit_code: 2, stderr: "sailspeed: \"x\": no such file or folder\n" }
    bad = run_command("bad.json")
    expect bad.exit_code == 2 and bad.stdout == "" and bad.stderr.starts_with("sailspeed: bad.json")
    expect run_command("").exit_code == 2
    expect run_command("--help").stdout.contains("usage")
  })
}
