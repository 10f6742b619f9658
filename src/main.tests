// What the command accepts and refuses. The main_*.tests files have what it prints.
import json
import server/scenarios { CommandResult }
import ./command { output, run, run_with_file }
import ./fleet
import ./page { rows_of }

fn expect_refused(result: CommandResult, complaint: Str) {
  expect result.exit_code == 2 and result.stdout == "" and result.stderr.contains(complaint)
}

test "a boat that can't be read prints no tables" with scenarios {
  expect run_with_file(fleet.plain_json, "x")
    == CommandResult { exit_code: 2, stderr: "sailspeed: \"x\": no such file or folder\n" }
  bad = run_with_file("[", "boat.json")
  expect bad.exit_code == 2 and bad.stdout == "" and bad.stderr.starts_with("sailspeed: boat.json")
  expect run_with_file(fleet.plain_json, "").exit_code == 2
  expect run_with_file(fleet.plain_json, "--help").stdout.contains("usage")
}

test "a misspelled limit is named, and prints no tables" with scenarios {
  source = fleet.edited(fleet.petrel_json, "max_apparent_wind", "max_aparent_wind")
  expect_refused(run_with_file(source, "boat.json --winds 10"), "max_aparent_wind")
}

test "an option that can't be honored is refused" with scenarios {
  (arguments, complaint) = each(
    ("--winds 8,,9", "--winds"),
    ("--winds=-1", "--winds"),
    ("--winds nan", "--winds"),
    ("--winds 1e999", "--winds"),
    ("--winds 8 --winds 9", "--winds"),
    ("--angles 181", "whole degrees"),
    ("--angles 52.5", "whole degrees"),
    ("--max-heel 0", "between 0 and 90"),
    ("--max-heel 41", "righting_moment must run"),
    ("--changes 20-10", "--changes"),
    ("--changes 4-101", "--changes"),
    ("--changes 4", "--changes"),
    ("--changes 4-", "--changes"),
    ("--changes -4-40", "--changes"),
    ("--changes 0--0", "--changes"),
    ("--changes 4-5-6", "--changes"),
    ("--changes 4.5-40", "--changes"),
    ("--changes 4-99999999999999999999", "--changes"),
    ("--changes 4-5 --changes 4-5", "--changes"),
    ("--changes 4-5 --slack 20.01", "--slack"),
    ("--changes 4-5 --slack -1", "--slack"),
    ("--changes 4-5 --slack nan", "--slack"),
    ("--changes 4-5 --slack 2%", "--slack"),
    ("--changes 4-5 --slack 1 --slack 1", "--slack"),
    ("--slack 2", "--slack"),
    ("--slack 1", "--slack"),
    ("--polar --winds 10 --details", "--polar"),
    ("--polar --winds 10 --changes 8-10", "--polar"),
    ("--details --slack 2 --polar", "--polar"),
    ("--polar --slack 2", "--slack"),
    ("--without sail", `there's no sail "sail" to do without`),
  )
  expect_refused(run(fleet.plain(), arguments), complaint)
}

test "a sail's name after --without has to match in case" with scenarios {
  expect_refused(run(fleet.petrel_under(["A2"]), "--winds 10 --without runner"), "runner")
}

test "--max-heel may reach the heel where her stability vanishes, and no further" with scenarios {
  var boat = fleet.petrel_under(["J3"])
  boat.hull.righting_moment = [
    (0.0, 13000.0),
    (10.0, 60000.0),
    (40.0, 40000.0),
    (60.0, 0.0),
    (70.0, -20000.0),
  ]
  boat.hull.heel_drag.push((90.0, 3.0))
  printed = output(boat, "--winds 10 --angles 50,90,150 --max-heel 60")
  expect rows_of(printed, "BOAT SPEED") == ["50° 7.71", "90° 8.14", "150° 5.76"]
  expect rows_of(printed, "BEST ANGLES UPWIND") == ["10 kn 39° 5.47 7.04 5.7° 3.8° 100% J3"]

  result = run(boat, "--winds 10 --max-heel 61")
  expect_refused(result, "hull.righting_moment can't be negative")
}

test "negative drag, or an invisible character in a name, prints no tables" with scenarios {
  (before, after, complaint) =
    each(("[180,0.6]", "[180,-0.1]", "drag"), ("J3", `J3\u200b`, "invisible"))
  source = fleet.edited(json.encode(fleet.petrel_under(["J3"])), before, after)
  expect_refused(run_with_file(source, "boat.json --winds 10"), complaint)
}
