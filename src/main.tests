// These tests run the real main on a simulated machine.
import json
import random
import server/scenarios { CommandResult }
import ./boatyard
import ./changes
import ./command { output, run, run_with_file }
import ./curve
import ./fleet { sail_named }
import ./page { Request, rows_of }

test "a boat that can't be read prints no tables" with scenarios {
  expect run_with_file(fleet.plain_json, "x")
    == CommandResult { exit_code: 2, stderr: "sailspeed: \"x\": no such file or folder\n" }
  bad = run_with_file("[", "boat.json")
  expect bad.exit_code == 2 and bad.stdout == "" and bad.stderr.starts_with("sailspeed: boat.json")
  expect run_with_file(fleet.plain_json, "").exit_code == 2
  expect run_with_file(fleet.plain_json, "--help").stdout.contains("usage")
}

// The speeds are the roots of the quadratic in solver/speed_search.tests.
test "the winds and angles are the ones asked for, in that order" with scenarios {
  printed = output(fleet.plain(), "--winds 30,10,30.5,0 --angles 180,0")
  expect rows_of(printed, "BOAT SPEED")[0] == "180° 11.32 2.05 unsailable unsailable"
}

test "sails that are left out aren't in the chart" with scenarios {
  (ashore, row): (Str, Text) = each(
    ("--without Runner", "150° A5"),
    ("--without Main --without 'Storm jib'", "150° unsailable"),
  )
  expect rows_of(output(fleet.petrel(), "--winds 20 --angles 150 {ashore}"), "SAIL CHART") == [row]
}

test "a lower heel limit is kept at the best angle" with scenarios {
  printed = output(fleet.plain(), "--winds 20 --max-heel 4")
  expect page.section(printed, "BEST ANGLES UPWIND")[1][4] == "4.0°"
}

test "an option that can't be honored is refused" with scenarios {
  (arguments, complaint) = each(
    ("--winds 8,,9", "--winds"),
    ("--winds=-1", "--winds"),
    ("--winds nan", "--winds"),
    ("--winds 1e999", "--winds"),
    ("--winds 8 --winds 9", "--winds"),
    ("--angles 181", "whole degrees"),
    ("--angles 52.5", "whole degrees"),
    ("--max-heel 0", "between 0 and 90"),
    ("--max-heel 41", "righting_moment must run"),
    ("--changes 20-10", "--changes"),
    ("--changes 4-101", "--changes"),
    ("--changes 4", "--changes"),
    ("--changes 4-", "--changes"),
    ("--changes -4-40", "--changes"),
    ("--changes 0--0", "--changes"),
    ("--changes 4-5-6", "--changes"),
    ("--changes 4.5-40", "--changes"),
    ("--changes 4-99999999999999999999", "--changes"),
    ("--changes 4-5 --changes 4-5", "--changes"),
    ("--changes 4-5 --slack 20.01", "--slack"),
    ("--changes 4-5 --slack -1", "--slack"),
    ("--changes 4-5 --slack nan", "--slack"),
    ("--changes 4-5 --slack 2%", "--slack"),
    ("--changes 4-5 --slack 1 --slack 1", "--slack"),
    ("--slack 2", "--slack"),
    ("--slack 1", "--slack"),
    ("--polar --winds 10 --details", "--polar"),
    ("--polar --winds 10 --changes 8-10", "--polar"),
    ("--details --slack 2 --polar", "--polar"),
    ("--polar --slack 2", "--slack"),
    ("--without sail", `there's no sail "sail" to do without`),
  )
  result = run(fleet.plain(), arguments)
  expect result.exit_code == 2 and result.stdout == "" and result.stderr.contains(complaint)
}

test "the details are added on request" with scenarios {
  printed = output(fleet.plain(), "--winds 10 --angles 180 --details")
  expect rows_of(printed, "IN 10 KNOTS") == ["180° 8.0 180.0° 2.05 0.0° 0.0° 100% Only"]
  expect not output(fleet.plain(), "--winds 10").contains("IN 10 KNOTS")
}

test "lift that goes below zero on a run is taken as it's published" with scenarios {
  var boat = fleet.petrel_under(["J3"])
  for (name, on_a_run) in [("Main", -0.11), ("Heavy jib", -0.1)] {
    edit sail = sail_named(edit boat, name)
    sail.lift = sail.lift.filter(row => row.0 < 180.0) + [(180.0, on_a_run)]
  }

  printed = output(boat, "--winds 10 --angles 150,170,175,178,180 --details")
  expect rows_of(printed, "BEST ANGLES DOWNWIND") == ["10 kn 180° 5.11 5.11 0.0° 0.1° 100% J3"]
  expect rows_of(printed, "IN 10 KNOTS") == [
    "150° 5.8 120.1° 5.76 0.0° 0.3° 100% J3",
    "170° 5.0 159.7° 5.16 0.0° 0.1° 100% J3",
    "175° 4.9 169.8° 5.11 0.0° 0.1° 100% J3",
    "178° 4.9 175.9° 5.10 0.0° 0.1° 100% J3",
    "180° 4.9 180.0° 5.11 0.0° 0.1° 100% J3",
  ]
}

test "a whole stability curve prints the same page as one that's cut short" with scenarios {
  short = fleet.petrel_under(["J3"])
  var whole = copy short
  whole.hull.righting_moment += [
    (60.0, 88000.0),
    (90.0, 50000.0),
    (120.0, 0.0),
    (150.0, -30000.0),
    (180.0, 0.0),
  ]
  options = "--winds 10 --angles 45,90,150"
  printed = output(whole, options)
  expect rows_of(printed, "BOAT SPEED") == ["45° 7.42", "90° 8.14", "150° 5.76"]
  expect printed == output(short, options)
}

test "--max-heel may reach the heel where her stability vanishes, and no further" with scenarios {
  var boat = fleet.petrel_under(["J3"])
  boat.hull.righting_moment = [
    (0.0, 13000.0),
    (10.0, 60000.0),
    (40.0, 40000.0),
    (60.0, 0.0),
    (70.0, -20000.0),
  ]
  boat.hull.heel_drag.push((90.0, 3.0))
  printed = output(boat, "--winds 10 --angles 50,90,150 --max-heel 60")
  expect rows_of(printed, "BOAT SPEED") == ["50° 7.71", "90° 8.14", "150° 5.76"]
  expect rows_of(printed, "BEST ANGLES UPWIND") == ["10 kn 39° 5.47 7.04 5.7° 3.8° 100% J3"]

  result = run(boat, "--winds 10 --max-heel 61")
  expect result.exit_code == 2 and result.stdout == ""
  expect result.stderr.contains("hull.righting_moment can't be negative")
}

test "negative drag, or an invisible character in a name, prints no tables" with scenarios {
  (before, after, complaint) =
    each(("[180,0.6]", "[180,-0.1]", "drag"), ("J3", `J3\u200b`, "invisible"))
  source = fleet.edited(json.encode(fleet.petrel_under(["J3"])), before, after)
  result = run_with_file(source, "boat.json --winds 10")
  expect result.exit_code == 2 and result.stdout == "" and result.stderr.contains(complaint)
}

test "a cell where she tips says so, in the list and in the details" with scenarios {
  var boat = fleet.petrel_under(["J3", "C0"])
  boat.hull.righting_moment = [
    (0.0, 13000.0),
    (10.0, 38000.0),
    (12.0, 37500.0),
    (20.0, 59000.0),
    (30.0, 75000.0),
  ]
  printed = output(boat, "--winds 10 --angles 68,69,70 --details")
  reason = "she would tip past a peak in her stability"
  expect page.section(printed, "UNSOLVED") == [["10 kn", "69°", reason]]
  expect rows_of(printed, "IN 10 KNOTS") == [
    "68° 15.2 37.7° 8.24 18.5° 3.8° 100% C0",
    "69° - - - - - - unsolved: {reason}",
    "70° 15.0 38.7° 8.30 18.2° 3.6° 100% C0",
  ]
}

// Returns the table that `planning` adds between the chart and the key. The rest of the page has to
// be just as it is without it.
fn added_plan(boat: Boat, options: Str, planning: Str) -> Text {
  (above, some(below)) =
    output(boat, options).cut_text("\n\nKEY\n") else panic("the key is missing")
  printed = output(boat, "{options} {planning}")
  rest = printed.strip_prefix("{above}\n\n") else panic("the page's top has changed")
  rest.strip_suffix("\n\nKEY\n{below}") else panic("the page's end has changed")
}

test "each angle has its own plan of sail changes" with scenarios {
  set_time_limit(120s)
  printed = added_plan(fleet.petrel(), "--winds 12 --angles 60,110", "--changes 4-40")
  expect printed == """
    SAIL CHANGES WITHIN 1%
    Angle  From  To  Hold  Loss  Sails
      60°     4  13    15  0.00  J1
      60°    14  17    29  0.03  J3
      60°    18  25    30  0.04  J3 r2
      60°    26  38    38  0.00  SJ r2
      60°    39  40    40  0.00  Storm
     110°     4   8    18  0.00  C0
     110°     9  15    19  0.00  A2
     110°    16  20    25  0.06  A5
     110°    21  24    28  0.00  A5 r2
     110°    25  30    30  0.00  J3
     110°    31  38    38  0.00  SJ
     110°    39  40    40  0.00  Storm
    """
}

test "with no slack, the plan follows the fastest sails" with scenarios {
  printed = added_plan(fleet.petrel(), "--winds 18 --angles 110", "--changes 14-22 --slack 0")
  expect printed == """
    SAIL CHANGES WITHIN 0%
    Angle  From  To  Hold  Loss  Sails
     110°    14  15    19  0.00  A2
     110°    16  17    22  0.00  A5
     110°    18  18    18  0.00  C0
     110°    19  20    22  0.00  A5
     110°    21  22    22  0.00  A5 r2
    """
}

test "with more slack, the plan skips a jib" with scenarios {
  set_time_limit(120s)
  printed = added_plan(fleet.petrel(), "--winds 12 --angles 40", "--changes 4-33 --slack 2")
  expect printed == """
    SAIL CHANGES WITHIN 2%
    Angle  From  To  Hold  Loss  Sails
      40°     4  14    15  0.07  J1
      40°    15  18    32  0.12  SJ
      40°    19  23    33  0.09  SJ r1
      40°    24  33    33  0.06  SJ r2
    """
}

test "the plan does without the sails that are ashore, and keeps a lower heel limit"
    with scenarios {
  printed = added_plan(
    fleet.petrel(),
    "--winds 20 --angles 120,90 --without 'Heavy kite' --max-heel 15",
    "--changes 14-34 --slack 2.5",
  )
  expect printed == """
    SAIL CHANGES WITHIN 2.5%
    Angle  From  To  Hold  Loss  Sails
     120°    14  16    17  0.05  A2
     120°    17  19    19  0.00  A2 r2
     120°    20  30    30  0.00  J3
     120°    31  34    34  0.00  SJ
      90°    14  15    15  0.00  C0 r2
      90°    16  20    28  0.00  J3
      90°    21  24    33  0.12  SJ
      90°    25  30    34  0.06  SJ r1
      90°    31  34    34  0.00  SJ r2
    """
}

test "the plan has no choice where a cell is unsolved, and holds none there" with scenarios {
  var boat = fleet.with_table_up_to(fleet.with_only(fleet.petrel(), ["J3", "A2", "SJ"]), 12.0)
  printed = added_plan(boat, "--winds 22 --angles 140 --details", "--changes 16-32")
  expect printed == """
    SAIL CHANGES WITHIN 1%
    Angle  From  To  Hold  Loss  Sails
     140°    16  19    19  0.00  A2
     140°    20  22     -     -  unsolved: she would outrun the resistance table
     140°    23  28    28  0.00  J3
     140°    29  32     -     -  unsolved: she would outrun the resistance table
    """
}

test "the plan says why she can't sail" with scenarios {
  printed = added_plan(fleet.petrel(), "--winds 55 --angles 10,150", "--changes 54-57")
  expect printed == """
    SAIL CHANGES WITHIN 1%
    Angle  From  To  Hold  Loss  Sails
      10°    54  55     -     -  unsailable: no trim drives her within the limits
      10°    56  57     -     -  unsailable: no combination on board may be set in this wind
     150°    54  55    55  0.00  Storm
     150°    56  57     -     -  unsailable: no combination on board may be set in this wind
    """
}

test "the ends of the ranges of --changes and --slack are accepted" with scenarios {
  (planning, title, rows): (Str, Str, List<Text>) = each(
    ("--changes 0-0 --slack -0", "SAIL CHANGES WITHIN 0%", ["0 0"]),
    ("--changes 100-100 --slack 20.0", "SAIL CHANGES WITHIN 20%", ["100 100"]),
    ("--changes 0-100 --slack 0.25", "SAIL CHANGES WITHIN 0.25%", ["0 0", "1 30", "31 100"]),
  )
  lines = added_plan(fleet.plain(), "--winds 0 --angles 180", planning).lines()
  expect lines[0] == title
  expect lines[2..].map(line => line.words().list()[1..3].join(" ")) == rows
}

// Changes her heel limit and leaves sails ashore, and returns the options that ask for the same.
fn draw_restrictions(edit rng: random.Rng, edit boat: Boat) -> Text {
  var arguments = ""
  if rng.chance(0.7) {
    boat.crew.max_heel = boatyard.draw_heel_limit(edit rng)
    arguments += " --max-heel {boat.crew.max_heel}"
  }

  for edit sail in boat.sails {
    if rng.chance(0.2) {
      sail.on_board = false
      arguments += " --without '{sail.name}'"
    }
  }

  arguments
}

test "a drawn boat's page keeps the rules, whatever the options" (seed: u64) with scenarios {
  set_time_limit(240s)
  var rng = random.new(seed)
  written = boatyard.draw_boat(edit rng)
  var boat = copy written
  var arguments = "--details" + draw_restrictions(edit rng, edit boat)

  winds: List<F64> = [boatyard.draw_wind(edit rng, boat), boatyard.draw_wind(edit rng, boat)]
  var angles = List.filled_by(181, angle => Int(angle))
  rng.shuffle(edit angles)
  arguments += " --winds {winds.map(wind => "{wind}").join(",")}"
  arguments += " --angles {angles.map(angle => "{angle}").join(",")}"

  printed = output(written, arguments)
  page.expect_rules_kept(printed, Request { boat, winds, angles })
}

// The example has more combinations than a drawn boat, and so more changes to save.
test "a drawn boat's plan keeps the rules, whatever the options" (seed: u64) with scenarios {
  set_time_limit(240s)
  var rng = random.new(seed)
  written = if rng.chance(0.3) { fleet.petrel() } else { boatyard.draw_boat(edit rng) }
  var boat = copy written
  var arguments = "--winds 100" + draw_restrictions(edit rng, edit boat)

  (first, last) = (rng.between(0, 15), rng.between(15, 45))
  angles = [rng.between(20, 90), rng.between(91, 180)]
  slack = if rng.chance(0.2) { 0.0 } else { boatyard.number(edit rng, 0.0, 4.4).powi(2) }
  arguments += " --angles {angles[0]},{angles[1]} --changes {first}-{last} --slack {slack}"

  printed = output(written, arguments)
  for angle in angles {
    changes.expect_rules_kept(printed, changes.Request { boat, angle, first, last, slack })
  }
}

test "the best angles and the unsolved ones don't depend on which angles are printed"
    with scenarios {
  var boat = fleet.plain_up_to(4.0)
  one = output(boat, "--winds 12 --angles 0")
  usual = output(boat, "--winds 12")
  for heading in ["BEST ANGLES UPWIND", "BEST ANGLES DOWNWIND", "UNSOLVED"] {
    expect page.section(one, heading) == page.section(usual, heading)
    expect not page.section(one, heading).is_empty()
  }
}

test "--polar prints the router's file, and nothing else" with scenarios {
  set_time_limit(120s)
  (options, stdout): (Str, Text) = each(
    (
      "--polar --winds 8,16 --angles 20,45,90",
      "TWA\\TWS\t8\t16\n20\t0.00\t0.00\n45\t6.82\t8.13\n90\t8.11\t9.71\n",
    ),
    (
      "--winds 12.5,8,60,8.0 --angles 150,52,100,52 --polar",
      "TWA\\TWS\t8\t12.5\t60\n52\t7.26\t8.17\t0.00\n100\t8.05\t9.46\t0.00\n150\t6.21\t8.04\t0.00\n",
    ),
    (
      "--polar --winds 18 --angles 45,110,140 --without Runner --max-heel 15",
      "TWA\\TWS\t18\n45\t8.19\n110\t11.30\n140\t9.82\n",
    ),
    (
      "--polar --winds 10",
      "TWA\\TWS\t10\n35\t6.52\n40\t7.07\n45\t7.47\n52\t7.80\n60\t8.05\n70\t8.31\n80\t8.58\n"
        + "90\t8.70\n100\t8.65\n110\t8.57\n120\t8.49\n130\t8.18\n140\t7.75\n150\t7.19\n"
        + "160\t6.42\n170\t5.75\n180\t5.48\n",
    ),
    ("--polar --winds 45,0 --angles 180,0", "TWA\\TWS\t0\t45\n0\t0.00\t0.00\n180\t0.00\t11.14\n"),
    ("--polar --winds=-0,0.0,0 --angles 90", "TWA\\TWS\t0\n90\t0.00\n"),
  )
  expect run_with_file(fleet.petrel_json, "boat.json {options}")
    == CommandResult { exit_code: 0, stdout }
}

test "an unsolved cell's 0.00 comes with a warning, which stays out of the file" with scenarios {
  var boat = fleet.plain_up_to(4.0)
  expect run(boat, "--polar --winds 12,10 --angles 180,110,0") == CommandResult {
    exit_code: 0,
    stdout: "TWA\\TWS\t10\t12\n0\t0.00\t0.00\n110\t2.78\t0.00\n180\t2.05\t2.76\n",
    stderr: """
      sailspeed: these cells are unsolved, but your router will read their 0.00 as unsailable:
        12 kn, 110°: she would outrun the resistance table

      """,
  }
}

// The file and the warning that go with a page, whose winds and angles rise with no repeats.
fn retyped(printed: Str, winds: [F64]) -> CommandResult {
  var stdout = ""
  for row in page.section(printed, "BOAT SPEED") {
    fields: List<Text> = row.map(field => match field[..] {
      "Angle" => "TWA\\TWS"
      "unsolved" | "unsailable" => "0.00"
      else => "{field.trim_suffix(" kn").trim_suffix("°")}"
    })

    stdout += fields.join("\t") + "\n"
  }

  var gaps = ""
  for wind in winds {
    for row in page.section(printed, "IN {wind} KNOTS") {
      reason = row[7].strip_prefix("unsolved: ") else continue
      gaps += "  {wind} kn, {row[0]}: {reason}\n"
    }
  }

  if gaps.is_empty() { return CommandResult { exit_code: 0, stdout } }
  heading = "these cells are unsolved, but your router will read their 0.00 as unsailable:"
  CommandResult { exit_code: 0, stdout, stderr: "sailspeed: {heading}\n{gaps}" }
}

// Lists the items in any order, with one of them twice.
fn jumbled<T: Shown + Copy>(edit rng: random.Rng, items: [T]) -> Text {
  var texts = items.map(item => "{item}")
  texts.push(texts[rng.below(texts.size)])
  rng.shuffle(edit texts)
  texts.join(",")
}

test "a drawn boat's polar file is her BOAT SPEED table, retyped" (seed: u64) with scenarios {
  set_time_limit(240s)
  var rng = random.new(seed)
  var written = boatyard.draw_boat(edit rng)

  // She outruns a short table, which leaves cells unsolved.
  if rng.chance(0.5) { written = fleet.with_table_up_to(written, 6.0) }

  var boat = copy written
  restrictions = draw_restrictions(edit rng, edit boat)
  var winds = List.filled_by(2, _ => boatyard.draw_wind(edit rng, boat)).sorted()
  winds.dedup()
  angles = rng.sample(List.filled_by(181, angle => Int(angle)), rng.between(1, 181)).sorted()

  in_order = "--winds {winds.map(wind => "{wind}").join(",")}"
    + " --angles {angles.map(angle => "{angle}").join(",")}"
  any_order = "--winds {jumbled(edit rng, winds)} --angles {jumbled(edit rng, angles)}"
  printed = output(written, "{restrictions} {in_order} --details")
  expect run(written, "{restrictions} {any_order} --polar") == retyped(printed, winds)
}

test "with a sail that stalls, a higher heel limit leaves her at the same heel" with scenarios {
  options = "--winds 24 --angles 55,60 --max-heel {each(30, 35, 40)}"
  expect run(fleet.staller(), "{options} --polar")
    == CommandResult { exit_code: 0, stdout: "TWA\\TWS\t24\n55\t8.85\n60\t9.20\n" }
  printed = output(fleet.staller(), "{options} --details")
  expect page.section(printed, "IN 24 KNOTS")[1][3..5] == ["8.85", "27.0°"]
}

test "a boat that's sailed flat gets the best of her upright trims" with scenarios {
  set_time_limit(120s)
  var boat = fleet.petrel()
  boat.hull.righting_moment = [(0.0, 50000.0), (30.0, 45000.0)]
  expect run(boat, "--polar --winds 28 --angles 105,115,134")
    == CommandResult { exit_code: 0, stdout: "TWA\\TWS\t28\n105\t14.30\n115\t14.74\n134\t16.97\n" }

  printed = output(boat, "--winds 25,28 --angles 70,105,109 --details")
  (light, strong) = (page.section(printed, "IN 25 KNOTS"), page.section(printed, "IN 28 KNOTS"))
  expect strong[2][3..5] == ["14.30", "0.0°"] and strong[2][7] == "SJ"
  expect light[3][3..5] == ["13.57", "0.0°"]
  expect light[1][7] == "unsolved: she would tip past a peak in her stability"
}

test "no reef is put in where the code zero's limit holds her to the same speed" with scenarios {
  set_time_limit(120s)
  options = "--winds 16 --angles 96,97,98 --details --changes 14-16 --slack 0"
  printed = output(fleet.petrel(), options)
  expect rows_of(printed, "SAIL CHART") == ["96° C0", "97° C0", "98° C0"]
  expect rows_of(printed, "SAIL CHANGES WITHIN 0%")
    == ["96° 14 16 16 0.00 C0", "97° 14 16 16 0.00 C0", "98° 14 16 16 0.00 C0"]
  expect rows_of(printed, "IN 16 KNOTS") == [
    "96° 18.0 62.1° 10.09 16.7° 2.4° 81% C0",
    "97° 18.0 61.9° 10.42 19.3° 2.5° 92% C0",
    "98° 17.9 62.2° 10.58 21.2° 2.6° 100% C0",
  ]
  expect rows_of(printed, "BEST ANGLES UPWIND") == ["16 kn 36° 6.10 7.54 20.0° 5.1° 77% J3"]
}

test "no sail is changed where the main's limit holds her to the same speed" with scenarios {
  set_time_limit(120s)
  var boat = fleet.petrel()
  sail_named(edit boat, "Main").max_apparent_wind = 30.0
  printed = output(boat, "--winds 25 --angles 64,65,66")
  expect rows_of(printed, "BOAT SPEED") == ["64° 8.92", "65° 9.10", "66° 9.28"]
  expect rows_of(printed, "SAIL CHART") == ["64° J3", "65° J3", "66° J3"]
  expect rows_of(printed, "BEST ANGLES UPWIND") == ["25 kn 39° 5.49 7.06 6.4° 4.0° 100% Storm"]
  expect rows_of(printed, "BEST ANGLES DOWNWIND") == ["25 kn 144° 10.87 13.43 3.6° 0.5° 100% A5"]
}

test "a measured resistance table is read as it stands" with scenarios {
  set_time_limit(120s)
  var boat = fleet.petrel()
  boat.hull.resistance = List.filled_by(241, at => {
    (speed, scatter) = (F64(at) / 10.0, if at % 2 == 0 { 1.01 } else { 0.99 })
    (speed, (scatter * curve.at(boat.hull.resistance, speed)).round())
  })

  stdout = "TWA\\TWS\t10\n45\t7.49\n90\t8.71\n120\t8.50\n150\t7.18\n"
  expect run(boat, "--polar --winds 10 --angles 45,90,120,150")
    == CommandResult { exit_code: 0, stdout }
}
