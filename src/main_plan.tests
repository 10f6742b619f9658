// The plan of sail changes that --changes adds to the page.
import random
import server/scenarios
import ./boat { Boat }
import ./boatyard
import ./changes
import ./command { output }
import ./fleet
import ./page { rows_of }

// Returns the table that `planning` adds between the chart and the key. The rest of the page has to
// be just as it is without it.
fn added_plan(boat: Boat, options: Str, planning: Str) -> Text {
  (above, some(below)) =
    output(boat, options).cut_text("\n\nKEY\n") else panic("the key is missing")
  printed = output(boat, "{options} {planning}")
  rest = printed.strip_prefix("{above}\n\n") else panic("the page's top has changed")
  rest.strip_suffix("\n\nKEY\n{below}") else panic("the page's end has changed")
}

test "each angle has its own plan of sail changes" with scenarios {
  set_time_limit(120s)
  printed = added_plan(fleet.petrel(), "--winds 12 --angles 60,110", "--changes 4-40")
  expect printed == """
    SAIL CHANGES WITHIN 1%
    Angle  From  To  Hold  Loss  Sails
      60°     4  13    15  0.00  J1
      60°    14  17    29  0.03  J3
      60°    18  25    30  0.04  J3 r2
      60°    26  38    38  0.00  SJ r2
      60°    39  40    40  0.00  Storm
     110°     4   8    18  0.00  C0
     110°     9  15    19  0.00  A2
     110°    16  20    25  0.06  A5
     110°    21  24    28  0.00  A5 r2
     110°    25  30    30  0.00  J3
     110°    31  38    38  0.00  SJ
     110°    39  40    40  0.00  Storm
    """
}

test "with no slack, the plan follows the fastest sails" with scenarios {
  printed = added_plan(fleet.petrel(), "--winds 18 --angles 110", "--changes 14-22 --slack 0")
  expect printed == """
    SAIL CHANGES WITHIN 0%
    Angle  From  To  Hold  Loss  Sails
     110°    14  15    19  0.00  A2
     110°    16  17    22  0.00  A5
     110°    18  18    18  0.00  C0
     110°    19  20    22  0.00  A5
     110°    21  22    22  0.00  A5 r2
    """
}

test "with more slack, the plan skips a jib" with scenarios {
  set_time_limit(120s)
  printed = added_plan(fleet.petrel(), "--winds 12 --angles 40", "--changes 4-33 --slack 2")
  expect printed == """
    SAIL CHANGES WITHIN 2%
    Angle  From  To  Hold  Loss  Sails
      40°     4  14    15  0.07  J1
      40°    15  18    32  0.12  SJ
      40°    19  23    33  0.09  SJ r1
      40°    24  33    33  0.06  SJ r2
    """
}

test "the plan does without the sails that are ashore, and keeps a lower heel limit"
    with scenarios {
  printed = added_plan(
    fleet.petrel(),
    "--winds 20 --angles 120,90 --without 'Heavy kite' --max-heel 15",
    "--changes 14-34 --slack 2.5",
  )
  expect printed == """
    SAIL CHANGES WITHIN 2.5%
    Angle  From  To  Hold  Loss  Sails
     120°    14  16    17  0.05  A2
     120°    17  19    19  0.00  A2 r2
     120°    20  30    30  0.00  J3
     120°    31  34    34  0.00  SJ
      90°    14  15    15  0.00  C0 r2
      90°    16  20    28  0.00  J3
      90°    21  24    33  0.12  SJ
      90°    25  30    34  0.06  SJ r1
      90°    31  34    34  0.00  SJ r2
    """
}

test "the plan has no choice where a cell is unsolved, and holds none there" with scenarios {
  boat = fleet.with_table_up_to(fleet.with_only(fleet.petrel(), ["J3", "A2", "SJ"]), 12.0)
  printed = added_plan(boat, "--winds 22 --angles 140 --details", "--changes 16-32")
  expect printed == """
    SAIL CHANGES WITHIN 1%
    Angle  From  To  Hold  Loss  Sails
     140°    16  19    19  0.00  A2
     140°    20  22     -     -  unsolved: she would outrun the resistance table
     140°    23  28    28  0.00  J3
     140°    29  32     -     -  unsolved: she would outrun the resistance table
    """
}

test "the plan says why she can't sail" with scenarios {
  printed = added_plan(fleet.petrel(), "--winds 55 --angles 10,150", "--changes 54-57")
  expect printed == """
    SAIL CHANGES WITHIN 1%
    Angle  From  To  Hold  Loss  Sails
      10°    54  55     -     -  unsailable: no trim drives her within the limits
      10°    56  57     -     -  unsailable: no combination on board may be set in this wind
     150°    54  55    55  0.00  Storm
     150°    56  57     -     -  unsailable: no combination on board may be set in this wind
    """
}

test "the ends of the ranges of --changes and --slack are accepted" with scenarios {
  (planning, title, rows): (Str, Str, List<Text>) = each(
    ("--changes 0-0 --slack -0", "SAIL CHANGES WITHIN 0%", ["0 0"]),
    ("--changes 100-100 --slack 20.0", "SAIL CHANGES WITHIN 20%", ["100 100"]),
    ("--changes 0-100 --slack 0.25", "SAIL CHANGES WITHIN 0.25%", ["0 0", "1 30", "31 100"]),
  )
  lines = added_plan(fleet.plain(), "--winds 0 --angles 180", planning).lines()
  expect lines[0] == title
  expect lines[2..].map(line => line.words().list()[1..3].join(" ")) == rows
}

test "the plan has no reef where the code zero's limit holds her to the same speed" with scenarios {
  set_time_limit(120s)
  printed = output(fleet.petrel(), "--winds 16 --angles 96,97,98 --changes 14-16 --slack 0")
  expect rows_of(printed, "SAIL CHANGES WITHIN 0%")
    == ["96° 14 16 16 0.00 C0", "97° 14 16 16 0.00 C0", "98° 14 16 16 0.00 C0"]
}

// The example has more combinations than a drawn boat, and so more changes to save.
test "a drawn boat's plan keeps the rules, whatever the options" (seed: u64) with scenarios {
  set_time_limit(240s)
  var rng = random.new(seed)
  written = if rng.chance(0.3) { fleet.petrel() } else { boatyard.draw_boat(edit rng) }
  var boat = copy written
  var arguments = "--winds 100" + command.draw_restrictions(edit rng, edit boat)

  (first, last) = (rng.between(0, 15), rng.between(15, 45))
  angles = [rng.between(20, 90), rng.between(91, 180)]
  slack = if rng.chance(0.2) { 0.0 } else { boatyard.number(edit rng, 0.0, 4.4).powi(2) }
  arguments += " --angles {angles[0]},{angles[1]} --changes {first}-{last} --slack {slack}"

  printed = output(written, arguments)
  for angle in angles {
    changes.expect_rules_kept(printed, changes.Request { boat, angle, first, last, slack })
  }
}
