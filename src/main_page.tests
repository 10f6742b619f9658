// The page that the command prints.
import random
import server/scenarios
import ./boatyard
import ./command { comma_list, output }
import ./fleet { sail_named }
import ./page { Request, rows_of }

// The speeds are the roots of the quadratic in solver/speed_search.tests.
test "the winds and angles are the ones asked for, in that order" with scenarios {
  printed = output(fleet.plain(), "--winds 30,10,30.5,0 --angles 180,0")
  expect rows_of(printed, "BOAT SPEED")[0] == "180° 11.32 2.05 unsailable unsailable"
}

test "the best angles and the unsolved ones don't depend on which angles are printed"
    with scenarios {
  boat = fleet.plain_up_to(4.0)
  one = output(boat, "--winds 12 --angles 0")
  usual = output(boat, "--winds 12")
  for heading in ["BEST ANGLES UPWIND", "BEST ANGLES DOWNWIND", "UNSOLVED"] {
    expect page.section(one, heading) == page.section(usual, heading)
    expect not page.section(one, heading).is_empty()
  }
}

test "the details are added on request" with scenarios {
  printed = output(fleet.plain(), "--winds 10 --angles 180 --details")
  expect rows_of(printed, "IN 10 KNOTS") == ["180° 8.0 180.0° 2.05 0.0° 0.0° 100% Only"]
  expect not output(fleet.plain(), "--winds 10").contains("IN 10 KNOTS")
}

test "sails that are left out aren't in the chart" with scenarios {
  (ashore, row): (Str, Text) = each(
    ("--without Runner", "150° A5"),
    ("--without Main --without 'Storm jib'", "150° unsailable"),
  )
  expect rows_of(output(fleet.petrel(), "--winds 20 --angles 150 {ashore}"), "SAIL CHART") == [row]
}

test "a lower heel limit is kept at the best angle" with scenarios {
  printed = output(fleet.plain(), "--winds 20 --max-heel 4")
  expect page.section(printed, "BEST ANGLES UPWIND")[1][4] == "4.0°"
}

test "lift that goes below zero on a run is taken as it's published" with scenarios {
  var boat = fleet.petrel_under(["J3"])
  for (name, on_a_run) in [("Main", -0.11), ("Heavy jib", -0.1)] {
    edit sail = sail_named(edit boat, name)
    sail.lift = sail.lift.filter(row => row.0 < 180.0) + [(180.0, on_a_run)]
  }

  printed = output(boat, "--winds 10 --angles 150,170,175,178,180 --details")
  expect rows_of(printed, "BEST ANGLES DOWNWIND") == ["10 kn 180° 5.11 5.11 0.0° 0.1° 100% J3"]
  expect rows_of(printed, "IN 10 KNOTS") == [
    "150° 5.8 120.1° 5.76 0.0° 0.3° 100% J3",
    "170° 5.0 159.7° 5.16 0.0° 0.1° 100% J3",
    "175° 4.9 169.8° 5.11 0.0° 0.1° 100% J3",
    "178° 4.9 175.9° 5.10 0.0° 0.1° 100% J3",
    "180° 4.9 180.0° 5.11 0.0° 0.1° 100% J3",
  ]
}

test "a whole stability curve prints the same page as one that's cut short" with scenarios {
  short = fleet.petrel_under(["J3"])
  var whole = copy short
  whole.hull.righting_moment += [
    (60.0, 88000.0),
    (90.0, 50000.0),
    (120.0, 0.0),
    (150.0, -30000.0),
    (180.0, 0.0),
  ]
  options = "--winds 10 --angles 45,90,150"
  printed = output(whole, options)
  expect rows_of(printed, "BOAT SPEED") == ["45° 7.42", "90° 8.14", "150° 5.76"]
  expect printed == output(short, options)
}

test "a cell where she tips says so, in the list and in the details" with scenarios {
  var boat = fleet.petrel_under(["J3", "C0"])
  boat.hull.righting_moment = [
    (0.0, 13000.0),
    (10.0, 38000.0),
    (12.0, 37500.0),
    (20.0, 59000.0),
    (30.0, 75000.0),
  ]
  printed = output(boat, "--winds 10 --angles 68,69,70 --details")
  reason = "she would tip past a peak in her stability"
  expect page.section(printed, "UNSOLVED") == [["10 kn", "69°", reason]]
  expect rows_of(printed, "IN 10 KNOTS") == [
    "68° 15.2 37.7° 8.24 18.5° 3.8° 100% C0",
    "69° - - - - - - unsolved: {reason}",
    "70° 15.0 38.7° 8.30 18.2° 3.6° 100% C0",
  ]
}

test "with a sail that stalls, a higher heel limit leaves her at the same heel" with scenarios {
  printed =
    output(fleet.staller(), "--winds 24 --angles 55,60 --max-heel {each(30, 35, 40)} --details")
  expect page.section(printed, "IN 24 KNOTS")[1][3..5] == ["8.85", "27.0°"]
}

test "a boat that's sailed flat gets the best of her upright trims" with scenarios {
  set_time_limit(120s)
  printed = output(fleet.flat(), "--winds 25,28 --angles 70,105,109 --details")
  (light, strong) = (page.section(printed, "IN 25 KNOTS"), page.section(printed, "IN 28 KNOTS"))
  expect strong[2][3..5] == ["14.30", "0.0°"] and strong[2][7] == "SJ"
  expect light[3][3..5] == ["13.57", "0.0°"]
  expect light[1][7] == "unsolved: she would tip past a peak in her stability"
}

test "no reef is put in where the code zero's limit holds her to the same speed" with scenarios {
  set_time_limit(120s)
  printed = output(fleet.petrel(), "--winds 16 --angles 96,97,98 --details")
  expect rows_of(printed, "SAIL CHART") == ["96° C0", "97° C0", "98° C0"]
  expect rows_of(printed, "IN 16 KNOTS") == [
    "96° 18.0 62.1° 10.09 16.7° 2.4° 81% C0",
    "97° 18.0 61.9° 10.42 19.3° 2.5° 92% C0",
    "98° 17.9 62.2° 10.58 21.2° 2.6° 100% C0",
  ]
  expect rows_of(printed, "BEST ANGLES UPWIND") == ["16 kn 36° 6.10 7.54 20.0° 5.1° 77% J3"]
}

test "no sail is changed where the main's limit holds her to the same speed" with scenarios {
  set_time_limit(120s)
  var boat = fleet.petrel()
  sail_named(edit boat, "Main").max_apparent_wind = 30.0
  printed = output(boat, "--winds 25 --angles 64,65,66")
  expect rows_of(printed, "BOAT SPEED") == ["64° 8.92", "65° 9.10", "66° 9.28"]
  expect rows_of(printed, "SAIL CHART") == ["64° J3", "65° J3", "66° J3"]
  expect rows_of(printed, "BEST ANGLES UPWIND") == ["25 kn 39° 5.49 7.06 6.4° 4.0° 100% Storm"]
  expect rows_of(printed, "BEST ANGLES DOWNWIND") == ["25 kn 144° 10.87 13.43 3.6° 0.5° 100% A5"]
}

test "a drawn boat's page keeps the rules, whatever the options" (seed: u64) with scenarios {
  set_time_limit(240s)
  var rng = random.new(seed)
  written = boatyard.draw_boat(edit rng)
  var boat = copy written
  var arguments = "--details" + command.draw_restrictions(edit rng, edit boat)

  winds: List<F64> = [boatyard.draw_wind(edit rng, boat), boatyard.draw_wind(edit rng, boat)]
  var angles = List.filled_by(181, angle => Int(angle))
  rng.shuffle(edit angles)
  arguments += " --winds {comma_list(winds)} --angles {comma_list(angles)}"

  printed = output(written, arguments)
  page.expect_rules_kept(printed, Request { boat, winds, angles })
}
