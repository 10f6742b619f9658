// Whole pages, as the command prints them.
import server/scenarios
import ./boat { Combination, SailSize }
import ./command { output }
import ./fleet { sail_named }

test "where two sails can be reefed, the chart gives the reef in each" with scenarios {
  var boat = fleet.with_only(fleet.petrel(), ["J3"])
  sail_named(edit boat, "Main").reefs.truncate(1)
  sail_named(edit boat, "Heavy jib").reefs = [SailSize { area: 22.0, center: 5.2, head: 13.0 }]
  expect output(boat, "--winds 20 --angles 40,60,80,120") == """
    Petrel (an invented 12 m racer)
    Heel limit 25°. Winds are true, and speeds are in knots.

    BOAT SPEED
    Angle  20 kn
      40°   8.07
      60°   9.16
      80°  10.45
     120°   9.72

    BEST ANGLES UPWIND
     Wind  Angle   VMG  Speed   Heel  Leeway  Power  Sails
    20 kn    35°  6.27   7.65  20.0°    5.5°    82%  J3 r1/1

    BEST ANGLES DOWNWIND
     Wind  Angle   VMG  Speed  Heel  Leeway  Power  Sails
    20 kn   180°  8.30   8.30  0.0°    0.0°   100%  J3

    SAIL CHART
    Angle  20 kn
      40°  J3 r1/1
      60°  J3 r1/1
      80°  J3 r0/1
     120°  J3

    KEY
    J3          Main + Heavy jib
    r1, r2      first reef, second reef; r1/0 has one for each sail that can be reefed
    unsailable  no sails on board drive her within the limits
    unsolved    no answer was found, and none has been guessed

    """
}

test "a sail is used right at its wind limit, and one that's ashore isn't used at all"
    with scenarios {
  var boat = fleet.petrel_under(["J3", "A2", "A5"])
  sail_named(edit boat, "Heavy kite").on_board = false
  expect output(boat, "--winds 22.5,22 --angles 160,70,160") == """
    Petrel (an invented 12 m racer)
    Heel limit 25°. Winds are true, and speeds are in knots.

    BOAT SPEED
    Angle  22.5 kn  22 kn
     160°     8.96  10.14
      70°     9.61   9.60
     160°     8.96  10.14

    BEST ANGLES UPWIND
       Wind  Angle   VMG  Speed   Heel  Leeway  Power  Sails
    22.5 kn    35°  6.20   7.56  22.7°    5.6°    50%  J3
      22 kn    35°  6.20   7.57  22.2°    5.5°    51%  J3

    BEST ANGLES DOWNWIND
       Wind  Angle    VMG  Speed  Heel  Leeway  Power  Sails
    22.5 kn   180°   8.81   8.81  0.0°    0.0°   100%  J3
      22 kn   142°  10.39  13.19  6.5°    0.7°   100%  A2

    SAIL CHART
    Angle  22.5 kn  22 kn
     160°  J3       A2
      70°  J3       J3
     160°  J3       A2

    KEY
    J3          Main + Heavy jib
    A2          Main + Runner
    A5          Main + Heavy kite (not on board)
    r1, r2      first reef, second reef; r1/0 has one for each sail that can be reefed
    unsailable  no sails on board drive her within the limits
    unsolved    no answer was found, and none has been guessed

    """
}

test "a heel that's right on its limit isn't rounded past it on the page" with scenarios {
  boat = fleet.petrel_under(["J3"])
  expect output(boat, "--winds 14 --angles 50,60,100 --max-heel 12.26 --details") == """
    Petrel (an invented 12 m racer)
    Heel limit 12.26°. Winds are true, and speeds are in knots.

    BOAT SPEED
    Angle  14 kn
      50°   8.01
      60°   8.37
     100°   8.91

    BEST ANGLES UPWIND
     Wind  Angle   VMG  Speed   Heel  Leeway  Power  Sails
    14 kn    35°  5.82   7.10  12.2°    4.0°    68%  J3

    BEST ANGLES DOWNWIND
     Wind  Angle   VMG  Speed  Heel  Leeway  Power  Sails
    14 kn   179°  6.76   6.76  0.0°    0.0°   100%  J3

    SAIL CHART
    Angle  14 kn
      50°  J3
      60°  J3
     100°  J3

    KEY
    J3          Main + Heavy jib
    r1, r2      first reef, second reef; r1/0 has one for each sail that can be reefed
    unsailable  no sails on board drive her within the limits
    unsolved    no answer was found, and none has been guessed

    IN 14 KNOTS
    Angle   AWS    AWA  Speed   Heel  Leeway  Power  Sails
      50°  20.1  32.2°   8.01  12.2°    3.2°    69%  J3
      60°  19.6  38.3°   8.37  12.2°    2.9°    76%  J3
     100°  15.2  64.8°   8.91   4.7°    1.5°   100%  J3

    """
}

test "of two combinations with the same sails, the page names the first" with scenarios {
  var boat = fleet.petrel_under(["A5"])
  boat.combinations.insert(0, Combination { name: "Z", sails: ["Heavy kite", "Main"] })
  boat.hull.righting_moment = [(0.0, 0.0)] + boat.hull.righting_moment[1..]
  expect output(boat, "--winds 19 --angles 120,165,170 --details") == """
    Petrel (an invented 12 m racer)
    Heel limit 25°. Winds are true, and speeds are in knots.

    BOAT SPEED
    Angle  19 kn
     120°  12.21
     165°   8.62
     170°   8.47

    BEST ANGLES UPWIND
     Wind  Angle   VMG  Speed   Heel  Leeway  Power  Sails
    19 kn    86°  0.66   9.50  25.0°    3.5°    65%  Z

    BEST ANGLES DOWNWIND
     Wind  Angle   VMG  Speed  Heel  Leeway  Power  Sails
    19 kn   170°  8.35   8.47  0.2°    0.1°   100%  Z

    SAIL CHART
    Angle  19 kn
     120°  Z
     165°  Z
     170°  Z

    KEY
    Z           Main + Heavy kite
    A5          Main + Heavy kite
    r1, r2      first reef, second reef; r1/0 has one for each sail that can be reefed
    unsailable  no sails on board drive her within the limits
    unsolved    no answer was found, and none has been guessed

    IN 19 KNOTS
    Angle   AWS     AWA  Speed   Heel  Leeway  Power  Sails
     120°  16.7   80.7°  12.21  14.7°    1.4°   100%  Z
     165°  10.9  153.2°   8.62   0.5°    0.1°   100%  Z
     170°  10.8  162.1°   8.47   0.2°    0.1°   100%  Z

    """
}
