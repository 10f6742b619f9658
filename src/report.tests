import ./fleet { rig_named, sail_named }
import ./made_up

// Her heel and leeway both need rounding, and the leeway would round to -0.
fn heeled(speed: F64, rig: Rig) -> Cell {
  :sailing(made_up.choice(speed, rig, power: 0.8, heel: 21.04, leeway: -0.01))
}

// Every kind of cell, for the example.
fn made_up_polars() -> List<Polar> {
  boat = fleet.petrel()
  light: List<(Int, Cell)> = [
    (60, heeled(6.0, rig_named(boat, "J1"))),
    (120, heeled(7.0, rig_named(boat, "A2"))),
  ]
  var heavy: List<(Int, Cell)> = [
    (60, heeled(8.0, rig_named(boat, "J3", [("Main", 2)]))),
    (61, :unsolved(:no_convergence)),
  ]
  for angle in 120..=180 { heavy.push((angle, :unsolved(:beyond_table))) }
  [made_up.polar(7.5, light), made_up.polar(25.0, heavy)]
}

test "each cell is printed under its own wind and angle" {
  var boat = fleet.petrel()
  sail_named(edit boat, "Code zero").on_board = false
  expect page(boat, made_up_polars(), [10, 60, 120]) == """
    Petrel (an invented 12 m racer)
    Heel limit 25°. Winds are true, and speeds are in knots.

    BOAT SPEED
    Angle      7.5 kn       25 kn
      10°  unsailable  unsailable
      60°        6.00        8.00
     120°        7.00    unsolved

    BEST ANGLES UPWIND
      Wind  Angle   VMG  Speed   Heel  Leeway  Power  Sails
    7.5 kn    60°  3.00   6.00  21.0°    0.0°    80%  J1
     25 kn    60°  4.00   8.00  21.0°    0.0°    80%  J3 r2  (uncertain: 1 angle unsolved)

    BEST ANGLES DOWNWIND
      Wind  Angle   VMG  Speed   Heel  Leeway  Power  Sails
    7.5 kn   120°  3.50   7.00  21.0°    0.0°    80%  A2
     25 kn      -     -      -      -       -      -  unsolved

    SAIL CHART
    Angle  7.5 kn      25 kn
      10°  unsailable  unsailable
      60°  J1          J3 r2
     120°  A2          unsolved

    KEY
    J1          Main + Light jib
    J3          Main + Heavy jib
    C0          Main + Code zero (not on board)
    A2          Main + Runner
    A5          Main + Heavy kite
    SJ          Main + Storm jib
    Storm       Trysail + Storm jib
    r1, r2      first reef, second reef; r1/0 has one for each sail that can be reefed
    unsailable  no sails on board drive her within the limits
    unsolved    no answer was found, and none has been guessed

    UNSOLVED
    25 kn           61°  the forces didn't converge
    25 kn  120° to 180°  she would outrun the resistance table

    """
}

test "with two sails that reef, the label says which is reefed" {
  var boat = fleet.petrel()
  sail_named(edit boat, "Heavy jib").reefs = [sail_named(boat, "Storm jib").size]
  reefed = rig_named(boat, "J3", [("Heavy jib", 1)])
  expect chart_label(boat, heeled(8.0, reefed)) == "J3 r0/1"
  expect chart_label(boat, heeled(8.0, rig_named(boat, "J3"))) == "J3"
}

test "the details give the apparent wind, or the reason that there's no answer" {
  expect details(fleet.petrel(), made_up_polars()[1], [10, 60, 61]) == """
    IN 25 KNOTS
    Angle   AWS    AWA  Speed   Heel  Leeway  Power  Sails
      10°     -      -      -      -       -      -  unsailable: no trim drives her within the limits
      60°  29.8  46.6°   8.00  21.0°    0.0°    80%  J3 r2
      61°     -      -      -      -       -      -  unsolved: the forces didn't converge

    """
}

test "a figure that's on its limit is never rounded past it" {
  var boat = fleet.plain()
  boat.crew.max_heel = 12.26
  boat.keel.stall_leeway = 4.07
  boat.sails[0].min_power = 0.404
  boat.sails[0].max_apparent_wind = 17.96

  (side, sign): (F64, Str) = each((1.0, ""), (-1.0, "-"))
  rig = rig_named(boat, "Only")
  choice = made_up.choice(6.0, rig, power: 0.404, heel: side * 12.26, leeway: side * 4.07)
  row = details(boat, made_up.polar(23.96, [(180, :sailing(choice))]), [180]).lines()[2]
  expect row.words().list().join(" ") == "180° 17.9 180.0° 6.00 {sign}12.2° {sign}4.0° 41% Only"
}
