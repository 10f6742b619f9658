import random
import ./boat { Combination, Keel, Sail, SailSize, Windage }
import ./boatyard
import ./fleet { rig_named, sail_named }
import ./model { Model }

// Returns the combination's name, and the reef in its first sail.
fn chosen(boat: Boat, wind: F64, angle: F64) -> (Text, Int)? {
  :sailing(choice) = solve(boat, Course { wind, angle }) else return none
  (fleet.name_of(boat, choice.rig), choice.rig.sails[0].reef)
}

test "she picks the sails that a sailor would" {
  boat = fleet.petrel()
  expect chosen(boat, 8.0, 45.0) == ("J1", 0)
  expect chosen(boat, 8.0, 80.0) == ("C0", 0)
  expect chosen(boat, 12.0, 140.0) == ("A2", 0)
  expect chosen(boat, 45.0, 120.0) == ("Storm", 0)
}

test "she reefs where that's faster, though the full sail is within the limits" {
  expect chosen(fleet.petrel(), 20.0, 45.0) is some((_, reef)) and reef > 0
  expect chosen(fleet.petrel_under(["J3"]), 20.0, 45.0) == ("J3", 0)
}

test "the faster sail comes down just past its wind limit" {
  expect chosen(fleet.petrel(), 22.0, 160.0) == ("A2", 0)
  expect chosen(fleet.petrel(), 22.001, 160.0) == ("A5", 0)
}

test "a sail that's ashore isn't chosen" {
  var boat = fleet.petrel()
  sail_named(edit boat, "Runner").on_board = false
  expect chosen(boat, 12.0, 140.0) == ("A5", 0)
}

test "a tie goes to the combination that's listed first" {
  var boat = fleet.plain()
  boat.combinations.push(Combination { name: "Again", sails: ["Sail"] })
  expect chosen(boat, 10.0, 90.0) == ("Only", 0)
}

test "a tie between reefs goes to the shallower" {
  var boat = fleet.plain(), idle = copy boat.sails[0]
  idle.name = "Idle"
  idle.lift = [(0.0, 0.0), (180.0, 0.0)]
  idle.drag = [(0.0, 0.0), (180.0, 0.0)]
  idle.reefs = [SailSize { ..idle.size, area: 10.0 }]
  boat.sails.insert(0, idle)
  boat.combinations[0].sails.push("Idle")
  expect chosen(boat, 10.0, 90.0) == ("Only", 0)
}

// The light jib and the code zero can't take this wind, and the kites can't be set so close to it.
test "the menu has each choice that sails, by combination and then by reef" {
  boat = fleet.petrel()
  found = menu(boat, Course { wind: 20.0, angle: 45.0 })
  expect found.choices.map(
    choice => (fleet.name_of(boat, choice.rig), Int(choice.rig.sails[0].reef))
  ) == [("J3", 0), ("J3", 1), ("J3", 2), ("SJ", 0), ("SJ", 1), ("SJ", 2), ("Storm", 0)]
  expect found.cell is :sailing(best) and found.choices.has(best)
}

test "too much wind, no wind and head to wind are unsailable" {
  expect solve(fleet.petrel(), Course { wind: 55.1, angle: 120.0 }) == :unsailable(:no_sails)
  expect solve(fleet.petrel(), Course { wind: 0.0, angle: 120.0 }) == :unsailable(:no_trim)
  expect solve(fleet.petrel(), Course { wind: 12.0, angle: 5.0 }) == :unsailable(:no_trim)
}

test "a slower rig doesn't stand in for one that's unsolved" {
  boat = fleet.with_table_up_to(fleet.petrel(), 9.0)
  course = Course { wind: 20.0, angle: 150.0 }
  expect trim.fastest(boat, rig_named(boat, "J3"), course) is not none
  expect solve(boat, course) == :unsolved(:beyond_table)
  expect menu(boat, course).choices.is_empty()
}

// The spinnaker's tables start at 55°. Their first row, carried on to the 35° that she'd have
// here, would drive her past the end of the resistance table.
test "a sail that can't be set so close to the wind doesn't leave the cell unsolved" {
  var boat = fleet.with_only(fleet.petrel(), ["A2", "Storm"])
  course = Course { wind: 10.0, angle: 55.0 }
  with_whole_table = solve(boat, course)
  boat = fleet.with_table_up_to(boat, 6.0)
  expect with_whole_table is :sailing(whole)
    and solve(boat, course) is :sailing(short)
    and short.rig == whole.rig
    and short.motion.speed.is_near(whole.motion.speed, 1e-5)
}

table Extreme | value: F64 {
  least       | 5e-324
  tiny        | 1e-150
  small       | 1e-6
  ordinary    | 10.0
  large       | 1e6
  huge        | 1e150
  most        | 1.7e308
}

type Part = wind | sail | keel | stability | resistance | top_speed

test "absurd sizes end in a marked cell or a finite answer" (
  changes: List<(Part, Extreme)>,
  angle: u8,
) {
  var boat = fleet.plain(), wind: F64 = 10.0, top_speed: F64 = 20.0, resistance: F64 = 2000.0
  boat.sails[0].max_true_wind = F64.max_value()
  for (part, extreme) in changes {
    match part {
      :wind => wind = extreme.value
      :sail => boat.sails[0].size.area = extreme.value
      :keel => boat.keel.span = extreme.value
      :stability => boat.hull.righting_moment = [(0.0, 0.0), (40.0, extreme.value)]
      :resistance => resistance = extreme.value
      :top_speed => top_speed = extreme.value
    }
  }

  boat.hull.resistance = [(0.0, 0.0), (top_speed, resistance)]
  if solve(boat, Course { wind, angle: F64(180 - Int(angle) % 181) }) is :sailing(choice) {
    expect 0.0 <= choice.motion.speed <= top_speed
    expect choice.motion.heel.abs() <= 30.0 and choice.motion.leeway.abs() <= 10.0
  }
}

// Drive and drag are both zero at every speed. The shortest steps would take minutes to get
// through.
test "no drive at all isn't taken for being near a balance" {
  var boat = fleet.plain()
  boat.sails[0].lift = [(0.0, 0.0), (180.0, 0.0)]
  boat.sails[0].drag = [(0.0, 0.0), (180.0, 0.0)]
  boat.hull.resistance = [(0.0, 0.0), (1e150, 0.0)]
  expect solve(boat, Course { wind: 10.0, angle: 90.0 }) == :unsailable(:no_trim)
}

// Her sails can't be eased. She balances at 16.5 knots, and again past 18, where she heels too far.
// In between, the drag is never more than a little over the drive.
test "a balance is found on a long, level stretch of resistance" {
  var boat = fleet.with_only(fleet.flyer(2400.0, 2400.0, 2600.0, 3600.0), ["J1"])
  sail_named(edit boat, "Main").min_power = 1.0
  expect solve(boat, Course { wind: 12.0, angle: 93.0 }) is :sailing(choice)
    and choice.motion.speed.is_near(16.49, 0.01)
}

// At full power she'd either stay below the hump at 10.7 knots, or fly and heel too far. She flies
// within her heel limit only at about 78% of full power.
test "a narrow range of powers in which she flies is found" {
  var boat = fleet.with_only(fleet.flyer(2800.0, 2000.0, 2200.0, 2900.0), ["J1"])
  boat.crew.max_heel = 10.0
  expect solve(boat, Course { wind: 12.0, angle: 112.0 }) is :sailing(choice)
    and choice.motion.speed.is_near(17.21, 0.01)
}

// She has drive to spare only right at the dip after the hump, and only at about 85% of full power.
test "a narrow range in which she flies is found around her best power, with no limit near" {
  boat = fleet.with_only(fleet.flyer(1800.0, 1100.0, 1200.0, 1600.0), ["SJ"])
  expect solve(boat, Course { wind: 14.0, angle: 45.0 }) is :sailing(choice)
    and choice.motion.speed >= 14.0
}

// A catamaran is stiffest as her windward hull leaves the water, well short of the heel limit.
test "a boat whose stability peaks is eased to stay below the peak" {
  var boat = fleet.petrel()
  boat.hull.righting_moment = [(0.0, 13000.0), (10.0, 60000.0), (40.0, 40000.0)]
  course = Course { wind: each(12.0, 16.0, 25.0), angle: each(45.0, 60.0, 90.0) }
  expect solve(boat, course) is :sailing(choice) and choice.motion.heel <= 10.0
}

// At full power she's still gathering way when she tips over the peak, and then she slows.
test "if she can't be eased out of tipping, and might sail on at her new heel, that's unsolved" {
  var boat = fleet.petrel_under(["J3"])
  boat.hull.righting_moment = [(0.0, 13000.0), (10.0, 60000.0), (15.0, 55000.0), (40.0, 120000.0)]
  course = Course { wind: 14.0, angle: 58.0 }
  expect solve(boat, course) is :sailing(choice) and choice.motion.heel.is_near(10.0, 0.01)

  sail_named(edit boat, "Main").min_power = 1.0
  expect solve(boat, course) == :unsolved(:tips)
  boat.crew.max_heel = 12.0
  expect solve(boat, course) == :unsailable(:no_trim)
}

// Eased below the peak, she's too fast for the sail's apparent wind limit, so that's no way out.
test "tipping at a speed that no other trim matches leaves the cell unsolved" {
  var boat = fleet.petrel_under(["A2"])
  boat.hull.righting_moment = [(0.0, 0.0), (10.0, 80000.0), (15.0, 70000.0), (40.0, 80000.0)]
  boat.hull.resistance = boatyard.scaled(boat.hull.resistance, 0.5)
  sail_named(edit boat, "Main").max_apparent_wind = 18.0
  expect solve(boat, Course { wind: 16.0, angle: 107.0 }) == :unsolved(:tips)
}

// Her main loses most of its lift from 35° to 36°.
fn with_stepped_main() -> Boat {
  var boat = fleet.petrel_under(["J3"])
  sail_named(edit boat, "Main").lift = [
    (0.0, 0.0),
    (12.0, 1.35),
    (35.0, 1.35),
    (36.0, 0.5),
    (180.0, 0.0),
  ]
  boat
}

// Heeling draws the wind ahead, to where her main has far more lift, and that heels her further.
test "a jump in heel isn't blamed on a righting moment that has no peak there" {
  var boat = with_stepped_main()
  if each(false, true) { boat.hull.righting_moment.push((90.0, 0.0)) }

  // Here she's held short of the step, so there's no jump.
  expect solve(boat, Course { wind: 16.0, angle: 56.0 }) is :sailing(choice)
    and choice.motion.speed.is_near(8.295, 0.001)
    and choice.motion.heel.is_near(11.27, 0.01)

  sail_named(edit boat, "Main").min_power = 1.0
  boat.crew.max_heel = 40.0
  expect Model { ..model.trims(boat, 19.0, 53.0)[0], heel_step: 0.1 }.tipping_speed(8.0) is not none
  expect solve(boat, Course { wind: 19.0, angle: 53.0 }) == :unsolved(:no_convergence)
}

// With a little more power, her stalled main would fill and knock her down to 36°.
test "the best trim is found just short of where a stalling sail tips her" {
  var boat = fleet.petrel_under(["J1"])
  boat.hull.resistance = boatyard.scaled(boat.hull.resistance, 0.644)
  boat.hull.righting_moment = boatyard.scaled(boat.hull.righting_moment, 0.763)
  sail_named(edit boat, "Main").lift = [
    (0.0, 0.0),
    (28.0, 1.35),
    (45.04, 1.35),
    (47.3, 0.856),
    (180.0, 0.856),
  ]
  edit jib = sail_named(edit boat, "Light jib")
  (jib.max_true_wind, jib.max_apparent_wind) = (30.0, none)
  boat.crew.max_heel = each(31.0, 40.0)
  expect solve(boat, Course { wind: 26.4, angle: 66.0 }) is :sailing(choice)
    and choice.motion.speed.is_near(9.08, 0.01)
    and choice.motion.heel.is_near(30.0, 0.1)
}

// Her heel jumps past a balance at about 8.45 knots, as her main fills.
test "a jump in heel doesn't leave a cell unsolved if a steady trim is faster" {
  var boat = with_stepped_main()
  expect solve(boat, Course { wind: 20.0, angle: 51.0 }) is :sailing(choice)
    and choice.motion.speed.is_near(8.51, 0.01)
}

// The boats have one rig each, so that no other can make up for it.
test "raising the heel limit never makes a cell unsailable, or slower" (seed: u64) {
  set_time_limit(240s)
  var rng = random.new(seed)
  for _ in 0..12 {
    var boat = fleet.without_reefs(fleet.petrel())
    boat.combinations = [boat.combinations[rng.below(boat.combinations.size)]]
    for edit sail in boat.sails {
      sail = Sail { ..sail, max_true_wind: 60.0, max_apparent_wind: none }
    }

    boat.hull.resistance =
      boatyard.scaled(boat.hull.resistance, boatyard.number(edit rng, 0.4, 1.2))
    match rng.below(4) {
      0 | 1 => boat.hull.righting_moment = boatyard.draw_flat_righting_moment(edit rng)
      2 => boat.hull.righting_moment = boatyard.draw_peaked_righting_moment(edit rng)
      else => {}
    }

    if rng.chance(0.4) { boatyard.draw_stalls(edit rng, edit boat) }
    limits = [1.0] + List.filled_by(3, _ => boatyard.draw_heel_limit(edit rng)).sorted()
    for _ in 0..25 {
      course = Course {
        wind: boatyard.number(edit rng, 15.0, 35.0),
        angle: F64(rng.between(40, 140)),
      }

      expect_no_loss(boat, course, limits)
    }
  }
}

// The limits rise. An unsolved cell says nothing about her speed.
fn expect_no_loss(take boat: Boat, course: Course, limits: [F64]) {
  var best: F64? = none
  for limit in limits {
    boat.crew.max_heel = limit
    match solve(boat, course) {
      :sailing(choice) => {
        expect choice.motion.speed >= (best else 0.0) - 0.01
        best = max(best else 0.0, choice.motion.speed)
      }
      :unsailable(_) => expect best is none
      :unsolved(_) => {}
    }
  }
}

// At 60° of heel the wind would be so far ahead that her sails were aback, and pressed her the
// other way. She never gets there, so allowing it changes nothing.
test "sails that would be aback at the heel limit don't hide a lesser heel that holds her" {
  var boat = fleet.petrel_under(["J3"])
  boat.hull.righting_moment.push((60.0, 88000.0))
  boat.hull.heel_drag.push((60.0, 3.0))
  for edit sail in boat.sails {
    sail.lift = [(20.0, -1.3), (26.0, 1.3), (90.0, 1.2), (180.0, 0.0)]
  }

  course = Course { wind: 25.0, angle: 45.0 }
  :sailing(usual) = solve(boat, course) else panic("she should be sailing")
  boat.crew.max_heel = 60.0
  expect solve(boat, course) is :sailing(choice)
    and choice.motion.speed >= usual.motion.speed - 0.005
}

// On a broad reach lift presses her to windward and drag to leeward, and heel takes away the drag's
// share. She's so tender that she'd seem to be knocked flat, if that were taken for more heel.
test "sails that go aback with no lift below zero don't hide a lesser heel that holds her" {
  var boat = fleet.plain()
  boat.hull.righting_moment = [(0.0, 0.0), (90.0, 900.0)]
  boat.sails[0].lift = [(0.0, 1.0), (180.0, 1.0)]
  boat.sails[0].drag = [(0.0, 1.0), (180.0, 1.0)]
  boat.sails[0].min_power = 1.0
  boat.crew.max_heel = each(40.0, 85.0)
  expect solve(boat, Course { wind: 20.0, angle: 145.0 }) is :sailing(choice)
    and choice.motion.speed.is_near(7.80, 0.01)
    and choice.motion.heel.is_near(33.4, 0.1)
}

// At 4 knots her keel's drag is more than she can drive. It falls as she speeds up.
test "a table that ends before she can pinch along leaves the cell unsolved" {
  var boat = fleet.petrel()
  course = Course { wind: 30.0, angle: 28.0 }
  expect solve(boat, course) is :sailing(choice) and choice.motion.speed > 6.0
  boat = fleet.with_table_up_to(boat, 4.0)
  expect solve(boat, course) == :unsolved(:beyond_table)
}

// At 4 knots she heels too far. More speed draws the wind ahead, where eased sails have less drag.
test "a table that ends before her heel comes back within the limit leaves the cell unsolved" {
  var boat = fleet.petrel()
  boat.crew.max_heel = 8.0
  course = Course { wind: 44.0, angle: 92.0 }
  expect solve(boat, course) is :sailing(choice) and choice.motion.speed > 8.0
  boat = fleet.with_table_up_to(boat, 4.0)
  expect solve(boat, course) == :unsolved(:beyond_table)
}

// Below 8.8 knots she's tipped past her heel limit, and above that she stands up. Each side has a
// balance, and both lie within one long step in speed.
test "the faster of two balances within one step is found" {
  var boat = fleet.petrel()
  boat.crew.max_heel = 17.69
  boat.keel = Keel { area: 3.03, span: 2.29, depth: 1.72, stall_leeway: 5.2 }
  boat.hull.windage = Windage { area: 3.18, height: 3.21 }
  boat.hull.righting_moment = [(0.0, 0.0), (9.32, 43877.2), (40.0, 32469.0)]
  boat.hull.resistance =
    (boat.hull.resistance + [(40.0, 55000.0), (70.0, 200000.0)]).map(((x, y)) => (x, 1.14 * y))
  boat.combinations = [Combination { name: "Jib", sails: ["Light jib"] }]
  edit sail = sail_named(edit boat, "Light jib")
  sail.size = SailSize { area: 52.36, center: 7.42, head: 19.09 }
  (sail.min_power, sail.max_true_wind, sail.max_apparent_wind) = (0.55, 60.0, none)
  expect solve(boat, Course { wind: 31.68, angle: 115.0 }) is :sailing(choice)
    and choice.motion.speed.is_near(9.05, 0.01)
}
