import random
import ../boatyard
import ../fleet
import ../model { Model }
import ../rig as rigs

// She sails under her first combination, with no reefs in.
fn at_full_power(boat: Boat, wind: F64, angle: F64) -> Outcome {
  solve(boat, rigs.all(boat)[0], Course { wind, angle }, 1.0)
}

fn motion_of(outcome: Outcome) -> Motion {
  :sailing(motion) = outcome else panic("she should be sailing")
  motion
}

// The sail's drag is k (wind - speed)², and the hull's is 100 × speed.
test "a dead run has the speed that a quadratic gives" {
  wind: F64 = each(0.01, 1.0, 10.0, 30.0)
  k: F64 = 0.16210001543 * 20.0
  b = 2.0 * wind + 100.0 / k
  motion = motion_of(at_full_power(fleet.plain(), wind, 180.0))
  expect motion.speed.is_near((b - (b * b - 4.0 * wind * wind).sqrt()) / 2.0, 1e-5)
  expect motion.heel.is_near(0.0, 1e-6) and motion.leeway.is_near(0.0, 1e-4)
}

test "lift on a run heels her to windward" {
  var boat = fleet.plain()
  boat.sails[0].lift = [(0.0, 1.0), (180.0, 1.0)]
  motion = motion_of(at_full_power(boat, 15.0, 180.0))
  expect motion.heel < 0.0 and motion.leeway < 0.0
}

test "the crew hold her flat in light air" {
  expect motion_of(at_full_power(fleet.petrel(), 4.0, 90.0)).heel == 0.0
}

test "she has no drive head to wind, or in a calm" {
  expect at_full_power(fleet.plain(), 10.0, 0.0) == :no_drive
  expect at_full_power(fleet.plain(), 0.0, 90.0) == :no_drive
}

test "too much heel, a stalled keel and an angle off the sail's table are each over the limit" {
  var boat = fleet.plain()
  match each(0..3) {
    0 => boat.crew.max_heel = 1.0
    1 => boat.keel.stall_leeway = 0.5
    else => boat.sails[0].lift = [(80.0, 1.0), (180.0, 0.0)]
  }

  expect at_full_power(boat, 12.0, 70.0) is :over_limit(excess) and excess > 0.0
}

test "past a hump in resistance, she takes the fastest speed that the limits allow" {
  var boat = fleet.plain()
  boat.hull.resistance = [(0.0, 0.0), (5.0, 3000.0), (9.9, 3000.0), (10.0, 500.0), (10.1, 3000.0)]
  expect motion_of(at_full_power(boat, 20.0, 90.0)).speed > 10.0
  boat.sails[0].max_apparent_wind = 21.0
  expect at_full_power(boat, 20.0, 90.0) is :sailing(motion) and motion.speed < 5.0
}

test "a balance is found at the foot of a hump, though she may not sail beyond it" {
  var boat = fleet.plain()
  boat.hull.resistance = [(0.0, 0.0), (9.7, 1000.0), (10.0, 1500.0), (10.7, 1000.0), (20.0, 3000.0)]
  boat.sails[0].max_apparent_wind = 23.0
  expect at_full_power(boat, 20.0, 90.0) is :sailing(motion) and 9.7 < motion.speed < 10.0
}

test "a balance is found at the end of a level stretch of resistance" {
  var boat = fleet.plain()
  boat.hull.resistance = [(0.0, 0.0), (8.6, 1000.0), (9.0, 1315.0), (10.0, 1315.0), (20.0, 20000.0)]
  expect motion_of(at_full_power(boat, 20.0, 90.0)).speed > 10.0
}

// The drive is 0.05 N more than the drag at 9 knots and at 10, and a little less in between.
test "a balance is found where drive and drag run almost together" {
  var boat = fleet.plain()
  boat.hull.resistance = [(0.0, 0.0), (9.0, 1304.55), (10.0, 1317.0), (20.0, 20000.0)]
  boat.sails[0].max_apparent_wind = 22.35
  expect at_full_power(boat, 20.0, 90.0) is :sailing(motion) and 9.0 < motion.speed < 9.5
}

test "she settles at the first angle that holds her, even if stability then falls away" {
  var boat = fleet.plain()
  boat.hull.righting_moment = [(0.0, 0.0), (5.0, 9000.0), (30.0, 0.0)]
  expect motion_of(at_full_power(boat, 12.0, 70.0)).heel < 5.0
}

// Scatter gives her many balances close together. The model is held at every row to find them.
test "no row of a measured table hides a faster balance" (seed: u64) {
  set_time_limit(120s)
  var rng = random.new(seed)
  for _ in 0..10 {
    var boat = boatyard.draw_boat(edit rng)
    if rng.chance(0.2) {
      boat.hull.resistance = boatyard.draw_flying_resistance(edit rng)
    }

    boat.hull.resistance = boatyard.draw_measured(edit rng, boat.hull.resistance)
    rig = rigs.all(boat)[0]
    sails = rig.sails.map(hoisted => (boat.sails[hoisted.sail], boat.sails[hoisted.sail].size))
    (wind, angle) = (boatyard.number(edit rng, 4.0, 25.0), F64(rng.between(30, 180)))
    outcome = solve(boat, rig, Course { wind, angle }, 1.0) catch :beyond_table { continue }

    sailed = Model { boat, sails, wind, angle, power: 1.0 }
    floor = outcome.motion()?.speed else 0.5
    states = boat.hull.resistance.filter(row => row.0 > floor).map(row => sailed.held_at(row.0))
    for at in 1..states.size {
      pair = states[at - 1..at + 1]
      if pair.all(state => state.is_allowed and state.heel.abs() < boat.crew.max_heel) {
        expect not (pair[0].surplus() > 1e-4 and pair[1].surplus() < -1e-4)
      }
    }
  }
}

test "outrunning the resistance table is unsolved" {
  boat = fleet.plain_up_to(3.0)
  expect at_full_power(boat, 20.0, 120.0) fails :beyond_table
}

test "outrunning the table over a limit is unsolved, if more speed might bring her within it" {
  var boat = fleet.plain_up_to(3.0)
  boat.sails[0].max_apparent_wind = 15.0
  expect at_full_power(boat, 20.0, 180.0) fails :beyond_table

  // On a beam reach, more speed only adds to the apparent wind and the heel.
  expect at_full_power(boat, 20.0, 90.0) is :over_limit(_)
  boat.sails[0].max_apparent_wind = none
  boat.crew.max_heel = 1.0
  expect at_full_power(boat, 20.0, 90.0) is :over_limit(_)
}

test "a keel that's stalled at the end of the table might bite at more speed" {
  var boat = fleet.plain()
  boat.keel.stall_leeway = 1.0
  expect motion_of(at_full_power(boat, 20.0, 90.0)).speed > 3.0
  boat.hull.resistance = fleet.plain_up_to(3.0).hull.resistance
  expect at_full_power(boat, 20.0, 90.0) fails :beyond_table
}

test "forces that overflow, or jump past their balance, are unsolved" {
  var boat = fleet.plain()
  boat.hull.resistance = [(0.0, 0.0), (3.0, 1.0), (3.0000000000000004, 1e6), (20.0, 1e6)]
  expect at_full_power(boat, 20.0, 120.0) fails :no_convergence
  boat.sails[0].size.area = 1e300
  expect at_full_power(boat, 20.0, 120.0) fails :no_convergence
}
