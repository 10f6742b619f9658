import random
import ../boatyard
import ../curve
import ../fleet { rig_named, sail_named }
import ../rig as rigs

fn trim_of(boat: Boat, wind: F64, angle: F64) -> Trim? {
  fastest(boat, rig_named(boat, "J3"), Course { wind, angle })
}

test "nothing is eased in light air" { expect trim_of(fleet.petrel(), 6.0, 70.0)?.power == 1.0 }

test "she's eased for speed alone, when no limit asks for it" {
  var boat = fleet.petrel()
  boat.crew.max_heel = 40.0
  course = Course { wind: 16.0, angle: 40.0 }
  expect speed_search.solve(boat, rig_named(boat, "J3"), course, 1.0) is :sailing(full)
    and trim_of(boat, 16.0, 40.0) is some(eased)
    and eased.power < 1.0
    and eased.motion.speed > full.speed
}

test "she's eased just enough to keep the heel limit" {
  var boat = fleet.petrel()
  boat.crew.max_heel = 12.0
  expect trim_of(boat, 14.0, 50.0) is some(trim) and 11.99 < trim.motion.heel <= 12.0
}

test "there's no trim if easing all the way isn't enough" {
  var boat = fleet.petrel()
  sail_named(edit boat, "Main").min_power = each(0.95, 1.0)
  expect trim_of(boat, 25.0, 50.0) is none
}

test "a narrow range of powers between two limits is found" {
  // Easing slows her, which moves the apparent wind aft and off the end of the shortened table.
  var boat = fleet.plain()
  rig = rigs.all(boat)[0]
  course = Course { wind: 12.0, angle: 70.0 }
  :sailing(motion) = speed_search.solve(boat, rig, course, 0.75) else panic("she should be sailing")
  angle = course.apparent(motion.speed).heeled(motion.heel).angle()
  boat.crew.max_heel = motion.heel + 0.01
  boat.sails[0].lift = [(0.0, 1.0), (angle + 0.1, 1.0)]

  expect fastest(boat, rig, course) is some(trim) and trim.power.is_near(0.75, 0.01)
}

// She planes from 64% of full power, and has too much apparent wind by 68%. At any more than that
// she's held below the hump, and still gains a little with each step.
test "she's eased until she can plane within the limits" {
  var boat = fleet.plain()

  // With the shorter table, planing at full power would also take her beyond its end.
  last_row: (F64, F64) = each((20.0, 1500.0), (12.0, 964.0))
  boat.hull.resistance = [(0.0, 0.0), (5.0, 3000.0), (10.0, 830.0), last_row]
  boat.sails[0].max_apparent_wind = 22.7
  expect fastest(boat, rigs.all(boat)[0], Course { wind: 20.0, angle: 90.0 }) is some(trim)
    and trim.motion.speed.is_near((22.7 * 22.7 - 400.0).sqrt(), 0.005)
}

// The trials at other powers pass through angles with lift to ease, so their last digits differ.
test "where there's no lift to ease, she's at full power" (seed: u64) {
  set_time_limit(120s)
  var rng = random.new(seed), boat = fleet.petrel()
  for edit sail in boat.sails {
    (crossing, last) =
      (boatyard.number(edit rng, 100.0, 130.0), boatyard.number(edit rng, -1.0, -0.01))
    level = if rng.chance(0.5) { 0.0 } else { last }
    sail.lift = [(0.0, 1.0), (90.0, 1.0), (crossing, 0.0), (160.0, level), (180.0, last)]
  }

  wind: F64 = each(6.0, 10.0, 16.0)
  for degree in 110..=180 {
    course = Course { wind, angle: F64(degree) }
    trim = trim_of(boat, wind, course.angle) else continue
    angle = course.apparent(trim.motion.speed).heeled(trim.motion.heel).angle()
    if ["Main", "Heavy jib"].all(name => curve.at(sail_named(boat, name).lift, angle) <= 0.0) {
      expect trim.power == 1.0
    }
  }
}

test "she's at full power where her lift stops at zero, and never goes below it" {
  var boat = fleet.petrel()
  for edit sail in boat.sails {
    sail.lift = [(0.0, 1.0), (90.0, 1.0), (110.0, 0.0), (180.0, 0.0)]
  }

  (wind, first): (F64, Int) = each((6.0, 136), (10.0, 134), (16.0, 132))
  for degree in first..=180 { expect trim_of(boat, wind, F64(degree))?.power == 1.0 }
}

test "no power in steps of 1% is faster" {
  boat = fleet.petrel()
  rig = each(
    rig_named(boat, "J1"),
    rig_named(boat, "J3", [("Main", 2)]),
    rig_named(boat, "C0"),
    rig_named(boat, "A2"),
    rig_named(boat, "A5"),
    rig_named(boat, "Storm"),
  )
  course = Course { wind: each(6.0, 14.0, 28.0), angle: each(30.0, 45.0, 80.0, 120.0, 170.0) }
  found = fastest(boat, rig, course)

  for percent in 0..=100 {
    power = F64(percent) / 100.0
    if power >= rig.min_power(boat)
        and speed_search.solve(boat, rig, course, power).motion() is some(other) {
      expect found is some(trim) and trim.motion.speed >= other.speed - 0.001
    }
  }
}
