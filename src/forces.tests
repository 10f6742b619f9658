// The expected numbers were worked out by hand. 10 knots of wind press with 16.21 N/m².
import ./boat { Windage }
import ./fleet
import ./rig

fn plain_load(power: F64, ahead: F64, abeam: F64, heel: F64) -> AirLoad {
  boat = fleet.plain()
  air_load(boat, rig.all(boat)[0], power, Apparent { ahead, abeam }, heel)
}

test "the boat's own speed draws the wind forward" {
  reaching = Course { wind: 12.0, angle: 90.0 }.apparent(5.0)
  expect reaching.speed().is_near(13.0, 1e-9) and reaching.angle().is_near(67.38, 0.01)
  running = Course { wind: 12.0, angle: 180.0 }.apparent(5.0)
  expect running.speed().is_near(7.0, 1e-9) and running.angle().is_near(180.0, 1e-9)
}

test "with the wind abeam, lift drives and drag heels" {
  load = plain_load(1.0, 0.0, 10.0, 0.0)
  expect load.drive.is_near(324.2, 0.01)
  expect load.side_force.is_near(53.06, 0.01)
  expect load.moment.is_near(5.0 * load.side_force, 1e-9)
}

test "with the wind ahead, lift heels and drag holds her back" {
  load = plain_load(1.0, 10.0, 0.0, 0.0)
  expect load.drive.is_near(-53.06, 0.01) and load.side_force.is_near(324.2, 0.01)
}

test "easing to half power halves the lift, and quarters the drag that it induces" {
  load = plain_load(0.5, 0.0, 10.0, 0.0)
  expect load.drive.is_near(162.1, 0.01) and load.side_force.is_near(37.58, 0.01)
}

test "lift below zero counts in full at every power, and so does the drag that it induces" {
  var boat = fleet.plain()
  boat.sails[0].lift = [(0.0, 1.0), (180.0, -3.0)]
  load =
    air_load(boat, rig.all(boat)[0], each(0.0, 0.5, 1.0), Apparent { ahead: 0.0, abeam: 10.0 }, 0.0)
  expect load.drive.is_near(-324.2, 0.01) and load.side_force.is_near(53.06, 0.01)
  expect load.moment.is_near(5.0 * load.side_force, 1e-9)
}

// The lifts are half of 20 m², and -5 m² at twice the arm. What's left of them induces the drag.
test "beside a sail with lift below zero, the others are eased as usual" {
  var boat = fleet.plain(), backed = copy boat.sails[0]
  backed.name = "Backed"
  backed.size.center = 9.0
  (backed.lift, backed.drag) = ([(0.0, -0.25), (180.0, -0.25)], [(0.0, 0.0), (180.0, 0.0)])
  boat.sails.push(backed)
  boat.combinations[0].sails.push("Backed")
  load = air_load(boat, rig.all(boat)[0], 0.5, Apparent { ahead: 10.0, abeam: 0.0 }, 0.0)
  expect load.side_force.is_near(81.05, 0.01) and load.drive.is_near(-33.71, 0.01)
  expect load.moment.is_near(0.0, 1e-9)
}

test "60 degrees of heel spills three quarters of a beam wind's force" {
  expect plain_load(1.0, 0.0, 10.0, 60.0).drive.is_near(324.2 / 4.0, 0.01)
}

test "windage adds drag at its own height" {
  var boat = fleet.plain()
  boat.hull.windage = Windage { area: 10.0, height: 2.0 }
  load = air_load(boat, rig.all(boat)[0], 1.0, Apparent { ahead: 0.0, abeam: 10.0 }, 0.0)
  expect load.side_force.is_near(53.06 + 162.1, 0.01)
  expect load.moment.is_near(53.06 * 5.0 + 162.1 * 3.0, 0.1)
}

test "leeway makes lift, and costs drag" {
  var boat = fleet.plain()
  motion = Motion { speed: 6.0, heel: 0.0, leeway: 4.0 }
  expect keel_lift(boat.keel, motion).is_near(2141.8, 0.1)
  expect keel_lift(boat.keel, Motion { ..motion, heel: 60.0 }).is_near(2141.8 / 2.0, 0.1)
  expect water_drag(boat, motion).is_near(674.8, 0.1)

  boat.hull.heel_drag = [(0.0, 1.0), (40.0, 2.0)]
  expect water_drag(boat, Motion { speed: 6.0, heel: -20.0, leeway: 0.0 }).is_near(900.0, 1e-9)
}

test "the most speed that an apparent wind limit allows is just within it" {
  course = Course { wind: 16.0, angle: F64(each(0..=180)) }
  expect course.most_speed(18.0) is some(speed)
    and 18.0 - 1e-9 < course.apparent(speed).speed() <= 18.0
    and course.apparent(speed + 1e-6).speed() > 18.0
}

expect Course { wind: 16.0, angle: 90.0 }.most_speed(15.0) is none
expect Course { wind: 16.0, angle: 30.0 }.most_speed(15.0) is none
