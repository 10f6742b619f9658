import ../fleet
import ../rig as rigs
import ./speed_search

fn at_full_power(boat: Boat, rig: Rig, course: Course) -> Motion {
  speed_search.solve(boat, rig, course, 1.0).motion() else panic("she should be sailing")
}

test "on a reach she heels and slips to leeward, and all three balances hold" {
  boat = fleet.plain()
  course = Course { wind: 12.0, angle: 70.0 }
  rig = rigs.all(boat)[0]
  motion = at_full_power(boat, rig, course)
  expect motion.heel > 1.0 and motion.leeway > 1.0
  expect forces.is_balanced(boat, rig, course, 1.0, motion)

  wrong = each(
    Motion { ..motion, speed: motion.speed * 1.001 },
    Motion { ..motion, heel: motion.heel * 1.001 },
    Motion { ..motion, heel: -motion.heel },
    Motion { ..motion, heel: 0.0 },
    Motion { ..motion, leeway: motion.leeway * 1.001 },
    Motion { ..motion, speed: F64.nan() },
  )
  expect not forces.is_balanced(boat, rig, course, 1.0, wrong)
}

// The claims take this check on trust. A wrong motion upsets several balances at once, so here the
// boat is changed instead, in a way that upsets just one.
test "each balance is checked by itself, to 1 part in 100,000" {
  var boat = fleet.plain()
  course = Course { wind: 20.0, angle: 100.0 }
  rig = rigs.all(boat)[0]
  motion = at_full_power(boat, rig, course)

  (factor, is_close): (F64, Bool) =
    each((1.000005, true), (0.999995, true), (1.00002, false), (0.99998, false))
  match each(0..3) {
    0 => boat.hull.resistance = [(0.0, 0.0), (20.0, 2000.0 * factor)]
    1 => boat.hull.righting_moment = [(0.0, 0.0), (40.0, 40000.0 * factor)]
    else => {
      boat.keel.area *= factor
      boat.keel.span *= factor.sqrt()
    }
  }

  expect forces.is_balanced(boat, rig, course, 1.0, motion) == is_close
}

test "she's only balanced upright if the crew's weight can hold her there" {
  var boat = fleet.plain()
  boat.hull.righting_moment = [(0.0, 9000.0), (40.0, 40000.0)]
  course = Course { wind: 12.0, angle: 70.0 }
  rig = rigs.all(boat)[0]
  motion = at_full_power(boat, rig, course)
  expect motion.heel == 0.0 and forces.is_balanced(boat, rig, course, 1.0, motion)

  boat.hull.righting_moment = [(0.0, 900.0), (40.0, 40000.0)]
  expect not forces.is_balanced(boat, rig, course, 1.0, motion)
}

test "a righting moment that's below zero balances nothing" {
  var boat = fleet.plain()
  course = Course { wind: 12.0, angle: 70.0 }
  rig = rigs.all(boat)[0]
  motion = at_full_power(boat, rig, course)
  boat.hull.righting_moment = [(0.0, 0.0), (40.0, -40000.0)]
  expect not forces.is_balanced(boat, rig, course, 1.0, motion)
}
