import ./fleet { combination_named, sail_named }

test "a sail goes up in as much wind as its limit, and no more" {
  boat = fleet.petrel()
  expect may_hoist(boat, combination_named(boat, "J1"), 15.0)
  expect not may_hoist(boat, combination_named(boat, "J1"), 15.001)
  expect may_hoist(boat, combination_named(boat, "J3"), 15.001)
}

test "a sail that's ashore rules out just the combinations that need it" {
  var boat = fleet.petrel()
  sail_named(edit boat, "Main").on_board = false
  expect boat.combinations.filter(combination => may_hoist(boat, combination, 10.0)).size == 1
}

test "the heel limit holds on both sides, and the apparent wind limit counts the boat's speed" {
  boat = fleet.petrel()
  course = Course { wind: 15.0, angle: 0.0 }
  (light, heavy) = (combination_named(boat, "J1"), combination_named(boat, "J3"))
  motion = Motion { speed: 7.0, heel: 25.0, leeway: 0.0 }
  expect may_carry(boat, light, course, motion)

  heel = each(25.001, -25.001, F64.nan())
  expect not may_carry(boat, light, course, Motion { ..motion, heel })
  expect not may_carry(boat, light, course, Motion { ..motion, speed: 7.001 })

  expect may_carry(boat, heavy, course, Motion { ..motion, speed: 7.001 })
}
