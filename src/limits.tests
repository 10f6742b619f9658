import ./fleet

test "a sail goes up in as much wind as its limit, and no more" {
  boat = fleet.petrel()
  expect may_hoist(boat, boat.combinations[0], 15.0)
  expect not may_hoist(boat, boat.combinations[0], 15.001)
  expect may_hoist(boat, boat.combinations[1], 15.001)
}

test "a sail that's ashore rules out just the combinations that need it" {
  var boat = fleet.petrel()
  boat.sails[0].on_board = false
  expect boat.combinations.filter(combination => may_hoist(boat, combination, 10.0)).size == 1
}

test "the heel limit holds on both sides, and the apparent wind limit counts the boat's speed" {
  boat = fleet.petrel()
  course = Course { wind: 15.0, angle: 0.0 }
  motion = Motion { speed: 7.0, heel: 25.0, leeway: 0.0 }
  expect may_carry(boat, boat.combinations[0], course, motion)

  heel = each(25.001, -25.001, F64.nan())
  expect not may_carry(boat, boat.combinations[0], course, Motion { ..motion, heel })
  expect not may_carry(boat, boat.combinations[0], course, Motion { ..motion, speed: 7.001 })
  expect may_carry(boat, boat.combinations[1], course, Motion { ..motion, speed: 7.001 })
}
