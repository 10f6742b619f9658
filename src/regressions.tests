// Cells that long runs against the slow model found to be wrongly unsailable, or too slow.
import ./agreement { Variation, expect_agreement, varied }
import ./boat { Combination, Keel, SailSize, Windage }
import ./boatyard
import ./cell
import ./fleet { sail_named }
import ./forces { Course }

test "a balance is found when it lies between two steps in speed" {
  boat = varied(Variation { stiffness: 14, keel: 15, resistance: 18, max_heel: 40, ashore: 9 })
  expect cell.solve(boat, Course { wind: 3.0, angle: 28.0 }) is :sailing(_)
  expect_agreement(boat, 3.0, 28.0)
}

// Only a narrow range of powers drives her.
test "a trim is found when it lies between two trial powers" {
  boat = varied(Variation { stiffness: 16, keel: 16, resistance: 16, max_heel: 27, ashore: 8 })
  expect cell.solve(boat, Course { wind: 13.0, angle: 25.0 }) is :sailing(_)
  expect_agreement(boat, 13.0, 25.0)
}

test "a balance is found just short of the keel's stall" {
  boat = varied(Variation { stiffness: 13, keel: 12, resistance: 16, max_heel: 16, ashore: 5 })
  expect cell.solve(boat, Course { wind: 13.0, angle: 25.0 }) is :sailing(_)
  expect_agreement(boat, 13.0, 25.0)
}

// She's too slow for her keel at the least power, and at all the other trial powers she has too
// much apparent wind at the end of the table. Those all break the limit by the same amount.
test "a trim is found below a run of powers that tie" {
  var boat = fleet.with_table_up_to(fleet.petrel(), 5.0)
  boat.hull.resistance = boatyard.scaled(boat.hull.resistance, 0.6)
  boat.hull.windage.area = 1.5
  boat.combinations = [Combination { name: "C0", sails: ["Code zero"] }]
  edit sail = sail_named(edit boat, "Code zero")
  sail.size.area = 45.0
  (sail.min_power, sail.max_true_wind, sail.max_apparent_wind) = (0.1, 20.0, 20.3)
  expect cell.solve(boat, Course { wind: 19.1, angle: 78.0 }) is :sailing(_)
  expect_agreement(boat, 19.1, 78.0)
}

// Below the hump she stalls her keel unless she's well eased, which is the best of the trial
// powers. But over a narrow range just short of full power, she planes within her heel limit.
test "a faster trim is found far from the best trial power" {
  var boat = fleet.petrel_under(["J3"])
  boat.crew.max_heel = 7.06
  boat.keel = Keel { area: 2.11, span: 1.75, depth: 0.17, stall_leeway: 3.56 }
  boat.hull.windage = Windage { area: 0.58, height: 1.18 }
  boat.hull.righting_moment = [(0.0, 20020.0), (10.0, 58520.0), (40.0, 130900.0)]
  boat.hull.resistance =
    boat.hull.resistance.map(((x, y)) => (x, y * if x > 11.0 { 1.1094 } else { 1.29 }))
  sail_named(edit boat, "Main").size = SailSize { area: 46.28, center: 8.11, head: 17.45 }
  sail_named(edit boat, "Heavy jib").size = SailSize { area: 18.07, center: 4.59, head: 11.84 }
  sail_named(edit boat, "Heavy jib").min_power = 0.46
  expect cell.solve(boat, Course { wind: 24.32, angle: 90.0 }) is :sailing(choice)
    and choice.motion.speed > 12.0
  expect_agreement(boat, 24.32, 90.0)
}
