// What the navigator allows: which sails may go up, and how hard they may be pressed.
import ./boat { Boat, Combination }
import ./forces { Course, Motion }

// This much is known before anything is solved.
pub fn may_hoist(boat: Boat, combination: Combination, wind: F64) -> Bool {
  boat.sails.all(
    sail => not combination.has(sail) or (sail.on_board and wind <= sail.max_true_wind)
  )
}

// Heel and apparent wind depend on how she ends up sailing.
pub fn may_carry(boat: Boat, combination: Combination, course: Course, motion: Motion) -> Bool {
  apparent = course.apparent(motion.speed).speed()
  motion.heel.abs() <= boat.crew.max_heel and boat.sails.all(sail => {
    not combination.has(sail) or apparent <= (sail.max_apparent_wind else F64.infinity())
  })
}
