// Chooses the sails for one wind and one angle.
import ./balance { Unsolved }
import ./boat { Boat }
import ./forces { Course, Motion }
import ./limits
import ./rig as rigs { Rig }
import ./trim

pub data Choice { rig: Rig, power: F64, motion: Motion }

pub type Cell = sailing(Choice) | unsolved(Unsolved) | unsailable(Unsailable)

pub table Unsailable | explanation: Str {
  no_sails           | "no combination on board may be set in this wind"
  no_trim            | "no trim drives her within the limits"
}

// What the navigator relies on, in her terms: a combination from her list, in which every sail is
// on board and within its wind limits, at a heel that her crew accepts on either side.
pub spec fn keeps_limits(boat: Boat, course: Course, choice: Choice) -> Bool {
  choice.rig.combination < boat.combinations.size
    and -boat.crew.max_heel <= choice.motion.heel <= boat.crew.max_heel
    and every sail in boat.sails {
      if boat.combinations[choice.rig.combination].sails.has(sail.name) {
        sail.on_board
          and course.wind <= sail.max_true_wind
          and if sail.max_apparent_wind is some(limit) {
            course.apparent(choice.motion.speed).speed() <= limit
          }
      }
    }
}

// A cell depends on the boat and its own course, and on nothing else.
pub fn solve(boat: Boat, course: Course) -> Cell {
  claim if result is :sailing(choice) { keeps_limits(boat, course, choice) }
  claim if result is :sailing(choice) {
    forces.is_balanced(boat, choice.rig, course, choice.power, choice.motion)
  }

  // Unless the cell says unsolved, every rig that may be set was solved, and none was faster.
  claim every rig in rigs.all(boat) {
    if limits.may_hoist(boat, boat.combinations[rig.combination], course.wind) {
      match result {
        :sailing(choice) => is_no_faster(boat, rig, course, choice)
        :unsailable(_) => is_no_faster(boat, rig, course, none)
        :unsolved(_) => true
      }
    }
  }

  usable = rigs.all(boat).filter(rig => {
    limits.may_hoist(boat, boat.combinations[rig.combination], course.wind)
  })

  if usable.is_empty() { return :unsailable(:no_sails) }

  // One unsolved rig leaves the whole cell unsolved, since it might have been the fastest.
  best = fastest(boat, usable, course) catch reason { return :unsolved(reason) }
  if best is some(choice) { :sailing(choice) } else { :unsailable(:no_trim) }
}

spec fn is_from(boat: Boat, usable: [Rig], course: Course, choice: Choice) -> Bool {
  usable.has(choice.rig) and balance.is_sound(boat, choice.rig, course, choice.power, choice.motion)
}

// The rig's search ends, and finds nothing that beats `rival`. Any trim beats having no choice.
spec fn is_no_faster(boat: Boat, rig: Rig, course: Course, rival: Choice?) -> Bool {
  outcome = trim.fastest(boat, rig, course) catch _ { return false }
  found = outcome else return true
  rival is some(choice) and not (found.motion.speed > choice.motion.speed)
}

// A tie goes to the earlier rig.
fn fastest(boat: Boat, usable: [Rig], course: Course) -> Choice? {
  claim if succeeds and result is some(choice) { is_from(boat, usable, course, choice) }
  claim if succeeds {
    every rig in usable { is_no_faster(boat, rig, course, result) }
  }

  var best: Choice? = none
  for rig in usable {
    found = trim.fastest(boat, rig, course) else continue
    if best is some(leader) and not (found.motion.speed > leader.motion.speed) { continue }
    best = Choice { rig, power: found.power, motion: found.motion }
  }

  best
}
