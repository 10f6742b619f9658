// Chooses the sails for one wind and one angle.
import ./balance { Unsolved }
import ./boat { Boat }
import ./forces { Course, Motion }
import ./limits
import ./rig as rigs { Rig }
import ./trim

pub data Choice { rig: Rig, power: F64, motion: Motion }

pub type Cell = sailing(Choice) | unsolved(Unsolved) | unsailable(Unsailable)

pub table Unsailable | explanation: Str {
  no_sails           | "no combination on board may be set in this wind"
  no_trim            | "no trim drives her within the limits"
}

// A cell depends on the boat and its own course, and on nothing else.
pub fn solve(boat: Boat, course: Course) -> Cell {
  usable = rigs.all(boat).filter(rig => {
    limits.may_hoist(boat, boat.combinations[rig.combination], course.wind)
  })

  if usable.is_empty() { return :unsailable(:no_sails) }

  // One unsolved rig leaves the whole cell unsolved, since it might have been the fastest.
  best = fastest(boat, usable, course) catch reason { return :unsolved(reason) }
  if best is some(choice) { :sailing(choice) } else { :unsailable(:no_trim) }
}

// A tie goes to the earlier rig.
fn fastest(boat: Boat, usable: [Rig], course: Course) -> Choice? {
  var best: Choice? = none
  for rig in usable {
    found = trim.fastest(boat, rig, course) else continue
    if best is some(leader) and leader.motion.speed >= found.motion.speed { continue }
    best = Choice { rig, power: found.power, motion: found.motion }
  }

  best
}
