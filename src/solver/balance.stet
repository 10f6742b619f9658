// What counts as an answer from the solver, and why there may be none. trim.stet says how the
// searches fit together.
import ../boat { Boat }
import ../curve
import ../forces { Course, Motion }
import ../limits
import ../rig { Rig }
import ./excess { excess_of }
import ./problem { Probe, Problem }

// Nobody knows how fast she'd go. That's different from knowing that she can't sail.
pub table Unsolved | explanation: Str {
  no_convergence   | "the forces didn't converge"
  tips             | "she would tip past a peak in her stability"
  beyond_table     | "she would outrun the resistance table"
}

pub data Trim { power: F64, motion: Motion }

// An answer is `unsound` if it keeps the limits, but doesn't balance or isn't within her data.
internal type Verdict = passed | over_limit(excess: F64) | unsound

pub spec fn is_sound(boat: Boat, rig: Rig, course: Course, power: F64, motion: Motion) -> Bool {
  is_allowed(boat, rig, course, motion)
    and curve.covers(boat.hull.resistance, motion.speed)
    and forces.is_balanced(boat, rig, course, power, motion)
}

internal spec fn is_allowed(boat: Boat, rig: Rig, course: Course, motion: Motion) -> Bool {
  rig.combination < boat.combinations.size
    and limits.may_carry(boat, boat.combinations[rig.combination], course, motion)
    and motion.leeway.abs() <= boat.keel.stall_leeway
    and rig.sets_at(boat, course.apparent(motion.speed).heeled(motion.heel).angle())
}

// The last check on an answer. None is given unless it passes, whatever the searches did.
internal fn check(problem: Problem, probe: Probe) -> Verdict {
  claim if result is :passed {
    is_sound(problem.boat, problem.rig, problem.course, probe.power, probe.motion)
      and problem.rig.min_power(problem.boat) <= probe.power <= 1.0
  }

  if excess_of(problem, probe) is some(excess) { return :over_limit(excess) }
  Problem { boat, rig, course } = problem
  passes = rig.min_power(boat) <= probe.power <= 1.0
    and curve.covers(boat.hull.resistance, probe.motion.speed)
    and forces.is_balanced(boat, rig, course, probe.power, probe.motion)
  if passes { :passed } else { :unsound }
}
