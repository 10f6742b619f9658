// Measures by how much she breaks her limits, so that a search can tell which way is better.
import ../limits
import ./balance
import ./problem { Probe, Problem }

// Adds up how far she's over each limit. Returns none if she may sail like this.
internal fn excess_of(problem: Problem, probe: Probe) -> F64? {
  claim if result is none {
    balance.is_allowed(problem.boat, problem.rig, problem.course, probe.motion)
  }

  Problem { boat, rig, course } = problem
  motion = probe.motion
  apparent = course.apparent(motion.speed)
  angle = apparent.heeled(motion.heel).angle()
  keeps_limits = probe.overload == 0.0
    and limits.may_carry(boat, boat.combinations[rig.combination], course, motion)
    and motion.leeway.abs() <= boat.keel.stall_leeway
    and rig.sets_at(boat, angle)
  if keeps_limits { return none }

  var excess = probe.overload + rig.degrees_off_tables(boat, angle).to_radians()
  for hoisted in rig.sails {
    if boat.sails[hoisted.sail].max_apparent_wind is some(limit) {
      excess += overshoot(apparent.speed(), limit)
    }
  }

  excess
}

// The share of a load that's over its limit.
internal fn overshoot(load: F64, limit: F64) -> F64 {
  if load > limit { 1.0 - limit / load } else { 0.0 }
}
