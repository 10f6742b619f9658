// Judges whether she would outrun the resistance table, from a probe at its last row. Nothing is
// known of her hull beyond that, so this goes by NOTES.md's rule.
import ../boat { Boat }
import ../curve
import ../forces { Course, Motion }
import ../limits
import ../rig { Rig }
import ./problem { Probe, Problem }

// At the last speed in the resistance table, she has drive to spare, or may have some beyond it,
// and might go faster.
internal spec fn outruns_table(boat: Boat, rig: Rig, course: Course, power: F64) -> Bool {
  problem = Problem { boat, rig, course }
  top = problem.probe(curve.end(boat.hull.resistance), power) catch _ { return false }
  is_ruled_out = is_ruled_out_for_good(problem, top) catch _ { return false }
  not is_ruled_out and (top.surplus > 0.0 or (may_pick_up(problem, top) catch _ { false }))
}

// Only her keel's drag holds her back, and that falls with speed. So although she's short of drive
// here, she may have enough further on.
internal fn may_pick_up(problem: Problem, top: Probe) -> Bool {
  hull_drag = forces.water_drag(problem.boat, Motion { ..top.motion, leeway: 0.0 })
  top.air.drive > hull_drag
    and (top.motion.leeway.abs() > problem.boat.keel.stall_leeway
      or top.surplus > problem.just_below(top).surplus)
}

// With the apparent wind ahead of the beam, more speed only makes it blow harder, and from further
// ahead. Any other limit that's broken at the end of the table might be kept beyond it.
internal fn is_ruled_out_for_good(problem: Problem, top: Probe) -> Bool {
  Problem { boat, rig, course } = problem
  apparent = course.apparent(top.motion.speed)
  apparent.ahead > 0.0
    and (apparent.angle() < rig.closest_angle(boat)
      or not limits.may_carry(boat, boat.combinations[rig.combination], course, top.motion)
      or heels_ever_further(problem, top))
}

// More speed needn't heel her more, since an eased sail's drag falls as the wind draws ahead.
fn heels_ever_further(problem: Problem, top: Probe) -> Bool {
  problem.heel_search(top.motion.speed, top.power).lean().is_past_limit
    and top.air.moment.abs() >= problem.just_below(top).air.moment.abs()
}
