// Her heel can jump with a hair more speed or power, as she tips past a peak in her righting moment
// or a stalled sail fills. Her surplus jumps with it, and may cross zero with no balance.
import ../boat { Boat }
import ./balance { Unsolved }
import ./problem { Probe }

// Neighboring probes whose heels differ by more degrees than this may have a jump between them.
// Heel that changes smoothly seldom moves so far in one step.
const suspect_heel_change = 5.0

// A search that stops at a jump has closed in on it to well within this, in knots or in power.
const hair = 1e-9

// Heel that changes smoothly moves by far fewer degrees than this across a hair.
const least_jump = 0.001

// Her heel jumps `from` that many degrees, to either side, and leaves her as `to`.
internal data Fall { from: F64, to: Probe }

// Her righting moment falls from one row to the next, starting short of the heel limit.
pub spec fn has_peak(boat: Boat) -> Bool {
  rows = boat.hull.righting_moment
  any at in 1..rows.size {
    rows[at].1 < rows[at - 1].1 and rows[at - 1].0 < boat.crew.max_heel
  }
}

internal fn may_jump_between(one: Probe, other: Probe) -> Bool {
  (one.motion.heel - other.motion.heel).abs() > suspect_heel_change
}

// `stop` is the speed or the power at which a search for a balance gave up, and `probe_at` varies
// the same one. It fails if her heel doesn't jump there, since nothing else explains that.
internal fn fall_at(stop: F64, probe_at: fn(F64) -> Probe fails Unsolved) -> Fall {
  (one, other) = (probe_at(stop - hair), probe_at(stop + hair))
  jump = other.motion.heel.abs() - one.motion.heel.abs()
  if jump.abs() <= least_jump { fail Unsolved.no_convergence }
  (before, after) = if jump > 0.0 { (one, other) } else { (other, one) }
  Fall { from: before.motion.heel.abs(), to: after }
}

// A steep step in a sail's table can make her heel jump too, and then her stability isn't to blame.
internal fn Fall.reason(self, boat: Boat) -> Unsolved {
  claim result is not :beyond_table
  claim if result is :tips and @to.motion.heel.abs() <= boat.crew.max_heel { has_peak(boat) }

  rows = boat.hull.righting_moment
  passes_peak = any at in 1..rows.size {
    rows[at].1 < rows[at - 1].1 and @from < rows[at].0 and rows[at - 1].0 < @to.motion.heel.abs()
  }

  if passes_peak { :tips } else { :no_convergence }
}
