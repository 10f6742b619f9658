// One rig on one course, and what happens when she's probed at one speed and one power.
import ../boat { Boat }
import ../curve
import ../forces { AirLoad, Course, Motion }
import ../rig { Rig }
import ./balance { Unsolved }
import ./excess { overshoot }
import ./heel_search { HeelSearch, Lean }

// Leeway is capped at this many times the keel's stall. A cap makes a false rise in surplus, which
// would hide a real peak beside it, so it's kept well away from any leeway that she may have.
const most_stalls = 2.0

// This share of a speed is near enough to show the slope there, and far enough to beat rounding.
const just_below_share = 0.9999

internal data Problem { boat: read Boat, rig: read Rig, course: Course }

// The boat made to go at one speed, with her sails at one power. Her heel and leeway settle, and
// `surplus` is the drive that's left over the drag. Heel and leeway are capped, which keeps the
// surplus finite, and continuous unless she tips. `overload` is more than 0 if she'd heel past the
// crew's limit or stall her keel.
internal data Probe { power: F64, motion: Motion, air: AirLoad, surplus: F64, overload: F64 }

internal fn Problem.probe(self, speed: F64, power: F64) -> Probe {
  claim if succeeds { identical(result.power, power) }
  claim if fails { fails :no_convergence }

  Lean { heel, air, is_past_limit } = @heel_search(speed, power).lean()

  // The keel's lift is linear in leeway, so it needs no search.
  (stall, side_force) = (@boat.keel.stall_leeway, air.side_force.abs())
  stall_lift = forces.keel_lift(@boat.keel, Motion { speed, heel, leeway: stall })
  stalls = if side_force < most_stalls * stall_lift { side_force / stall_lift } else { most_stalls }
  motion = Motion { speed, heel, leeway: (stalls * stall).copysign(air.side_force) }

  var overload = overshoot(side_force, stall_lift)
  if is_past_limit {
    righting = curve.at(@boat.hull.righting_moment, @boat.crew.max_heel)
    overload += overshoot(air.moment.abs(), righting)
  }

  surplus = air.drive - forces.water_drag(@boat, motion)
  if not surplus.is_finite() { fail Unsolved.no_convergence }
  Probe { power, motion, air, surplus, overload }
}

internal inline fn Problem.heel_search(self, speed: F64, power: F64) -> HeelSearch {
  HeelSearch { boat: @boat, rig: @rig, power, apparent: @course.apparent(speed) }
}

// Probes a shade slower at the same power, to show which way things are going. It stops at a row of
// resistance, since below that they may go the other way.
internal fn Problem.just_below(self, probe: Probe) -> Probe {
  speed = probe.motion.speed
  @probe(curve.next_row(@boat.hull.resistance, speed, just_below_share * speed), probe.power)
}

// The share by which the greater of drive and drag is over the other. With no drive, she's as far
// from a balance as she can be, even if there's no drag either.
internal fn Probe.imbalance(self) -> F64 {
  (drive, drag) = (@air.drive, @air.drive - @surplus)
  if drive > 0.0 { overshoot(max(drive, drag), min(drive, drag)) } else { 1.0 }
}
