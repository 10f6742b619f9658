// The way into the solver: `fastest` finds one rig's best trim on one course.
//
// She has four unknowns: heel, leeway, speed and power, which is the share of lift that's left
// after easing. The searches for them nest, from the inside out:
//
// 1. A *probe* (problem.stet) fixes both speed and power. heel_search.stet finds the heel that
//    holds her, the side force then gives her leeway, and the drive left over is her *surplus*.
// 2. She *balances* where the surplus is zero. speed_search.stet finds that by varying her speed at
//    one power, and power_search.stet by varying the power at one speed.
// 3. This module makes *trials* of one power after another, each with a speed search, and closes in
//    on the best. sweep.stet then goes through the speeds above that, each with a power search, in
//    case a faster trim lay between two trials.
// 4. Whatever they find has to pass the last check, in balance.stet. The proofs rest on that check,
//    so a change to a search can lose a trim, but can't give one that breaks a limit.
//
// Each search is bracketed, so it needs no first guess, and takes none from another cell.
import ../boat { Boat }
import ../forces { Course }
import ../rig { Rig }
import ./balance { Trim, Unsolved }
import ./problem { Problem }
import ./speed_search { Outcome }
import ./sweep
import ./table_end
import ./tipping

// A power that was tried, and how she does at it.
data Trial { power: F64, outcome: Outcome }

// The first trials cut the range of power into this many even steps. Closing in on one of them
// leaves a thousandth of a step.
const coarse_steps = 6
const halvings = 10

// No sail is eased further than it can be, or asked for more lift than its table gives.
pub spec fn may_ease_to(boat: Boat, rig: Rig, power: F64) -> Bool {
  0.0 <= power <= 1.0 and every hoisted in rig.sails {
    boat.sails.get(hoisted.sail) is some(sail) and sail.min_power <= power
  }
}

// A trial or the sweep gives up on this rig, for this reason.
pub spec fn is_unsolved(boat: Boat, rig: Rig, course: Course, reason: Unsolved) -> Bool {
  (any power: F64 { is_unsolved_at(boat, rig, course, power, reason) })
    or (reason is not :beyond_table
      and any known: Trim? { is_unsolved_above(boat, rig, course, known, reason) })
}

spec fn is_unsolved_above(
  boat: Boat,
  rig: Rig,
  course: Course,
  known: Trim?,
  reason: Unsolved,
) -> Bool {
  _ = sweep.faster_trim(boat, rig, course, known) catch cause {
    return cause == reason and (if reason is :tips { tipping.has_peak(boat) })
  }

  false
}

// The sails can be eased to this power, and the search for her speed there gives up.
spec fn is_unsolved_at(boat: Boat, rig: Rig, course: Course, power: F64, reason: Unsolved) -> Bool {
  _ = speed_search.solve(boat, rig, course, power) catch cause {
    return cause == reason
      and may_ease_to(boat, rig, power)
      and (if reason is :beyond_table { table_end.outruns_table(boat, rig, course, power) })
      and (if reason is :tips { tipping.has_peak(boat) })
  }

  false
}

// Closes in on each trial that does better than its neighbors, and then tries the speeds
// above the best. Returns none if no power is within the limits. It fails if any trial is unsolved,
// since that one might have been the fastest.
pub fn fastest(boat: Boat, rig: Rig, course: Course) -> Trim? {
  claim if succeeds and result is some(trim) {
    may_ease_to(boat, rig, trim.power)
      and balance.is_sound(boat, rig, course, trim.power, trim.motion)
  }

  claim if fails reason { is_unsolved(boat, rig, course, reason) }

  // No trial that gave up is passed over.
  claim if succeeds {
    speed_search.solve never failed and sweep.faster_trim never failed
  }

  step = (1.0 - rig.min_power(boat)) / F64(coarse_steps)
  trials = survey(boat, rig, course, step)
  var best = copy trials[trials.size - 1]
  for at, trial in trials {
    invariant best.is_sound(boat, rig, course)

    neighbors = trials[max(at - 1, 0)..min(at + 2, trials.size)]
    if trial.outcome is :no_drive or neighbors.any(other => other.beats(trial)) { continue }
    var peak = copy trial
    peak.close_in(boat, rig, course, step)
    if peak.beats(best) { best = peak }
  }

  known = best.outcome.motion().map(motion => Trim { power: best.power, motion })
  if sweep.faster_trim(boat, rig, course, known) is some(faster) { return faster }
  speed = try known?.motion.speed

  // With no lift to ease, every power is as fast, and only the trials' last digits chose this one.
  if trim_without_lift(boat, rig, course, speed) is some(full) { return full }

  known
}

// Returns the trim at full power for this speed, if she balances there with no lift to ease.
fn trim_without_lift(boat: Boat, rig: Rig, course: Course, speed: F64) -> Trim? {
  claim if result is some(trim) {
    trim.power == 1.0 and balance.is_sound(boat, rig, course, trim.power, trim.motion)
  }

  problem = Problem { boat, rig, course }
  probe = problem.probe(speed, 1.0) catch _ { return none }
  if rig.has_lift_at(boat, course.apparent(speed).heeled(probe.motion.heel).angle()) { return none }
  if balance.check(problem, probe) is not :passed { return none }
  Trim { power: probe.power, motion: probe.motion }
}

// Tries evenly spaced powers, from the least to full power.
fn survey(boat: Boat, rig: Rig, course: Course, step: F64) -> List<Trial> {
  proved require may_ease_to(boat, rig, 1.0)
  claim if succeeds {
    every trial in result { trial.is_sound(boat, rig, course) }
  }

  claim if succeeds { speed_search.solve never failed }
  claim if fails reason {
    any power: F64 { is_unsolved_at(boat, rig, course, power, reason) }
  }

  full = attempt(boat, rig, course, 1.0)
  var trials = List<Trial>()
  for steps in 0..coarse_steps {
    invariant every trial in trials { trial.is_sound(boat, rig, course) }

    power = rig.min_power(boat) + step * F64(steps)
    if eased(boat, rig, course, power) is some(trial) { trials.push(trial) }
  }

  trials + [full]
}

// Looks for a better power within `coarse_step` of this one.
fn Trial.close_in(edit self, boat: Boat, rig: Rig, course: Course, coarse_step: F64) {
  claim if (old self).is_sound(boat, rig, course) { @is_sound(boat, rig, course) }
  claim if succeeds { speed_search.solve never failed }
  claim if fails reason {
    any power: F64 { is_unsolved_at(boat, rig, course, power, reason) }
  }

  var step = coarse_step
  for _ in 0..halvings {
    step /= 2.0
    center = @power
    @challenge(boat, rig, course, center + step)
    @challenge(boat, rig, course, center - step)
  }
}

spec fn Trial.is_sound(self, boat: Boat, rig: Rig, course: Course) -> Bool {
  may_ease_to(boat, rig, @power)
    and if @outcome.motion() is some(motion) { balance.is_sound(boat, rig, course, @power, motion) }
}

// Changes to this power if the sails can be trimmed to it, and she does better there.
fn Trial.challenge(edit self, boat: Boat, rig: Rig, course: Course, power: F64) {
  claim if (old self).is_sound(boat, rig, course) { @is_sound(boat, rig, course) }
  claim if succeeds { speed_search.solve never failed }
  claim if fails reason { is_unsolved_at(boat, rig, course, power, reason) }

  trial = eased(boat, rig, course, power) else return
  if trial.beats(self) { self = copy trial }
}

// Returns none if the sails can't be eased to this power.
fn eased(boat: Boat, rig: Rig, course: Course, power: F64) -> Trial? {
  claim if succeeds and result is some(trial) { trial.is_sound(boat, rig, course) }
  claim if succeeds { speed_search.solve never failed }
  claim if fails reason { is_unsolved_at(boat, rig, course, power, reason) }

  if not (rig.min_power(boat) <= power < 1.0) { return none }
  attempt(boat, rig, course, power)
}

fn attempt(boat: Boat, rig: Rig, course: Course, power: F64) -> Trial {
  proved require may_ease_to(boat, rig, power)
  claim if succeeds { result.is_sound(boat, rig, course) }
  claim if succeeds { speed_search.solve never failed }
  claim if fails reason { is_unsolved_at(boat, rig, course, power, reason) }

  Trial { power, outcome: speed_search.solve(boat, rig, course, power) }
}

// Ranking the trials that break a limit leads the search into a narrow range of powers that don't.
// Those tie when they all press her to the end of the resistance table, and then less power is the
// way out.
fn Trial.beats(self, other: Trial) -> Bool {
  match (@outcome, other.outcome) {
    (:sailing(motion), _) => {
      other_motion = other.outcome.motion() else return true
      motion.speed > other_motion.speed
        or (motion.speed == other_motion.speed and @power > other.power)
    }
    (:over_limit(excess), :over_limit(other_excess)) => {
      excess < other_excess or (excess == other_excess and @power < other.power)
    }
    (:over_limit(_), :no_drive) => true
    (:over_limit(_), :sailing(_)) | (:no_drive, _) => false
  }
}
