// Finds how far to ease one rig.
import ./balance { Outcome, Unsolved }
import ./boat { Boat }
import ./forces { Course, Motion }
import ./rig { Rig }

pub data Trim { power: F64, motion: Motion }

data Trial { power: F64, outcome: Outcome }

const coarse_steps = 6
const halvings = 10
const planing_halvings = 13  // As fine as the coarse steps and the halvings together.

// No sail is eased further than it can be, or asked for more lift than its table gives.
pub spec fn may_ease_to(boat: Boat, rig: Rig, power: F64) -> Bool {
  0.0 <= power <= 1.0 and every hoisted in rig.sails {
    boat.sails.get(hoisted.sail) is some(sail) and sail.min_power <= power
  }
}

// The sails can be eased to this power, and the search for her speed there gives up.
pub spec fn is_unsolved_at(
  boat: Boat,
  rig: Rig,
  course: Course,
  power: F64,
  reason: Unsolved,
) -> Bool {
  _ = balance.solve(boat, rig, course, power) catch cause {
    return cause == reason
      and may_ease_to(boat, rig, power)
      and (if reason is :beyond_table { balance.outruns_table(boat, rig, course, power) })
  }

  false
}

// Tries evenly spaced powers, and then closes in on the best. Returns none if no power is within
// the limits. It fails if any trial is unsolved, since that one might have been the fastest.
pub fn fastest(boat: Boat, rig: Rig, course: Course) -> Trim? {
  claim if succeeds and result is some(trim) {
    may_ease_to(boat, rig, trim.power)
      and balance.is_sound(boat, rig, course, trim.power, trim.motion)
  }

  claim if fails reason {
    any power: F64 { is_unsolved_at(boat, rig, course, power, reason) }
  }

  min_power = rig.min_power(boat)
  var best = Trial { power: 1.0, outcome: balance.solve(boat, rig, course, 1.0) }
  var step = (1.0 - min_power) / F64(coarse_steps)
  for steps in 0..coarse_steps {
    _ = best.challenge(boat, rig, course, min_power + step * F64(steps))
  }

  if best.outcome is :no_drive { return none }

  for _ in 0..halvings {
    invariant best.is_sound(boat, rig, course)

    step /= 2.0
    center = best.power
    _ = best.challenge(boat, rig, course, center + step)
    _ = best.challenge(boat, rig, course, center - step)
  }

  if best.outcome is :held_back(_) { best.ease_to_plane(boat, rig, course) }
  motion = best.outcome.motion() else return none
  Trim { power: best.power, motion }
}

// She's below a hump, since planing would break a limit. With less power she may plane within the
// limits, though only over a narrow range. That range ends where she's first held back.
fn Trial.ease_to_plane(edit self, boat: Boat, rig: Rig, course: Course) {
  claim if (old self).is_sound(boat, rig, course) { @is_sound(boat, rig, course) }
  claim if fails reason {
    any power: F64 { is_unsolved_at(boat, rig, course, power, reason) }
  }

  var low = rig.min_power(boat), high = @power
  for _ in 0..planing_halvings {
    middle = (low + high) / 2.0
    if @challenge(boat, rig, course, middle) is some(:held_back(_)) {
      high = middle
    } else {
      low = middle
    }
  }
}

spec fn Trial.is_sound(self, boat: Boat, rig: Rig, course: Course) -> Bool {
  may_ease_to(boat, rig, @power)
    and if @outcome.motion() is some(motion) { balance.is_sound(boat, rig, course, @power, motion) }
}

// Returns how she does at this power, or none if the sails can't be trimmed to it.
fn Trial.challenge(edit self, boat: Boat, rig: Rig, course: Course, power: F64) -> Outcome? {
  claim if (old self).is_sound(boat, rig, course) { @is_sound(boat, rig, course) }
  claim if fails reason { is_unsolved_at(boat, rig, course, power, reason) }

  if not (rig.min_power(boat) <= power < 1.0) { return none }
  outcome = balance.solve(boat, rig, course, power)
  if is_better(outcome, @outcome) { self = Trial { power, outcome } }
  outcome
}

// Ranking the trials that break a limit leads the search into a narrow range of powers that don't.
fn is_better(outcome: Outcome, other: Outcome) -> Bool {
  match (outcome, other) {
    (:sailing(motion) | :held_back(motion), _) => {
      other_motion = other.motion() else return true
      motion.speed > other_motion.speed
    }
    (:over_limit(excess), :over_limit(other_excess)) => excess < other_excess
    (:over_limit(_), :no_drive) => true
    (:over_limit(_), :sailing(_) | :held_back(_)) | (:no_drive, _) => false
  }
}
