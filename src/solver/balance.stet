// Solves speed, heel and leeway for one rig at one power.
//
// At any trial speed, the heeling moment settles the heel, and the side force then settles the
// leeway. The speed is searched until the drive that's left equals the drag that they cause. Each
// search is bracketed, so it needs no first guess, and takes none from another cell.
import ../boat { Boat }
import ../curve
import ../forces { Course, Motion }
import ../limits
import ../rig { Rig }
import ./excess { excess_of, overshoot }
import ./problem { Probe, Problem }
import ./roots { Sample }
import ./speed_steps
import ./table_end
import ./tipping { Fall }

// Nobody knows how fast she'd go. That's different from knowing that she can't sail.
pub table Unsolved | explanation: Str {
  no_convergence   | "the forces didn't converge"
  tips             | "she would tip past a peak in her stability"
  beyond_table     | "she would outrun the resistance table"
}

// `excess` measures by how much the limits are broken or the drive falls short, which tells a
// search which way to ease.
pub type Outcome = sailing(Motion) | over_limit(excess: F64) | no_drive

pub data Trim { power: F64, motion: Motion }

// An answer is `unsound` if it keeps the limits, but doesn't balance or isn't within her data.
internal type Verdict = passed | over_limit(excess: F64) | unsound

pub fn Outcome.motion(self) -> Motion? {
  match self {
    :sailing(motion) => motion
    :over_limit(_) | :no_drive => none
  }
}

// `short` is the speed at which the drive comes nearest to matching the drag. She's `tipped` if she
// loses her spare drive all at once, by falling past a peak in her righting moment.
type Finding = steady(speed: F64) | short(Probe) | tipped(Fall) | nothing

pub spec fn is_sound(boat: Boat, rig: Rig, course: Course, power: F64, motion: Motion) -> Bool {
  is_allowed(boat, rig, course, motion)
    and curve.covers(boat.hull.resistance, motion.speed)
    and forces.is_balanced(boat, rig, course, power, motion)
}

internal spec fn is_allowed(boat: Boat, rig: Rig, course: Course, motion: Motion) -> Bool {
  rig.combination < boat.combinations.size
    and limits.may_carry(boat, boat.combinations[rig.combination], course, motion)
    and motion.leeway.abs() <= boat.keel.stall_leeway
    and rig.sets_at(boat, course.apparent(motion.speed).heeled(motion.heel).angle())
}

// The last check on an answer. None is given unless it passes, whatever the searches did.
internal fn check(problem: Problem, probe: Probe) -> Verdict {
  claim if result is :passed {
    is_sound(problem.boat, problem.rig, problem.course, probe.power, probe.motion)
      and problem.rig.min_power(problem.boat) <= probe.power <= 1.0
  }

  if excess_of(problem, probe) is some(excess) { return :over_limit(excess) }
  Problem { boat, rig, course } = problem
  passes = rig.min_power(boat) <= probe.power <= 1.0
    and curve.covers(boat.hull.resistance, probe.motion.speed)
    and forces.is_balanced(boat, rig, course, probe.power, probe.motion)
  if passes { :passed } else { :unsound }
}

// A hull with a hump in its resistance may balance at several speeds. This returns the fastest one
// that's stable and within the limits.
pub fn solve(boat: Boat, rig: Rig, course: Course, power: F64) -> Outcome {
  claim if succeeds and result.motion() is some(motion) {
    is_sound(boat, rig, course, power, motion)
  }

  claim (fails :beyond_table) == table_end.outruns_table(boat, rig, course, power)
  claim if fails :tips { tipping.has_peak(boat) }

  problem = Problem { boat, rig, course }
  var outcome: Outcome = :no_drive
  var current = problem.probe(curve.end(boat.hull.resistance), power), faster = current
  if current.surplus > 0.0 or table_end.may_pick_up(problem, current) {
    if not table_end.is_ruled_out_for_good(problem, current) { fail Unsolved.beyond_table }
    if excess_of(problem, current) is some(excess) { outcome = :over_limit(excess) }
  }

  while current.motion.speed > 0.0 {
    slower = speed_steps.step_down(problem, current)
    match search_near(problem, slower, current, faster) {
      :steady(speed) => {
        steady = problem.probe(speed, power)
        match check(problem, steady) {
          :passed => return :sailing(steady.motion)
          :over_limit(excess) => outcome = nearer_miss(outcome, excess)
          :unsound => fail Unsolved.no_convergence
        }
      }
      :short(peak) => {
        shortfall = overshoot(forces.water_drag(boat, peak.motion), max(peak.air.drive, 0.0))
        outcome = nearer_miss(outcome, shortfall + (excess_of(problem, peak) else 0.0))
      }
      :tipped(fall) => {
        // She may settle at her new heel, at less than this speed. If she can be eased, it's for
        // the search by speed to say whether that matters.
        excess = excess_of(problem, fall.to)
        if excess is none and power <= rig.min_power(boat) { fail fall.reason(boat) }
        outcome = nearer_miss(outcome, excess else 0.0)
      }
      :nothing => {}
    }

    (faster, current) = (current, slower)
  }

  outcome
}

// Returns the trim at full power for this speed, if she balances there with no lift to ease.
pub fn trim_without_lift(boat: Boat, rig: Rig, course: Course, speed: F64) -> Trim? {
  claim if result is some(trim) {
    trim.power == 1.0 and is_sound(boat, rig, course, trim.power, trim.motion)
  }

  problem = Problem { boat, rig, course }
  probe = problem.probe(speed, 1.0) catch _ { return none }
  if rig.has_lift_at(boat, course.apparent(speed).heeled(probe.motion.heel).angle()) { return none }
  if check(problem, probe) is not :passed { return none }
  Trim { power: probe.power, motion: probe.motion }
}

fn nearer_miss(outcome: Outcome, excess: F64) -> Outcome {
  :over_limit(if outcome is :over_limit(least) { min(least, excess) } else { excess })
}

// Looks for a stable balance among three trials in a row: one that she'd speed up to from below.
fn search_near(problem: Problem, slower: Probe, current: Probe, faster: Probe) -> Finding {
  claim if fails { fails :no_convergence }

  if current.surplus > 0.0 { return search_trough(problem, slower, current, faster) }
  if slower.surplus > 0.0 { return search_between(problem, slower, current) }

  // When she's pinching, the speeds with drive to spare may all lie between two trials.
  if current.surplus < max(slower.surplus, faster.surplus) { return :nothing }
  peak = peak(problem, slower.motion.speed, current, faster.motion.speed, 1.0)
  if peak.surplus > 0.0 { search_between(problem, peak, faster) } else { :short(peak) }
}

// Where resistance levels off, she may have drive to spare at every trial, and too little beside
// the one where she has least.
fn search_trough(problem: Problem, slower: Probe, current: Probe, faster: Probe) -> Finding {
  if current.surplus >= slower.surplus or current.surplus > faster.surplus { return :nothing }
  trough = peak(problem, slower.motion.speed, current, faster.motion.speed, -1.0)
  if trough.surplus > 0.0 { :nothing } else { search_between(problem, slower, trough) }
}

// Climbs from `start` to the most surplus between two speeds, or with a `sign` of -1, the least.
fn peak(problem: Problem, low: F64, start: Probe, high: F64, sign: F64) -> Probe {
  // Only the rows of a fine table bring trials this close, and then the peak is at a row.
  if high - low < 2.0 * speed_steps.least_step * low { return start }
  sample = Sample { x: start.motion.speed, y: sign * start.surplus }
  problem.probe(
    roots.peak(low, sample, high, speed => sign * problem.probe(speed, start.power).surplus).x,
    start.power,
  )
}

// Finds where the spare drive runs out. She has some at `slower`, and none at `faster`.
fn search_between(problem: Problem, slower: Probe, faster: Probe) -> Finding {
  power = slower.power
  speed = roots.find(
    Sample { x: slower.motion.speed, y: slower.surplus },
    Sample { x: faster.motion.speed, y: faster.surplus },
    1e-7 * slower.air.drive,
    trial => problem.probe(trial, power).surplus,
  ) catch roots.NoConvergence(jump) {
    return :tipped(tipping.fall_at(jump.near, trial => problem.probe(trial, power)))
  }

  :steady(speed)
}
