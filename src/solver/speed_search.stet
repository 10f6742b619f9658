// Varies her speed, at one power, until drive and drag balance. It works down from the end of the
// resistance table, so it meets the fastest balance first.
import ../boat { Boat }
import ../curve
import ../forces { Course, Motion }
import ../rig { Rig }
import ./balance { Unsolved }
import ./excess { excess_of, overshoot }
import ./problem { Probe, Problem }
import ./roots { Sample }
import ./speed_steps
import ./table_end
import ./tipping { Fall }

// Drive and drag have to agree to this share, which is well within what the last check allows.
const balance_tolerance = 1e-7

// `excess` measures by how much the limits are broken or the drive falls short, which tells a
// search which way to ease.
internal type Outcome = sailing(Motion) | over_limit(excess: F64) | no_drive

internal fn Outcome.motion(self) -> Motion? {
  match self {
    :sailing(motion) => motion
    :over_limit(_) | :no_drive => none
  }
}

// `short` is where the drive comes nearest to matching the drag. She's `tipped` if she loses her
// spare drive all at once, as her heel jumps.
type Finding = steady(speed: F64) | short(Probe) | tipped(Fall) | nothing

// A hull with a hump in its resistance may balance at several speeds. This returns the fastest one
// that's stable and within the limits.
internal fn solve(boat: Boat, rig: Rig, course: Course, power: F64) -> Outcome {
  claim if succeeds and result.motion() is some(motion) {
    balance.is_sound(boat, rig, course, power, motion)
  }

  claim (fails :beyond_table) == table_end.outruns_table(boat, rig, course, power)
  claim if fails :tips { tipping.has_peak(boat) }

  problem = Problem { boat, rig, course }
  var outcome: Outcome = :no_drive
  var current = problem.probe(curve.end(boat.hull.resistance), power), faster = current
  if current.surplus > 0.0 or table_end.may_pick_up(problem, current) {
    if not table_end.is_ruled_out_for_good(problem, current) { fail Unsolved.beyond_table }
    if excess_of(problem, current) is some(excess) { outcome = :over_limit(excess) }
  }

  while current.motion.speed > 0.0 {
    slower = speed_steps.step_down(problem, current)
    match search_near(problem, slower, current, faster) {
      :steady(speed) => {
        steady = problem.probe(speed, power)
        match balance.check(problem, steady) {
          :passed => return :sailing(steady.motion)
          :over_limit(excess) => outcome = nearer_miss(outcome, excess)
          :unsound => fail Unsolved.no_convergence
        }
      }
      :short(peak) => {
        shortfall = overshoot(forces.water_drag(boat, peak.motion), max(peak.air.drive, 0.0))
        outcome = nearer_miss(outcome, shortfall + (excess_of(problem, peak) else 0.0))
      }
      :tipped(fall) => {
        // She may settle at her new heel, at less than this speed. If she can be eased, it's for
        // the sweep to say whether that matters.
        excess = excess_of(problem, fall.to)
        if excess is none and power <= rig.min_power(boat) { fail fall.reason(boat) }
        outcome = nearer_miss(outcome, excess else 0.0)
      }
      :nothing => {}
    }

    (faster, current) = (current, slower)
  }

  outcome
}

fn nearer_miss(outcome: Outcome, excess: F64) -> Outcome {
  :over_limit(if outcome is :over_limit(least) { min(least, excess) } else { excess })
}

// Looks for a stable balance among three probes in a row: one that she'd speed up to from below.
fn search_near(problem: Problem, slower: Probe, current: Probe, faster: Probe) -> Finding {
  claim if fails { fails :no_convergence }

  if current.surplus > 0.0 { return search_trough(problem, slower, current, faster) }
  if slower.surplus > 0.0 { return balancing_speed(problem, slower, current) }
  search_peak(problem, slower, current, faster)
}

// When she's pinching, the speeds with drive to spare may all lie between two probes.
fn search_peak(problem: Problem, slower: Probe, current: Probe, faster: Probe) -> Finding {
  if current.surplus < max(slower.surplus, faster.surplus) { return :nothing }
  if are_crowded(slower, faster) { return :short(current) }
  top = roots.peak(slower.motion.speed, sample(current), faster.motion.speed, speed => {
    problem.probe(speed, current.power).surplus
  })

  peak = problem.probe(top.x, current.power)
  if peak.surplus > 0.0 { balancing_speed(problem, peak, faster) } else { :short(peak) }
}

// Where resistance levels off, she may have drive to spare at every probe, and too little beside
// the one where she has least.
fn search_trough(problem: Problem, slower: Probe, current: Probe, faster: Probe) -> Finding {
  if current.surplus >= slower.surplus or current.surplus > faster.surplus { return :nothing }
  if are_crowded(slower, faster) { return :nothing }
  bottom = roots.trough(slower.motion.speed, sample(current), faster.motion.speed, speed => {
    problem.probe(speed, current.power).surplus
  })

  trough = problem.probe(bottom.x, current.power)
  if trough.surplus > 0.0 { :nothing } else { balancing_speed(problem, slower, trough) }
}

// These are two steps apart. Only the rows of a fine table bring them closer than two of the least
// steps, and then any peak or trough is at the row between them.
fn are_crowded(slower: Probe, faster: Probe) -> Bool {
  faster.motion.speed - slower.motion.speed < 2.0 * speed_steps.least_step * slower.motion.speed
}

// Finds where the spare drive runs out. She has some at `slower`, and none at `faster`.
fn balancing_speed(problem: Problem, slower: Probe, faster: Probe) -> Finding {
  (power, tolerance) = (slower.power, balance_tolerance * slower.air.drive)
  root = roots.find(sample(slower), sample(faster), tolerance, speed => {
    problem.probe(speed, power).surplus
  }) catch roots.NoConvergence(stop) {
    return :tipped(tipping.fall_at(stop.near, speed => problem.probe(speed, power)))
  }

  :steady(root)
}

fn sample(probe: Probe) -> Sample { Sample { x: probe.motion.speed, y: probe.surplus } }
