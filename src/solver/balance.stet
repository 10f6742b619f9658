// Solves speed, heel and leeway for one rig at one power.
//
// At any trial speed, the heeling moment settles the heel, and the side force then settles the
// leeway. The speed is searched until the drive that's left equals the drag that they cause. Each
// search is bracketed, so it needs no first guess, and takes none from another cell.
part sweep

import ../boat { Boat }
import ../curve { Row }
import ../forces { AirLoad, Course, Motion }
import ../limits
import ../rig { Rig }
import ./heel_search { HeelSearch, Lean }
import ./roots { Sample }

// Nobody knows how fast she'd go. That's different from knowing that she can't sail.
pub table Unsolved | explanation: Str {
  no_convergence   | "the forces didn't converge"
  tips             | "she would tip past a peak in her stability"
  beyond_table     | "she would outrun the resistance table"
}

// `excess` measures by how much the limits are broken or the drive falls short, which tells a
// search which way to ease.
pub type Outcome = sailing(Motion) | over_limit(excess: F64) | no_drive

pub data Trim { power: F64, motion: Motion }

pub fn Outcome.motion(self) -> Motion? {
  match self {
    :sailing(motion) => motion
    :over_limit(_) | :no_drive => none
  }
}

// Each trial speed is less than the one before by a share in this range, until she has all but
// stopped.
const least_step = 0.002
const most_step = 0.1
const slowest_trial = 0.1
const hair = 1e-9

// For each 1% of speed, her drive is taken to change by no more than this percentage.
const steepest_drive = 8.0

data Problem { boat: read Boat, rig: read Rig, course: Course, power: F64 }

// The boat held at one speed. Heel and leeway are capped, which keeps `surplus` finite, and
// continuous unless she tips. `overload` is more than 0 if she'd heel past the crew's limit or
// stall her keel.
data Probe { motion: Motion, air: AirLoad, surplus: F64, overload: F64 }

// `short` is the speed at which the drive comes nearest to matching the drag. She's `tipped` if she
// loses her spare drive all at once, by falling past a peak in her righting moment.
type Finding = steady(Probe) | short(Probe) | tipped(Fall) | nothing

// Her heel jumps `from` that many degrees, to either side, and leaves her as `to`.
data Fall { from: F64, to: Probe }

pub spec fn is_sound(boat: Boat, rig: Rig, course: Course, power: F64, motion: Motion) -> Bool {
  is_allowed(boat, rig, course, motion)
    and curve.covers(boat.hull.resistance, motion.speed)
    and forces.is_balanced(boat, rig, course, power, motion)
}

spec fn is_allowed(boat: Boat, rig: Rig, course: Course, motion: Motion) -> Bool {
  rig.combination < boat.combinations.size
    and limits.may_carry(boat, boat.combinations[rig.combination], course, motion)
    and motion.leeway.abs() <= boat.keel.stall_leeway
    and rig.sets_at(boat, course.apparent(motion.speed).heeled(motion.heel).angle())
}

// Held at the last speed in the resistance table, she has drive to spare, or may have some beyond
// it, and might go faster.
pub spec fn outruns_table(boat: Boat, rig: Rig, course: Course, power: F64) -> Bool {
  problem = Problem { boat, rig, course, power }
  top = problem.probe(curve.end(boat.hull.resistance)) catch _ { return false }
  is_ruled_out = problem.is_ruled_out_for_good(top) catch _ { return false }
  not is_ruled_out and (top.surplus > 0.0 or (problem.may_pick_up(top) catch _ { false }))
}

// Her righting moment falls from one row to the next, starting short of the heel limit.
pub spec fn has_peak(boat: Boat) -> Bool {
  rows = boat.hull.righting_moment
  any at in 1..rows.size {
    rows[at].1 < rows[at - 1].1 and rows[at - 1].0 < boat.crew.max_heel
  }
}

// A hull with a hump in its resistance may balance at several speeds. This returns the fastest one
// that's stable and within the limits.
pub fn solve(boat: Boat, rig: Rig, course: Course, power: F64) -> Outcome {
  claim if succeeds and result.motion() is some(motion) {
    is_sound(boat, rig, course, power, motion)
  }

  claim (fails :beyond_table) == outruns_table(boat, rig, course, power)
  claim if fails :tips { has_peak(boat) }

  problem = Problem { boat, rig, course, power }
  var outcome: Outcome = :no_drive
  var current = problem.probe(curve.end(boat.hull.resistance)), faster = current
  if current.surplus > 0.0 or problem.may_pick_up(current) {
    if not problem.is_ruled_out_for_good(current) { fail Unsolved.beyond_table }
    if problem.excess(current) is some(excess) { outcome = :over_limit(excess) }
  }

  while current.motion.speed > 0.0 {
    slower = problem.step_down(current)
    match problem.search_near(slower, current, faster) {
      :steady(steady) => if problem.excess(steady) is some(excess) {
        outcome = nearer_miss(outcome, excess)
      } else if problem.has_converged(steady.motion) {
        return :sailing(steady.motion)
      } else {
        fail Unsolved.no_convergence
      }
      :short(peak) => {
        shortfall = overshoot(forces.water_drag(boat, peak.motion), max(peak.air.drive, 0.0))
        outcome = nearer_miss(outcome, shortfall + (problem.excess(peak) else 0.0))
      }
      :tipped(fall) => {
        // She may settle at her new heel, at less than this speed. If she can be eased, it's for
        // the search by speed to say whether that matters.
        excess = problem.excess(fall.to)
        if excess is none and power <= rig.min_power(boat) { fail fall.reason(boat) }
        outcome = nearer_miss(outcome, excess else 0.0)
      }
      :nothing => {}
    }

    (faster, current) = (current, slower)
  }

  outcome
}

// Returns the trim at full power for this speed, if she balances there with no lift to ease.
pub fn trim_without_lift(boat: Boat, rig: Rig, course: Course, speed: F64) -> Trim? {
  claim if result is some(trim) {
    trim.power == 1.0 and is_sound(boat, rig, course, trim.power, trim.motion)
  }

  full = Problem { boat, rig, course, power: 1.0 }
  probe = full.probe(speed) catch _ { return none }
  if rig.has_lift_at(boat, course.apparent(speed).heeled(probe.motion.heel).angle()) { return none }
  if not (full.excess(probe) is none and full.has_converged(probe.motion)) { return none }
  Trim { power: full.power, motion: probe.motion }
}

// No answer is given unless it passes this, whatever the searches did.
fn Problem.has_converged(self, motion: Motion) -> Bool {
  curve.covers(@boat.hull.resistance, motion.speed)
    and forces.is_balanced(@boat, @rig, @course, @power, motion)
}

fn nearer_miss(outcome: Outcome, excess: F64) -> Outcome {
  :over_limit(if outcome is :over_limit(least) { min(least, excess) } else { excess })
}

// Only her keel's drag holds her back, and that falls with speed. So although she's short of drive
// here, she may have enough further on.
fn Problem.may_pick_up(self, probe: Probe) -> Bool {
  hull_drag = forces.water_drag(@boat, Motion { ..probe.motion, leeway: 0.0 })
  probe.air.drive > hull_drag
    and (probe.motion.leeway.abs() > @boat.keel.stall_leeway
      or probe.surplus > @just_below(probe).surplus)
}

// With the apparent wind ahead of the beam, more speed only makes it blow harder, and from further
// ahead. That needn't heel her more, since an eased sail's drag falls as the wind draws ahead. Any
// other limit that's broken at the end of the resistance table might be kept beyond it.
fn Problem.is_ruled_out_for_good(self, probe: Probe) -> Bool {
  apparent = @course.apparent(probe.motion.speed)
  combination = @boat.combinations[@rig.combination]
  apparent.ahead > 0.0
    and (apparent.angle() < @rig.closest_angle(@boat)
      or not limits.may_carry(@boat, combination, @course, probe.motion)
      or (@heel_search(probe.motion.speed).lean().is_past_limit
        and probe.air.moment.abs() >= @just_below(probe).air.moment.abs()))
}

// Shows which way things are going at a probe. Below a row of resistance they may go the other way.
fn Problem.just_below(self, probe: Probe) -> Probe {
  speed = probe.motion.speed
  @probe(curve.next_row(@boat.hull.resistance, speed, 0.9999 * speed))
}

fn Problem.step_down(self, from: Probe) -> Probe {
  speed = from.motion.speed
  var slower = @probe(next_trial_speed(@boat, speed, from.imbalance()))
  if speed <= slowest_trial { return slower }
  while @is_too_long(slower, from) { slower = @probe((slower.motion.speed + speed) / 2.0) }
  slower
}

// A long step that crosses one balance may have crossed three, and the fastest has to be met first.
// If her heel jumps or a sail stalls within a step, how she did at the faster end says nothing of
// the slower side.
fn Problem.is_too_long(self, slower: Probe, faster: Probe) -> Bool {
  step = 1.0 - slower.motion.speed / faster.motion.speed
  if faster.surplus <= 0.0 < slower.surplus and step > 0.03 { return true }
  step > max(slower.imbalance() / 4.0, least_step)
    and (is_jump(slower, faster) or @rig.stalls_between(@boat, faster.air.angle, slower.air.angle))
}

// Her heel differs by so much that she may have tipped in between.
fn is_jump(one: Probe, other: Probe) -> Bool { (one.motion.heel - other.motion.heel).abs() > 5.0 }

// `miss` is how far she is from a balance at `speed`, as a share. The nearer she is, the shorter
// the step, down to `shortest`, since drive and drag may then cross more than once.
//
// A hump in resistance, or the dip after it, may hide a balance between two trials. So a row isn't
// stepped over if resistance falls to it or from it, or starts or stops leveling off there, unless
// it's too like this speed to make up the miss. In a measured table, most such rows are.
fn next_trial_speed(boat: Boat, speed: F64, miss: F64, shortest: F64 = least_step) -> F64 {
  step = (miss / 2.0).clamp(shortest, most_step)
  stepped = if speed > slowest_trial { speed * (1.0 - step) } else { 0.0 }
  rows = boat.hull.resistance
  resistance = curve.at(rows, speed)
  for at in reverse 1..rows.partition_point(row => row.0 < speed) {
    if rows[at].0 <= stepped { break }
    (below, row, above) = (rows[at - 1], rows[at], rows[at + 1])
    if row.1 < below.1 or above.1 < row.1 or is_level(below, row) != is_level(row, above) {
      change = overshoot(max(row.1, resistance), min(row.1, resistance))
      if change + steepest_drive * (1.0 - row.0 / speed) >= miss { return row.0 }
    }
  }

  stepped
}

// Resistance grows clearly less than in proportion to speed, so the drive may gain on it.
fn is_level(slower: Row, faster: Row) -> Bool {
  (faster.1 - slower.1) * slower.0 < 0.9 * slower.1 * (faster.0 - slower.0)
}

// Looks for a stable balance among three trials in a row: one that she'd speed up to from below.
fn Problem.search_near(self, slower: Probe, current: Probe, faster: Probe) -> Finding {
  claim if fails { fails :no_convergence }

  if current.surplus > 0.0 { return @search_trough(slower, current, faster) }
  if slower.surplus > 0.0 { return @search_between(slower, current) }

  // When she's pinching, the speeds with drive to spare may all lie between two trials.
  if current.surplus < max(slower.surplus, faster.surplus) { return :nothing }
  peak = @peak(slower.motion.speed, current, faster.motion.speed, 1.0)
  if peak.surplus > 0.0 { @search_between(peak, faster) } else { :short(peak) }
}

// Where resistance levels off, she may have drive to spare at every trial, and too little beside
// the one where she has least.
fn Problem.search_trough(self, slower: Probe, current: Probe, faster: Probe) -> Finding {
  if current.surplus >= slower.surplus or current.surplus > faster.surplus { return :nothing }
  trough = @peak(slower.motion.speed, current, faster.motion.speed, -1.0)
  if trough.surplus > 0.0 { :nothing } else { @search_between(slower, trough) }
}

// The share by which the greater of drive and drag is over the other. With no drive, she's as far
// from a balance as she can be, even if there's no drag either.
fn Probe.imbalance(self) -> F64 {
  (drive, drag) = (@air.drive, @air.drive - @surplus)
  if drive > 0.0 { overshoot(max(drive, drag), min(drive, drag)) } else { 1.0 }
}

// Climbs from `start` to the most surplus between two speeds, or with a `sign` of -1, the least.
fn Problem.peak(self, low: F64, start: Probe, high: F64, sign: F64) -> Probe {
  // Only the rows of a fine table bring trials this close, and then the peak is at a row.
  if high - low < 2.0 * least_step * low { return start }
  sample = Sample { x: start.motion.speed, y: sign * start.surplus }
  @probe(roots.peak(low, sample, high, speed => sign * @probe(speed).surplus).x)
}

// Finds where the spare drive runs out. She has some at `slower`, and none at `faster`.
fn Problem.search_between(self, slower: Probe, faster: Probe) -> Finding {
  speed = roots.find(
    Sample { x: slower.motion.speed, y: slower.surplus },
    Sample { x: faster.motion.speed, y: faster.surplus },
    1e-7 * slower.air.drive,
    trial => @probe(trial).surplus,
  ) catch roots.NoConvergence(jump) {
    return :tipped(fall_between(@probe(jump.near - hair), @probe(jump.near + hair)))
  }

  :steady(@probe(speed))
}

// The probes are a hair apart. It fails if her heel doesn't jump between them, since nothing else
// explains a search that stopped there.
fn fall_between(one: Probe, other: Probe) -> Fall {
  jump = other.motion.heel.abs() - one.motion.heel.abs()
  if jump.abs() <= 0.001 { fail Unsolved.no_convergence }
  (before, after) = if jump > 0.0 { (one, other) } else { (other, one) }
  Fall { from: before.motion.heel.abs(), to: after }
}

// A steep step in a sail's table can make her heel jump too, and then her stability isn't to blame.
fn Fall.reason(self, boat: Boat) -> Unsolved {
  rows = boat.hull.righting_moment
  passes_peak = any at in 1..rows.size {
    rows[at].1 < rows[at - 1].1 and @from < rows[at].0 and rows[at - 1].0 < @to.motion.heel.abs()
  }

  if passes_peak { :tips } else { :no_convergence }
}

// Returns none if she may sail like this.
fn Problem.excess(self, probe: Probe) -> F64? {
  claim if result is none { is_allowed(@boat, @rig, @course, probe.motion) }

  motion = probe.motion
  apparent = @course.apparent(motion.speed)
  angle = apparent.heeled(motion.heel).angle()
  keeps_limits = probe.overload == 0.0
    and limits.may_carry(@boat, @boat.combinations[@rig.combination], @course, motion)
    and motion.leeway.abs() <= @boat.keel.stall_leeway
    and @rig.sets_at(@boat, angle)
  if keeps_limits { return none }

  var excess = probe.overload + @rig.degrees_off_tables(@boat, angle).to_radians()
  for hoisted in @rig.sails {
    if @boat.sails[hoisted.sail].max_apparent_wind is some(limit) {
      excess += overshoot(apparent.speed(), limit)
    }
  }

  excess
}

fn Problem.probe(self, speed: F64) -> Probe {
  claim if fails { fails :no_convergence }

  Lean { heel, air, is_past_limit } = @heel_search(speed).lean()

  // The keel's lift is linear in leeway, so it needs no search. Stopping the leeway makes a false
  // rise in surplus, which would hide a real peak beside it, so that's done well past the stall.
  stall = @boat.keel.stall_leeway
  stall_lift = forces.keel_lift(@boat.keel, Motion { speed, heel, leeway: stall })
  share = if air.side_force.abs() < 2.0 * stall_lift {
    air.side_force.abs() / stall_lift
  } else {
    2.0
  }

  motion = Motion { speed, heel, leeway: (share * stall).copysign(air.side_force) }

  var overload = overshoot(air.side_force.abs(), stall_lift)
  if is_past_limit {
    righting = curve.at(@boat.hull.righting_moment, @boat.crew.max_heel)
    overload += overshoot(air.moment.abs(), righting)
  }

  surplus = air.drive - forces.water_drag(@boat, motion)
  if not surplus.is_finite() { fail Unsolved.no_convergence }
  Probe { motion, air, surplus, overload }
}

fn Problem.heel_search(self, speed: F64) -> HeelSearch {
  HeelSearch { boat: @boat, rig: @rig, power: @power, apparent: @course.apparent(speed) }
}

// The share of a load that's over its limit.
fn overshoot(load: F64, limit: F64) -> F64 {
  if load > limit { 1.0 - limit / load } else { 0.0 }
}
