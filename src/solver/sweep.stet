// Searches the other way around: it picks a speed, and solves for the power that holds it.
//
// Where resistance levels off, a hair more power gives much more speed. The trims that keep the
// limits there may all lie between two trial powers, but they span a wide range of speeds.
part of balance

const power_steps = 6
const least_power_step = 1e-4
const speed_halvings = 10

// Keeps the steps from getting as short as in `solve`, since each costs more.
const least_sweep_step = 0.01
const least_gain = 0.002  // In knots. The search over powers comes about this close.

// How she does at one speed, at her best power. She's `unsteady` if she balances within the limits,
// but would speed up or slow down from there. She's `tipped` if her heel jumps past a balance, and
// stays within the limits. `miss` is how far she is from any of those.
type Hold = steady(Trim) | tipped(Fall) | unsteady | out_of_reach(miss: F64)

spec fn Hold.keeps_heel_limit(self, boat: Boat) -> Bool {
  if self is :tipped(fall) { fall.to.motion.heel.abs() <= boat.crew.max_heel }
}

// Returns the fastest trim that it finds, if that beats the one that's `known`.
pub fn faster_trim(boat: Boat, rig: Rig, course: Course, known: Trim?) -> Trim? {
  claim if succeeds and result is some(trim) {
    is_sound(boat, rig, course, trim.power, trim.motion)
      and rig.min_power(boat) <= trim.power <= 1.0
  }

  claim never (fails :beyond_table)
  claim if fails :tips { tipping.has_peak(boat) }

  problem = Problem { boat, rig, course }
  swept = sweep(problem, (known?.motion.speed else 0.0) + least_gain)
  trim = try (at_wind_limit(problem, swept else known) else swept)

  probe = problem.probe(trim.motion.speed, trim.power)
  if check(problem, probe) is not :passed { fail Unsolved.no_convergence }
  Trim { power: trim.power, motion: probe.motion }
}

// A search stops a different hair short of an apparent wind limit for each rig, and those hairs
// mustn't pick the winner. So this tries the very speed that the limit allows. If that's just past
// a hump in resistance, she's held at the hump's top row, and the search stopped short of that.
fn at_wind_limit(problem: Problem, found: Trim?) -> Trim? {
  most = try problem.course.most_speed(problem.rig.max_apparent_wind(problem.boat))
  if not curve.covers(problem.boat.hull.resistance, most) { return none }
  if hold(problem, most, near: found?.power) is :steady(trim) { return trim }

  Trim { power, motion } = try found
  row = curve.next_row(problem.boat.hull.resistance, motion.speed, most)
  if row >= min(motion.speed + 2.0 * least_gain, most) { return none }
  if hold(problem, row, near: power) is :steady(trim) { trim } else { none }
}

fn sweep(problem: Problem, lowest: F64) -> Trim? {
  floor = max(lowest, speed_steps.slowest_speed)
  var speed = curve.end(problem.boat.hull.resistance), faster = speed, was_out_of_reach = true
  while speed >= floor {
    hold = hold(problem, speed)
    is_promising = hold is :steady(_) | :tipped(_) or (hold is :unsteady and was_out_of_reach)
    if is_promising and press(problem, speed, faster, hold) is some(trim) { return trim }

    if speed == floor { break }
    was_out_of_reach = hold is :out_of_reach(_)
    miss = if hold is :out_of_reach(share) { share } else { 0.0 }
    (faster, speed) =
      (speed, max(speed_steps.next_speed(problem.boat, speed, miss, least_sweep_step), floor))
  }

  none
}

// Closes in on the most speed that she can hold between two. `start` is how she does at the slower.
//
// If she tips, she may settle at her new heel. That's unsolved, unless a steady trim is as fast.
fn press(problem: Problem, slower: F64, faster: F64, start: Hold) -> Trim? {
  proved require start.keeps_heel_limit(problem.boat)
  claim never (fails :beyond_table)
  claim if fails :tips { tipping.has_peak(problem.boat) }

  var low = slower, high = faster, best: Trim? = none, falls = List<Fall>()
  for halving in 0..speed_halvings + 1 {
    invariant every fall in falls { fall.to.motion.heel.abs() <= problem.boat.crew.max_heel }

    speed = if halving == 0 { slower } else { (low + high) / 2.0 }
    hold = if halving == 0 { start } else { hold(problem, speed) }
    if hold is :tipped(fall) { falls.push(fall) }
    match hold {
      :steady(trim) => (low, best) = (speed, trim)
      :tipped(_) | :unsteady if best is none => low = speed
      :tipped(_) | :unsteady | :out_of_reach(_) => high = speed
    }
  }

  for fall in falls {
    if fall.to.motion.speed > (best?.motion.speed else 0.0) + least_gain {
      fail fall.reason(problem.boat)
    }
  }

  best
}

// If several powers hold her, it takes the least, or the one that's nearest to `near`.
fn hold(problem: Problem, speed: F64, near: F64? = none) -> Hold {
  claim if succeeds { result.keeps_heel_limit(problem.boat) }
  claim if fails { fails :no_convergence }

  var miss = F64.infinity(), samples = List<Sample>()
  for probe in trials(problem, speed, near) {
    miss = min(miss, probe.imbalance() + (excess_of(problem, probe) else 0.0))
    samples.push(Sample { x: probe.power, y: spare(probe) })
  }

  climb_to_best(problem, edit samples, speed)
  var steady = List<Trim>(), tipped: Fall? = none, is_unsteady = false
  for at in 1..samples.size {
    found = balance_between(problem, samples[at - 1], samples[at], speed) catch Fall(fall) {
      if tipped is none and excess_of(problem, fall.to) is none { tipped = fall }
      continue
    }

    power = found else continue
    probe = problem.probe(speed, power)
    if excess_of(problem, probe) is some(excess) {
      miss = min(miss, excess)
    } else if problem.just_below(probe).surplus > probe.surplus {
      steady.push(Trim { power, motion: probe.motion })
    } else {
      is_unsteady = true
    }
  }

  if steady.min_by(trim => (trim.power - (near else 0.0)).abs()) is some(trim) {
    return :steady(trim)
  }

  if tipped is some(fall) { return :tipped(fall) }
  if is_unsteady { :unsteady } else { :out_of_reach(miss) }
}

// It fails with a `Fall` if her heel jumps past the balance.
fn balance_between(problem: Problem, one: Sample, other: Sample, speed: F64) -> F64? {
  power_at_zero(
    one,
    other,
    1e-7,
    power => spare(problem.probe(speed, power)),
  ) catch roots.NoConvergence(jump) {
    fail tipping.fall_at(jump.near, power => problem.probe(speed, power))
  }
}

// The surplus, as a share.
fn spare(probe: Probe) -> F64 { probe.imbalance().copysign(probe.surplus) }

// The powers with drive to spare may all lie beside a trial that has almost enough.
fn climb_to_best(problem: Problem, edit samples: List<Sample>, speed: F64) {
  for at in 0..samples.size {
    (less, more) = (samples[max(at - 1, 0)], samples[min(at + 1, samples.size - 1)])
    if -0.02 < samples[at].y <= 0.0 and samples[at].y >= max(less.y, more.y) {
      samples[at] =
        roots.peak(less.x, samples[at], more.x, power => spare(problem.probe(speed, power)))
    }
  }
}

// A sail that stalls can tip her at any heel, and her best trim may be just short of that. So near
// a balance, this closes in on each jump in heel between two trial powers.
fn trials(problem: Problem, speed: F64, near: F64?) -> List<Probe> {
  claim if fails { fails :no_convergence }

  var trials = trial_powers(problem, speed, near).map(power => problem.probe(speed, power))
  var at = 1
  while at < trials.size {
    (less, more) = (trials[at - 1], trials[at])
    gap = more.power - less.power
    nearest = min(less.imbalance(), more.imbalance())
    if tipping.may_jump_between(less, more) and gap > max(nearest / 4.0, least_power_step) {
      middle = less.power + gap / 2.0
      trials.insert(at, problem.probe(speed, middle))
    } else {
      at += 1
    }
  }

  trials
}

// These are evenly spaced, with one more just short of each heel where her drive may peak sharply,
// and one at `near`.
fn trial_powers(problem: Problem, speed: F64, near: F64?) -> List<F64> {
  least = problem.rig.min_power(problem.boat)
  var powers =
    List.filled_by(power_steps, step => least + (1.0 - least) * F64(step) / F64(power_steps))

  for heel in critical_heels(problem.boat) {
    eased = Sample { x: least, y: problem.heel_search(speed, least).unmet_moment(heel) }
    full = Sample { x: 1.0, y: problem.heel_search(speed, 1.0).unmet_moment(heel) }
    tolerance = 1e-9 * (full.y - eased.y).abs()
    pressed = power_at_zero(
      eased,
      full,
      tolerance,
      power => problem.heel_search(speed, power).unmet_moment(heel),
    ) catch _ {
      fail Unsolved.no_convergence
    }

    if pressed is some(edge) { powers.push(max(edge - 1e-6, least)) }
  }

  if near is some(power) { powers.push(power) }
  powers.push(1.0)
  powers.sort_by(power => power)
  powers.dedup()
  powers
}

// Upright, where the crew's weight runs out, the crew's limit, and each heel in between at which
// the righting moment peaks, levels off or falls away.
fn critical_heels(boat: Boat) -> List<F64> {
  rows = boat.hull.righting_moment
  var heels: List<F64> = [0.0, boat.crew.max_heel]
  for at in 1..rows.partition_point(row => row.0 < boat.crew.max_heel) {
    (before, after) = (slope(rows[at - 1], rows[at]), slope(rows[at], rows[at + 1]))
    if after < before - before.abs() / 2.0 { heels.push(rows[at].0) }
  }

  heels
}

fn slope(from: Row, to: Row) -> F64 { (to.1 - from.1) / (to.0 - from.0) }

// Finds the power between two at which `f` is zero. There's none if `f` has the same sign at both.
fn power_at_zero(
  one: Sample,
  other: Sample,
  tolerance: F64,
  f: fn(F64) -> F64 fails Unsolved,
) -> F64? {
  if (one.y > 0.0) == (other.y > 0.0) { return none }
  (positive, negative) = if one.y > 0.0 { (one, other) } else { (other, one) }
  roots.find(positive, negative, tolerance, f)
}
