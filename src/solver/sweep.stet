// Searches the other way around: it picks a speed, and solves for the power that holds it.
//
// Where resistance levels off, a hair more power gives much more speed. The trims that keep the
// limits there may all lie between two trial powers, but they span a wide range of speeds.
part of balance

const power_steps = 6
const least_power_step = 1e-4
const speed_halvings = 10

// Keeps the steps from getting as short as in `solve`, since each costs more.
const least_sweep_step = 0.01
const least_gain = 0.002  // In knots. The search over powers comes about this close.

// How she does at one speed, at her best power. She's `unsteady` if she balances within the limits,
// but would speed up or slow down from there. She's `tipped` if her heel jumps past a balance, and
// stays within the limits. `miss` is how far she is from any of those.
type Hold = steady(Trim) | tipped(Fall) | unsteady | out_of_reach(miss: F64)

spec fn Hold.keeps_heel_limit(self, boat: Boat) -> Bool {
  if self is :tipped(fall) { fall.to.motion.heel.abs() <= boat.crew.max_heel }
}

// Returns the fastest trim that it finds, if that beats the one that's `known`.
pub fn faster_trim(boat: Boat, rig: Rig, course: Course, known: Trim?) -> Trim? {
  claim if succeeds and result is some(trim) {
    is_sound(boat, rig, course, trim.power, trim.motion)
      and rig.min_power(boat) <= trim.power <= 1.0
  }

  claim never (fails :beyond_table)
  claim if fails :tips { has_peak(boat) }

  full = Problem { boat, rig, course, power: 1.0 }
  swept = full.sweep((known?.motion.speed else 0.0) + least_gain)
  trim = try (full.at_wind_limit(swept else known) else swept)

  // No answer is given unless it passes the same checks as in `solve`.
  problem = Problem { boat, rig, course, power: trim.power }
  probe = problem.probe(trim.motion.speed)
  keeps_limits = rig.min_power(boat) <= trim.power <= 1.0 and problem.excess(probe) is none
  if not (keeps_limits and problem.has_converged(probe.motion)) { fail Unsolved.no_convergence }

  Trim { power: trim.power, motion: probe.motion }
}

// A search stops a different hair short of an apparent wind limit for each rig, and those hairs
// mustn't pick the winner. So this tries the very speed that the limit allows. If that's just past
// a hump in resistance, she's held at the hump's top row, and the search stopped short of that.
fn Problem.at_wind_limit(self, found: Trim?) -> Trim? {
  most = try @course.most_speed(@rig.max_apparent_wind(@boat))
  if not curve.covers(@boat.hull.resistance, most) { return none }
  if @hold(most, near: found?.power) is :steady(trim) { return trim }

  Trim { power, motion } = try found
  row = curve.next_row(@boat.hull.resistance, motion.speed, most)
  if row >= min(motion.speed + 2.0 * least_gain, most) { return none }
  if @hold(row, near: power) is :steady(trim) { trim } else { none }
}

fn Problem.sweep(self, lowest: F64) -> Trim? {
  floor = max(lowest, slowest_trial)
  var speed = curve.end(@boat.hull.resistance), faster = speed, was_out_of_reach = true
  while speed >= floor {
    hold = @hold(speed)
    is_promising = hold is :steady(_) | :tipped(_) or (hold is :unsteady and was_out_of_reach)
    if is_promising and @press(speed, faster, hold) is some(trim) { return trim }

    if speed == floor { break }
    was_out_of_reach = hold is :out_of_reach(_)
    miss = if hold is :out_of_reach(share) { share } else { 0.0 }
    (faster, speed) = (speed, max(next_trial_speed(@boat, speed, miss, least_sweep_step), floor))
  }

  none
}

// Closes in on the most speed that she can hold between two. `start` is how she does at the slower.
//
// If she tips, she may settle at her new heel. That's unsolved, unless a steady trim is as fast.
fn Problem.press(self, slower: F64, faster: F64, start: Hold) -> Trim? {
  proved require start.keeps_heel_limit(@boat)
  claim never (fails :beyond_table)
  claim if fails :tips { has_peak(@boat) }

  var low = slower, high = faster, best: Trim? = none, falls = List<Fall>()
  for halving in 0..speed_halvings + 1 {
    invariant every fall in falls { fall.to.motion.heel.abs() <= @boat.crew.max_heel }

    speed = if halving == 0 { slower } else { (low + high) / 2.0 }
    hold = if halving == 0 { start } else { @hold(speed) }
    if hold is :tipped(fall) { falls.push(fall) }
    match hold {
      :steady(trim) => (low, best) = (speed, trim)
      :tipped(_) | :unsteady if best is none => low = speed
      :tipped(_) | :unsteady | :out_of_reach(_) => high = speed
    }
  }

  for fall in falls {
    if fall.to.motion.speed > (best?.motion.speed else 0.0) + least_gain { fail fall.reason(@boat) }
  }

  best
}

// If several powers hold her, it takes the least, or the one that's nearest to `near`.
fn Problem.hold(self, speed: F64, near: F64? = none) -> Hold {
  claim if succeeds { result.keeps_heel_limit(@boat) }
  claim if fails { fails :no_convergence }

  var miss = F64.infinity(), samples = List<Sample>()
  for (power, probe) in @trials(speed, near) {
    miss = min(miss, probe.imbalance() + (@excess(probe) else 0.0))
    samples.push(Sample { x: power, y: probe.spare() })
  }

  @climb_to_best(edit samples, speed)
  var steady = List<Trim>(), tipped: Fall? = none, is_unsteady = false
  for at in 1..samples.size {
    found = @balance_between(samples[at - 1], samples[at], speed) catch Fall(fall) {
      if tipped is none and @excess(fall.to) is none { tipped = fall }
      continue
    }

    balanced = found else continue
    probe = balanced.probe(speed)
    if @excess(probe) is some(excess) {
      miss = min(miss, excess)
    } else if balanced.just_below(probe).surplus > probe.surplus {
      steady.push(Trim { power: balanced.power, motion: probe.motion })
    } else {
      is_unsteady = true
    }
  }

  if steady.min_by(trim => (trim.power - (near else 0.0)).abs()) is some(trim) {
    return :steady(trim)
  }

  if tipped is some(fall) { return :tipped(fall) }
  if is_unsteady { :unsteady } else { :out_of_reach(miss) }
}

// It fails with a `Fall` if her heel jumps past the balance.
fn Problem.balance_between(self, one: Sample, other: Sample, speed: F64) -> Problem? {
  @between(one, other, 1e-7, trial => trial.probe(speed).spare()) catch roots.NoConvergence(jump) {
    (less, more) = (@at_power(jump.near - hair), @at_power(jump.near + hair))
    fail fall_between(less.probe(speed), more.probe(speed))
  }
}

// The surplus, as a share.
fn Probe.spare(self) -> F64 { @imbalance().copysign(@surplus) }

// The powers with drive to spare may all lie beside a trial that has almost enough.
fn Problem.climb_to_best(self, edit samples: List<Sample>, speed: F64) {
  for at in 0..samples.size {
    (less, more) = (samples[max(at - 1, 0)], samples[min(at + 1, samples.size - 1)])
    if -0.02 < samples[at].y <= 0.0 and samples[at].y >= max(less.y, more.y) {
      samples[at] =
        roots.peak(less.x, samples[at], more.x, power => @at_power(power).probe(speed).spare())
    }
  }
}

// A sail that stalls can tip her at any heel, and her best trim may be just short of that. So near
// a balance, this closes in on each jump in heel between two trial powers.
fn Problem.trials(self, speed: F64, near: F64?) -> List<(F64, Probe)> {
  claim if fails { fails :no_convergence }

  var trials = @trial_powers(speed, near).map(power => (power, @at_power(power).probe(speed)))
  var at = 1
  while at < trials.size {
    (less, more) = (trials[at - 1], trials[at])
    gap = more.0 - less.0
    nearest = min(less.1.imbalance(), more.1.imbalance())
    if is_jump(less.1, more.1) and gap > max(nearest / 4.0, least_power_step) {
      middle = less.0 + gap / 2.0
      trials.insert(at, (middle, @at_power(middle).probe(speed)))
    } else {
      at += 1
    }
  }

  trials
}

// These are evenly spaced, with one more just short of each heel where her drive may peak sharply,
// and one at `near`.
fn Problem.trial_powers(self, speed: F64, near: F64?) -> List<F64> {
  least = @rig.min_power(@boat)
  var powers =
    List.filled_by(power_steps, step => least + (1.0 - least) * F64(step) / F64(power_steps))

  for heel in critical_heels(@boat) {
    eased = Sample { x: least, y: @at_power(least).heel_search(speed).unmet_moment(heel) }
    full = Sample { x: 1.0, y: @at_power(1.0).heel_search(speed).unmet_moment(heel) }
    tolerance = 1e-9 * (full.y - eased.y).abs()
    pressed = @between(
      eased,
      full,
      tolerance,
      trial => trial.heel_search(speed).unmet_moment(heel),
    ) catch _ {
      fail Unsolved.no_convergence
    }

    if pressed is some(edge) { powers.push(max(edge.power - 1e-6, least)) }
  }

  if near is some(power) { powers.push(power) }
  powers.push(1.0)
  powers.sort_by(power => power)
  powers.dedup()
  powers
}

// Upright, where the crew's weight runs out, the crew's limit, and each heel in between at which
// the righting moment peaks, levels off or falls away.
fn critical_heels(boat: Boat) -> List<F64> {
  rows = boat.hull.righting_moment
  var heels: List<F64> = [0.0, boat.crew.max_heel]
  for at in 1..rows.partition_point(row => row.0 < boat.crew.max_heel) {
    (before, after) = (slope(rows[at - 1], rows[at]), slope(rows[at], rows[at + 1]))
    if after < before - before.abs() / 2.0 { heels.push(rows[at].0) }
  }

  heels
}

fn slope(from: Row, to: Row) -> F64 { (to.1 - from.1) / (to.0 - from.0) }

// Finds the power between two at which `f` is zero. There's none if `f` has the same sign at both.
fn Problem.between(
  self,
  one: Sample,
  other: Sample,
  tolerance: F64,
  f: fn(Problem) -> F64 fails Unsolved,
) -> Problem? {
  if (one.y > 0.0) == (other.y > 0.0) { return none }
  (positive, negative) = if one.y > 0.0 { (one, other) } else { (other, one) }
  @at_power(roots.find(positive, negative, tolerance, trial => f(@at_power(trial))))
}

fn Problem.at_power(self, power: F64) -> Problem { Problem { ..self, power } }
