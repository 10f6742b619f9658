// Searches the other way around: it picks a speed, and solves for the power that holds it.
//
// Where resistance levels off, a hair more power gives much more speed. The trims that keep the
// limits there may all lie between two trial powers, but they span a wide range of speeds.
part of balance

const power_steps = 6
const speed_halvings = 10

// Keeps the steps from getting as short as in `solve`, since each costs more.
const least_miss = 0.02
const least_gain = 0.002  // In knots. The search over powers comes about this close.

// How she does at one speed, at her best power. She's `unsteady` if she balances within the limits,
// but would speed up or slow down from there. `miss` is how far she is from any such balance.
type Hold = steady(Trim) | unsteady | out_of_reach(miss: F64)

// Returns the fastest trim that it finds, if that beats `to_beat` knots.
pub fn faster_trim(boat: Boat, rig: Rig, course: Course, to_beat: F64) -> Trim? {
  claim if succeeds and result is some(trim) {
    is_sound(boat, rig, course, trim.power, trim.motion)
      and rig.min_power(boat) <= trim.power <= 1.0
  }

  claim never (fails :beyond_table)
  claim if fails :tips { has_peak(boat) }

  full = Problem { boat, rig, course, power: 1.0 }
  trim = try full.sweep(to_beat + least_gain)

  // No answer is given unless it passes the same checks as in `solve`.
  problem = Problem { boat, rig, course, power: trim.power }
  probe = problem.probe(trim.motion.speed)
  keeps_limits = rig.min_power(boat) <= trim.power <= 1.0 and problem.excess(probe) is none
  if not (keeps_limits and problem.has_converged(probe.motion)) { fail Unsolved.no_convergence }

  Trim { power: trim.power, motion: probe.motion }
}

fn Problem.sweep(self, lowest: F64) -> Trim? {
  floor = max(lowest, slowest_trial)
  var speed = curve.end(@boat.hull.resistance), faster = speed, was_out_of_reach = true
  while speed >= floor {
    hold = @hold(speed)
    if hold is :steady(trim) { return @press(speed, faster, trim) }
    if hold is :unsteady and was_out_of_reach and @press(speed, faster, none) is some(trim) {
      return trim
    }

    if speed == floor { break }
    was_out_of_reach = hold is :out_of_reach(_)
    miss = if hold is :out_of_reach(share) { share } else { 0.0 }
    (faster, speed) = (speed, max(next_trial_speed(@boat, speed, max(miss, least_miss)), floor))
  }

  none
}

// Closes in on the most speed that she can hold between two. `found` is her trim at the slower, or
// none if she's unsteady there.
fn Problem.press(self, slower: F64, faster: F64, found: Trim?) -> Trim? {
  var low = slower, high = faster, best = found
  for _ in 0..speed_halvings {
    middle = (low + high) / 2.0
    match @hold(middle) {
      :steady(trim) => (low, best) = (middle, trim)
      :unsteady if best is none => low = middle
      :unsteady | :out_of_reach(_) => high = middle
    }
  }

  best
}

fn Problem.hold(self, speed: F64) -> Hold {
  var miss = F64.infinity(), samples = List<Sample>()
  for power in @trial_powers(speed) {
    probe = @at_power(power).probe(speed)
    miss = min(miss, probe.imbalance() + (@excess(probe) else 0.0))
    samples.push(Sample { x: power, y: probe.spare() })
  }

  @climb_to_best(edit samples, speed)
  var is_unsteady = false
  for at in 1..samples.size {
    balanced = @balance_between(samples[at - 1], samples[at], speed) else continue
    probe = balanced.probe(speed)
    if @excess(probe) is some(excess) {
      miss = min(miss, excess)
    } else if balanced.just_below(probe).surplus > probe.surplus {
      return :steady(Trim { power: balanced.power, motion: probe.motion })
    } else {
      is_unsteady = true
    }
  }

  if is_unsteady { :unsteady } else { :out_of_reach(miss) }
}

// If she tips there, and stays within the limits, she may settle at her new heel. That might beat
// every trim that's known, so it's unsolved.
fn Problem.balance_between(self, one: Sample, other: Sample, speed: F64) -> Problem? {
  @between(one, other, 1e-7, trial => trial.probe(speed).spare()) catch roots.NoConvergence(jump) {
    (less, more) = (@at_power(jump.near - hair), @at_power(jump.near + hair))
    fall = fall_between(less.probe(speed), more.probe(speed))
    if @excess(fall.to) is none { fail fall.reason(@boat) }
    none
  }
}

// The surplus, as a share.
fn Probe.spare(self) -> F64 { @imbalance().copysign(@surplus) }

// The powers with drive to spare may all lie beside a trial that has almost enough.
fn Problem.climb_to_best(self, edit samples: List<Sample>, speed: F64) {
  for at in 0..samples.size {
    (less, more) = (samples[max(at - 1, 0)], samples[min(at + 1, samples.size - 1)])
    if -0.02 < samples[at].y <= 0.0 and samples[at].y >= max(less.y, more.y) {
      samples[at] =
        roots.peak(less.x, samples[at], more.x, power => @at_power(power).probe(speed).spare())
    }
  }
}

// These are evenly spaced, with one more just short of each heel where her drive may peak sharply.
fn Problem.trial_powers(self, speed: F64) -> List<F64> {
  least = @rig.min_power(@boat)
  var powers =
    List.filled_by(power_steps, step => least + (1.0 - least) * F64(step) / F64(power_steps))

  apparent = @course.apparent(speed)
  for heel in critical_heels(@boat) {
    eased = Sample { x: least, y: @at_power(least).unmet_moment(apparent, heel) }
    full = Sample { x: 1.0, y: @at_power(1.0).unmet_moment(apparent, heel) }
    tolerance = 1e-9 * (full.y - eased.y).abs()
    pressed = @between(
      eased,
      full,
      tolerance,
      trial => trial.unmet_moment(apparent, heel),
    ) catch _ {
      fail Unsolved.no_convergence
    }

    if pressed is some(edge) { powers.push(max(edge.power - 1e-6, least)) }
  }

  powers.push(1.0)
  powers.sort_by(power => power)
  powers.dedup()
  powers
}

// The crew's limit, and each heel below it at which the righting moment peaks or levels off.
fn critical_heels(boat: Boat) -> List<F64> {
  rows = boat.hull.righting_moment
  var heels: List<F64> = [boat.crew.max_heel]
  for at in 1..rows.partition_point(row => row.0 < boat.crew.max_heel) {
    (before, after) = (slope(rows[at - 1], rows[at]), slope(rows[at], rows[at + 1]))
    if before > 0.0 and after < before / 2.0 { heels.push(rows[at].0) }
  }

  heels
}

fn slope(from: Row, to: Row) -> F64 { (to.1 - from.1) / (to.0 - from.0) }

// Finds the power between two at which `f` is zero. There's none if `f` has the same sign at both.
fn Problem.between(
  self,
  one: Sample,
  other: Sample,
  tolerance: F64,
  f: fn(Problem) -> F64 fails Unsolved,
) -> Problem? {
  if (one.y > 0.0) == (other.y > 0.0) { return none }
  (positive, negative) = if one.y > 0.0 { (one, other) } else { (other, one) }
  @at_power(roots.find(positive, negative, tolerance, trial => f(@at_power(trial))))
}

fn Problem.at_power(self, power: F64) -> Problem { Problem { ..self, power } }
