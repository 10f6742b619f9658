// Varies the power, at one speed, until drive and drag balance.
import ../boat { Boat }
import ../curve { Row }
import ./balance { Trim, Unsolved }
import ./excess { excess_of }
import ./heel_search { HeelSearch }
import ./problem { Probe, Problem }
import ./roots { Sample }
import ./tipping { Fall }

// The search starts by cutting the range of power into this many even steps.
const power_steps = 6

// Beside a jump in heel, two powers are split until their gap is this share of her imbalance, or is
// the least gap. The nearer she is to a balance, the less room it needs to hide in.
const gap_per_imbalance = 0.25
const least_gap = 1e-4

// If her drive is short by less than this share, a power near by may have some to spare.
const near_shortfall = 0.02

// Drive and drag have to agree to this share, which is well within what the last check allows.
const balance_tolerance = 1e-7

// The power that presses her to a critical heel is found to this share of the moment that easing
// can take off. She's then eased by a margin that's far more than that error, to stay short of it.
const moment_tolerance = 1e-9
const critical_margin = 1e-6

// The righting moment levels off at a row if its slope drops there by more than this share.
const leveling_share = 0.5

// How she does at one speed, at her best power. She's `unsteady` if she balances within the limits,
// but would speed up or slow down from there. She's `tipped` if her heel jumps past a balance, and
// stays within the limits. `miss` is how far she is from any of those.
internal type Prospect = steady(Trim) | tipped(Fall) | unsteady | out_of_reach(miss: F64)

internal spec fn Prospect.keeps_heel_limit(self, boat: Boat) -> Bool {
  if self is :tipped(fall) { fall.to.motion.heel.abs() <= boat.crew.max_heel }
}

// If she's steady at several powers, it takes the least, or the one that's nearest to `near`.
internal fn solve(problem: Problem, speed: F64, near: F64? = none) -> Prospect {
  claim if succeeds { result.keeps_heel_limit(problem.boat) }
  claim if fails { fails :no_convergence }

  var miss = F64.infinity(), samples = List<Sample>()
  for probe in probes_across_powers(problem, speed, near) {
    miss = min(miss, probe.imbalance() + (excess_of(problem, probe) else 0.0))
    samples.push(Sample { x: probe.power, y: surplus_share(probe) })
  }

  climb_near_misses(problem, speed, edit samples)
  var steady = List<Trim>(), tipped: Fall? = none, is_unsteady = false
  for at in 1..samples.size {
    found = balancing_power(problem, speed, samples[at - 1], samples[at]) catch Fall(fall) {
      if tipped is none and excess_of(problem, fall.to) is none { tipped = fall }
      continue
    }

    power = found else continue
    probe = problem.probe(speed, power)
    if excess_of(problem, probe) is some(excess) {
      miss = min(miss, excess)
    } else if problem.just_below(probe).surplus > probe.surplus {
      steady.push(Trim { power, motion: probe.motion })
    } else {
      is_unsteady = true
    }
  }

  if steady.min_by(trim => (trim.power - (near else 0.0)).abs()) is some(trim) {
    return :steady(trim)
  }

  if tipped is some(fall) { return :tipped(fall) }
  if is_unsteady { :unsteady } else { :out_of_reach(miss) }
}

// Looks between two samples of `surplus_share`. It fails with a `Fall` if her heel jumps past the
// balance.
fn balancing_power(problem: Problem, speed: F64, one: Sample, other: Sample) -> F64? {
  power_at_zero(one, other, balance_tolerance, power => {
    surplus_share(problem.probe(speed, power))
  }) catch roots.NoConvergence(stop) {
    fail tipping.fall_at(stop.near, power => problem.probe(speed, power))
  }
}

fn surplus_share(probe: Probe) -> F64 { probe.imbalance().copysign(probe.surplus) }

// The powers with drive to spare may all lie beside a sample that has almost enough.
fn climb_near_misses(problem: Problem, speed: F64, edit samples: List<Sample>) {
  for at in 0..samples.size {
    (less, more) = (samples[max(at - 1, 0)], samples[min(at + 1, samples.size - 1)])
    if -near_shortfall < samples[at].y <= 0.0 and samples[at].y >= max(less.y, more.y) {
      samples[at] = roots.peak(less.x, samples[at], more.x, power => {
        surplus_share(problem.probe(speed, power))
      })
    }
  }
}

// A sail that stalls can tip her at any heel, and her best trim may be just short of that. So near
// a balance, this closes in on each jump in heel between two powers.
fn probes_across_powers(problem: Problem, speed: F64, near: F64?) -> List<Probe> {
  claim if fails { fails :no_convergence }

  var probes = starting_powers(problem, speed, near).map(power => problem.probe(speed, power))
  var at = 1
  while at < probes.size {
    (less, more) = (probes[at - 1], probes[at])
    gap = more.power - less.power
    nearest = min(less.imbalance(), more.imbalance())
    if tipping.may_jump_between(less, more) and gap > max(nearest * gap_per_imbalance, least_gap) {
      probes.insert(at, problem.probe(speed, less.power + gap / 2.0))
    } else {
      at += 1
    }
  }

  probes
}

// These are evenly spaced, with one more just short of each critical heel, and one at `near`.
fn starting_powers(problem: Problem, speed: F64, near: F64?) -> List<F64> {
  least = problem.rig.min_power(problem.boat)
  var powers =
    List.filled_by(power_steps, step => least + (1.0 - least) * F64(step) / F64(power_steps))

  for heel in critical_heels(problem.boat) {
    if power_for_heel(problem, speed, least, heel) is some(power) {
      powers.push(max(power - critical_margin, least))
    }
  }

  if near is some(power) { powers.push(power) }
  powers.push(1.0)
  powers.sort_by(power => power)
  powers.dedup()
  powers
}

// Finds the power, from `least` to full, at which the moments balance at this heel.
fn power_for_heel(problem: Problem, speed: F64, least: F64, heel: F64) -> F64? {
  search = problem.heel_search(speed, 1.0)
  eased = Sample { x: least, y: HeelSearch { ..search, power: least }.unmet_moment(heel) }
  full = Sample { x: 1.0, y: search.unmet_moment(heel) }
  power_at_zero(eased, full, moment_tolerance * (full.y - eased.y).abs(), power => {
    HeelSearch { ..search, power }.unmet_moment(heel)
  }) catch _ {
    fail Unsolved.no_convergence
  }
}

// Her drive may peak sharply at these: upright, where the crew's weight runs out, the crew's limit,
// and each heel in between at which the righting moment peaks, levels off or falls away.
fn critical_heels(boat: Boat) -> List<F64> {
  rows = boat.hull.righting_moment
  var heels: List<F64> = [0.0, boat.crew.max_heel]
  for at in 1..rows.partition_point(row => row.0 < boat.crew.max_heel) {
    (before, after) = (slope(rows[at - 1], rows[at]), slope(rows[at], rows[at + 1]))
    if after < before - before.abs() * leveling_share { heels.push(rows[at].0) }
  }

  heels
}

fn slope(from: Row, to: Row) -> F64 { (to.1 - from.1) / (to.0 - from.0) }

// Finds the power between two at which `f` is zero. There's none if `f` has the same sign at both.
fn power_at_zero(
  one: Sample,
  other: Sample,
  tolerance: F64,
  f: fn(F64) -> F64 fails Unsolved,
) -> F64? {
  if (one.y > 0.0) == (other.y > 0.0) { return none }
  (positive, negative) = if one.y > 0.0 { (one, other) } else { (other, one) }
  roots.find(positive, negative, tolerance, f)
}
