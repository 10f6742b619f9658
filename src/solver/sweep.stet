// Looks for a trim that's faster than the best one known. It works down through the speeds, and
// asks the power search whether she can be steady at each.
//
// Where resistance levels off, a hair more power gives much more speed. The trims that keep the
// limits there may all lie between two of the powers that trim.stet tries, but they span a wide
// range of speeds.
import ../boat { Boat }
import ../curve
import ../forces { Course }
import ../rig { Rig }
import ./balance { Trim, Unsolved }
import ./power_search { Prospect }
import ./problem { Problem }
import ./speed_steps
import ./tipping { Fall }

// Keeps the steps from getting as short as in the speed search, since each costs more.
const least_sweep_step = 0.01

// Halving a step this many times leaves a thousandth of it.
const speed_halvings = 10

// In knots. The trials in trim.stet come about this close, so a smaller gain isn't looked for.
const least_gain = 0.002

// A search that ends within this many knots of a row of resistance was making for that row.
const row_reach = 2.0 * least_gain

// Returns the fastest trim that it finds, if that beats the one that's `known`.
internal fn faster_trim(boat: Boat, rig: Rig, course: Course, known: Trim?) -> Trim? {
  claim if succeeds and result is some(trim) {
    balance.is_sound(boat, rig, course, trim.power, trim.motion)
      and rig.min_power(boat) <= trim.power <= 1.0
  }

  claim never (fails :beyond_table)
  claim if fails :tips { tipping.has_peak(boat) }

  problem = Problem { boat, rig, course }
  swept = fastest_above(problem, (known?.motion.speed else 0.0) + least_gain)
  trim = try (at_wind_limit(problem, swept else known) else swept)

  probe = problem.probe(trim.motion.speed, trim.power)
  if balance.check(problem, probe) is not :passed { fail Unsolved.no_convergence }
  Trim { power: probe.power, motion: probe.motion }
}

// A search stops a different hair short of an apparent wind limit for each rig, and those hairs
// mustn't pick the winner. So this tries the very speed that the limit allows. If that's just past
// a hump in resistance, she's kept to the hump's top row, and the search stopped short of that.
fn at_wind_limit(problem: Problem, found: Trim?) -> Trim? {
  Problem { boat, rig, course } = problem
  most = try course.most_speed(rig.max_apparent_wind(boat))
  if not curve.covers(boat.hull.resistance, most) { return none }
  if power_search.solve(problem, most, near: found?.power) is :steady(trim) { return trim }

  Trim { power, motion } = try found
  row = curve.next_row(boat.hull.resistance, motion.speed, most)
  if row >= min(motion.speed + row_reach, most) { return none }
  if power_search.solve(problem, row, near: power) is :steady(trim) { trim } else { none }
}

fn fastest_above(problem: Problem, lowest_speed: F64) -> Trim? {
  floor = max(lowest_speed, speed_steps.slowest_speed)
  var speed = curve.end(problem.boat.hull.resistance), faster = speed, was_out_of_reach = true
  while speed >= floor {
    prospect = power_search.solve(problem, speed)
    is_promising =
      prospect is :steady(_) | :tipped(_) or (prospect is :unsteady and was_out_of_reach)
    if is_promising and bisect_speed(problem, speed, faster, prospect) is some(trim) { return trim }

    if speed == floor { break }
    was_out_of_reach = prospect is :out_of_reach(_)
    miss = if prospect is :out_of_reach(share) { share } else { 0.0 }
    faster = speed
    speed = max(speed_steps.next_speed(problem.boat, speed, miss, least_sweep_step), floor)
  }

  none
}

// Closes in on the most speed between two at which she's steady. `start` is her prospect at the
// slower.
//
// If she tips, she may settle at her new heel. That's unsolved, unless a steady trim is as fast.
fn bisect_speed(problem: Problem, slower: F64, faster: F64, start: Prospect) -> Trim? {
  proved require start.keeps_heel_limit(problem.boat)
  claim never (fails :beyond_table)
  claim if fails :tips { tipping.has_peak(problem.boat) }

  var low = slower, high = faster, best: Trim? = none, falls = List<Fall>()
  for halving in 0..speed_halvings + 1 {
    invariant every fall in falls { fall.to.motion.heel.abs() <= problem.boat.crew.max_heel }

    speed = if halving == 0 { slower } else { (low + high) / 2.0 }
    prospect = if halving == 0 { start } else { power_search.solve(problem, speed) }
    if prospect is :tipped(fall) { falls.push(fall) }
    match prospect {
      :steady(trim) => (low, best) = (speed, trim)
      :tipped(_) | :unsteady if best is none => low = speed
      :tipped(_) | :unsteady | :out_of_reach(_) => high = speed
    }
  }

  for fall in falls {
    if fall.to.motion.speed > (best?.motion.speed else 0.0) + least_gain {
      fail fall.reason(problem.boat)
    }
  }

  best
}
