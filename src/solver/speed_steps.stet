// Chooses the next speed to try, for the searches that work down from the end of the resistance
// table. Steps are as long as they can be without passing over a balance.
//
// A step is a share of her speed. A `miss` is how far she is from a balance, also as a share.
import ../boat { Boat }
import ../curve { Row }
import ./excess { overshoot }
import ./problem { Probe, Problem }
import ./tipping

// The nearer she is to a balance, the shorter the step, since drive and drag may then cross more
// than once. The least step keeps the search moving, and the most keeps it from passing a hump.
const step_per_miss = 0.5
internal const least_step = 0.002
const most_step = 0.1

// Beside a jump in heel or a stall, her surplus changes faster, so steps are half as long.
const rough_step_per_miss = 0.25

// A longer step that crosses one balance may have crossed three.
const most_step_over_balance = 0.03

// Below this many knots, she has all but stopped.
internal const slowest_speed = 0.1

// For each 1% of speed, her drive is taken to change by no more than this percentage.
const steepest_drive = 8.0

// Resistance is level if it grows by less than this percentage for each 1% of speed. That's clearly
// less than in proportion, so the drive may gain on it.
const level_growth = 0.9

// Probes the next speed down, at the same power. It halves a step that turns out to be too long.
internal fn step_down(problem: Problem, from: Probe) -> Probe {
  claim if fails { fails :no_convergence }

  speed = from.motion.speed
  var slower = problem.probe(next_speed(problem.boat, speed, from.imbalance()), from.power)
  if speed <= slowest_speed { return slower }
  while may_skip_balance(slower, from) or may_skip_rough_stretch(problem, slower, from) {
    slower = problem.probe((slower.motion.speed + speed) / 2.0, from.power)
  }

  slower
}

// The step crosses a balance, and there may be a faster one in it, which has to be met first.
fn may_skip_balance(slower: Probe, faster: Probe) -> Bool {
  faster.surplus <= 0.0 < slower.surplus and step_between(slower, faster) > most_step_over_balance
}

// Across a jump in heel or a stall, how she did at the faster end says nothing of the slower side.
// So the step has to suit her miss at the slower end too.
fn may_skip_rough_stretch(problem: Problem, slower: Probe, faster: Probe) -> Bool {
  step_between(slower, faster) > max(slower.imbalance() * rough_step_per_miss, least_step)
    and (tipping.may_jump_between(slower, faster)
      or problem.rig.stalls_between(problem.boat, faster.air.angle, slower.air.angle))
}

fn step_between(slower: Probe, faster: Probe) -> F64 {
  1.0 - slower.motion.speed / faster.motion.speed
}

// A hump in resistance, or the dip after it, may hide a balance within a step. So this stops at a
// row where the table turns, unless that's too like this speed to make up the miss. In a measured
// table, most such rows are.
internal fn next_speed(boat: Boat, speed: F64, miss: F64, shortest: F64 = least_step) -> F64 {
  step = (miss * step_per_miss).clamp(shortest, most_step)
  stepped = if speed > slowest_speed { speed * (1.0 - step) } else { 0.0 }
  rows = boat.hull.resistance
  resistance = curve.at(rows, speed)
  for at in reverse 1..rows.partition_point(row => row.0 < speed) {
    row = rows[at]
    if row.0 <= stepped { break }
    if turns_at(rows[at - 1], row, rows[at + 1]) {
      change = overshoot(max(row.1, resistance), min(row.1, resistance))
      if change + steepest_drive * (1.0 - row.0 / speed) >= miss { return row.0 }
    }
  }

  stepped
}

// Resistance falls to this row or from it, or starts or stops being level there.
fn turns_at(below: Row, row: Row, above: Row) -> Bool {
  row.1 < below.1 or above.1 < row.1 or is_level(below, row) != is_level(row, above)
}

fn is_level(slower: Row, faster: Row) -> Bool {
  (faster.1 - slower.1) * slower.0 < level_growth * slower.1 * (faster.0 - slower.0)
}
