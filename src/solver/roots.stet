// Finds where a function crosses zero, or where it peaks, between two points.

pub data Sample { x: F64, y: F64 }

// The search didn't close in on a crossing, or met a value that isn't a number. `near` is its last
// guess, so if the function jumps across zero, that's where.
pub data NoConvergence { near: F64 }

const max_steps = 200
const peak_halvings = 12

// A climb stops once zero is this many times further off than its last step changed the value.
const hopeless_ratio = 16.0

// A dip's ends are tested for slope over this share of its width.
const nudge_share = 1e-4

// Returns a point where `f` is within `tolerance` of zero. It uses the Illinois form of false
// position, whose guesses stay in the bracket. A function that jumps across zero makes it fail.
pub fn find<E>(positive: Sample, negative: Sample, tolerance: F64, f: fn(F64) -> F64 fails E) -> F64
    fails NoConvergence | E {
  if not (positive.y - negative.y).is_finite() { fail NoConvergence { near: negative.x } }
  if negative.y == 0.0 { return negative.x }

  var older = positive, newer = negative
  for _ in 0..max_steps {
    x = older.x + (newer.x - older.x) * (older.y / (older.y - newer.y))
    y = f(x)
    if not y.is_finite() { break }
    if y.abs() <= tolerance { return x }

    // Halving the value at an end that stays put stops the guesses from creeping up on one side.
    if (y > 0.0) == (newer.y > 0.0) { older.y /= 2.0 } else { older = copy newer }
    newer = Sample { x, y }
  }

  fail NoConvergence { near: newer.x }
}

// Climbs from `start` toward the most that `f` reaches between `low` and `high`. What matters is
// which side of zero that is, so it stops once its steps change `f` far too little to cross.
pub fn peak<E>(low: F64, start: Sample, high: F64, f: fn(F64) -> F64 fails E) -> Sample fails E {
  var best = start, step = max(start.x - low, high - start.x)
  for _ in 0..peak_halvings {
    step /= 2.0
    var change: F64 = 0.0
    for x in [best.x - step, best.x + step] {
      if not (low < x < high) { continue }
      y = f(x)
      change = max(change, (y - best.y).abs())
      if y > best.y { best = Sample { x, y } }
    }

    if 0.0 < change < best.y.abs() / hopeless_ratio { break }
  }

  best
}

// Like `peak`, but descends toward the least that `f` reaches.
pub fn trough<E>(low: F64, start: Sample, high: F64, f: fn(F64) -> F64 fails E) -> Sample fails E {
  top = peak(low, Sample { x: start.x, y: -start.y }, high, x => -f(x))
  Sample { x: top.x, y: -top.y }
}

// Returns the least that `f` reaches between two samples, if it falls away from both, or else
// `high`. `f` has to be smooth in between.
pub fn dip<E>(low: Sample, high: Sample, f: fn(F64) -> F64 fails E) -> Sample fails E {
  nudge = nudge_share * (high.x - low.x)
  start = Sample { x: low.x + nudge, y: f(low.x + nudge) }
  if start.y >= low.y or f(high.x - nudge) >= high.y { return high }
  trough(low.x, start, high.x, f)
}
