// Finds where a function crosses zero, between two points that lie on either side of the crossing.

pub data Sample { x: F64, y: F64 }

// The search didn't close in on a crossing, or met a value that isn't a number.
pub data NoConvergence {}

const max_steps = 200
const tolerance = 1e-10  // This is a share of the function's rise between the first two points.

// Uses the Illinois form of false position, whose guesses never leave the bracket. A function that
// jumps across zero has no crossing, and fails.
pub fn find<E>(positive: Sample, negative: Sample, f: fn(F64) -> F64 fails E) -> F64
    fails NoConvergence | E {
  close_enough = tolerance * (positive.y - negative.y)
  if not close_enough.is_finite() { fail NoConvergence {} }
  if negative.y == 0.0 { return negative.x }

  var older = positive, newer = negative
  for _ in 0..max_steps {
    x = older.x + (newer.x - older.x) * (older.y / (older.y - newer.y))
    y = f(x)
    if not y.is_finite() { break }
    if y.abs() <= close_enough { return x }

    // Halving the value at an end that stays put stops the guesses from creeping up on one side.
    if (y > 0.0) == (newer.y > 0.0) { older.y /= 2.0 } else { older = copy newer }
    newer = Sample { x, y }
  }

  fail NoConvergence {}
}
