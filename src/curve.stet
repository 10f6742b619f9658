// A measured table of one quantity against another, read by straight lines between its rows.

pub type Row = (F64, F64)

// A table whose second column may go below zero.
pub type SignedCurve = List<Row>
  where it.size >= 2, "needs at least two rows",
    it.all(row => row.0.is_finite() and row.1.is_finite()), "can only hold finite numbers",
    it.all(row => row.0 >= 0.0), "can't hold a negative number in its first column",
    is_rising(it), "needs its first column in rising order, with no repeats"

pub type Curve = SignedCurve where it.all(row => row.1 >= 0.0), "can't hold a negative number"

pub fn is_magnitude(value: F64) -> Bool { value.is_finite() and value >= 0.0 }

fn is_rising(rows: [Row]) -> Bool {
  every i in 1..rows.size { rows[i - 1].0 < rows[i].0 }
}

pub fn start(curve: SignedCurve) -> F64 { curve[0].0 }

pub fn end(curve: SignedCurve) -> F64 { curve[curve.size - 1].0 }

pub fn covers(curve: SignedCurve, x: F64) -> Bool { start(curve) <= x <= end(curve) }

// Where the first row after `from` is, on the way up or down to `to`. It's `to` if there's none.
pub fn next_row(curve: SignedCurve, from: F64, to: F64) -> F64 {
  if to < from {
    max(curve.get(curve.partition_point(row => row.0 < from) - 1)?.0 else to, to)
  } else {
    min(curve.get(curve.partition_point(row => row.0 <= from))?.0 else to, to)
  }
}

// Beyond either end this holds the end's value, so that a search can pass through. That isn't data,
// so an answer only counts where the curve `covers` it.
pub fn at(curve: SignedCurve, x: F64) -> F64 {
  above = curve.partition_point(row => row.0 <= x)
  if above == 0 { return curve[0].1 }
  (x0, y0) = curve[above - 1]
  (x1, y1) = curve.get(above) else return y0
  y0 + (y1 - y0) * ((x - x0) / (x1 - x0))
}
