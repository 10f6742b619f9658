// A measured table of one quantity against another, read by straight lines between its rows.

pub type Row = (F64, F64)

// Every table of a boat holds magnitudes, so neither column is ever negative.
pub type Curve = List<Row>
  where it.size >= 2, "needs at least two rows",
    it.all(row => is_magnitude(row.0) and is_magnitude(row.1)), "can't hold a negative number",
    is_rising(it), "needs its first column in rising order, with no repeats"

pub fn is_magnitude(value: F64) -> Bool { value.is_finite() and value >= 0.0 }

fn is_rising(rows: [Row]) -> Bool {
  every i in 1..rows.size { rows[i - 1].0 < rows[i].0 }
}

pub fn start(curve: Curve) -> F64 { curve[0].0 }

pub fn end(curve: Curve) -> F64 { curve[curve.size - 1].0 }

pub fn covers(curve: Curve, x: F64) -> Bool { start(curve) <= x <= end(curve) }

// Beyond either end this holds the end's value, so that a search can pass through. That isn't data,
// so an answer only counts where the curve `covers` it.
pub fn at(curve: Curve, x: F64) -> F64 {
  above = curve.partition_point(row => row.0 <= x)
  if above == 0 { return curve[0].1 }
  (x0, y0) = curve[above - 1]
  (x1, y1) = curve.get(above) else return y0
  y0 + (y1 - y0) * ((x - x0) / (x1 - x0))
}
