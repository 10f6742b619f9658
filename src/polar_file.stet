// The BOAT SPEED table, in the form that routing software reads.
import ./cell { Cell }
import ./polar { Angle, Polar }
import ./report

// Has a column for each wind and a row for each angle. Both rise, with no repeats.
pub type PolarFile { polars: List<Polar>, angles: List<Angle> }

pub fn PolarFile.new(polars: [Polar], angles: [Angle]) -> PolarFile {
  var columns = polars.sorted_by(polar => polar.wind), rows = angles.sorted()
  columns.dedup_by(polar => polar.wind)
  rows.dedup()
  PolarFile { polars: columns, angles: rows }
}

pub fn PolarFile.text(self) -> Text { @lines().map(fields => fields.join("\t") + "\n").join("") }

fn PolarFile.lines(self) -> List<List<Text>> {
  var lines: List<List<Text>> = [[`TWA\TWS`] + @polars.map(polar => "{polar.wind}")]
  for angle in @angles {
    lines.push(["{angle}"] + @polars.map(polar => speed_field(polar.cells[angle])))
  }

  lines
}

// The router reads only numbers, and takes 0.00 to mean that she can't sail.
fn speed_field(entry: Cell) -> Text {
  if entry is :sailing(_) { report.speed_label(entry) } else { "0.00" }
}

// The file can't tell an unsolved cell from an unsailable one, so this has to go with it.
pub fn PolarFile.warning(self) -> Text? {
  var lines = List<Text>()
  for polar in @polars {
    for angle in @angles {
      :unsolved(reason) = polar.cells[angle] else continue
      lines.push("  {polar.wind} kn, {angle}°: {reason.explanation}")
    }
  }

  if lines.is_empty() { return none }
  "these cells are unsolved, but your router will read their 0.00 as unsailable:\n"
    + lines.join("\n")
}
