// The BOAT SPEED table, in the form that routing software reads.
import ./cell { Cell }
import ./polar { Angle, Polar }
import ./report

// Has a column for each wind and a row for each angle. Both rise, with no repeats.
pub type PolarFile { pub readonly polars: List<Polar>, pub readonly angles: List<Angle> }
  claim every at in 1..@polars.size { @polars[at - 1].wind < @polars[at].wind }
  claim every at in 1..@angles.size { @angles[at - 1] < @angles[at] }

pub fn PolarFile.new(polars: [Polar], angles: [Angle]) -> PolarFile {
  proved require every polar in polars { not polar.wind.is_nan() }

  // Nothing is made up, and only repeats are dropped.
  claim every column in result.polars {
    any polar in polars { identical(column, polar) }
  }

  claim every polar in polars {
    any column in result.polars { column.wind == polar.wind }
  }

  claim every angle: Angle { result.angles.has(angle) == angles.has(angle) }

  var columns = polars.sorted_by(polar => polar.wind), rows = angles.sorted()
  columns.dedup_by(polar => polar.wind)
  rows.dedup()
  PolarFile { polars: columns, angles: rows }
}

pub fn PolarFile.text(self) -> Text { @lines().map(fields => fields.join("\t") + "\n").join("") }

fn PolarFile.lines(self) -> List<List<Text>> {
  claim result.size == @angles.size + 1
  claim every fields in result { fields.size == @polars.size + 1 }
  claim every column, polar in @polars { result[0][column + 1] == "{polar.wind}" }
  claim every row, angle in @angles { result[row + 1][0] == "{angle}" }

  // A speed is written just as BOAT SPEED writes it, and no other cell is given one.
  claim every row, angle in @angles {
    every column, polar in @polars {
      if polar.cells[angle] is :sailing(_) {
        result[row + 1][column + 1] == report.speed_label(polar.cells[angle])
      } else {
        result[row + 1][column + 1] == "0.00"
      }
    }
  }

  var lines: List<List<Text>> = [[`TWA\TWS`] + @polars.map(polar => "{polar.wind}")]
  for angle in @angles {
    lines.push(["{angle}"] + @polars.map(polar => speed_field(polar.cells[angle])))
  }

  lines
}

// The router reads only numbers, and takes 0.00 to mean that she can't sail.
fn speed_field(entry: Cell) -> Text {
  if entry is :sailing(_) { report.speed_label(entry) } else { "0.00" }
}

pub spec fn PolarFile.has_unsolved(self) -> Bool {
  any polar in @polars {
    any angle in @angles { polar.cells[angle] is :unsolved(_) }
  }
}

// The file can't tell an unsolved cell from an unsailable one, so this has to go with it.
pub fn PolarFile.warning(self) -> Text? {
  claim (result is not none) == @has_unsolved()

  var lines = List<Text>()
  for polar in @polars {
    for angle in @angles {
      :unsolved(reason) = polar.cells[angle] else continue
      lines.push("  {polar.wind} kn, {angle}°: {reason.explanation}")
    }
  }

  if lines.is_empty() { return none }
  "these cells are unsolved, but your router will read their 0.00 as unsailable:\n"
    + lines.join("\n")
}
