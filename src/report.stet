// Lays out the page as plain text.
import unicode { Align }
import ./solver/balance { Unsolved }
import ./boat { Boat }
import ./cell { Cell, Choice, Unsailable }
import ./forces { Course }
import ./plan { Changes }
import ./polar { Angle, Leg, Polar }
import ./rig { Rig }

// The whole page, with a blank line between its sections.
pub fn page(
  boat: Boat,
  polars: [Polar],
  angles: [Angle],
  changes: Changes? = none,
  has_details: Bool = false,
) -> Text {
  var sections: List<Text> = [
    "{boat.name}\nHeel limit {boat.crew.max_heel}°. Winds are true, and speeds are in knots.\n",
    "BOAT SPEED\n" + grid(polars, angles, :right, entry => speed_label(entry)),
    "BEST ANGLES UPWIND\n" + best_angles(boat, polars, :upwind),
    "BEST ANGLES DOWNWIND\n" + best_angles(boat, polars, :downwind),
    "SAIL CHART\n" + grid(polars, angles, :left, entry => chart_label(boat, entry)),
  ]

  if changes is some(planned) { sections.push(sail_changes(boat, planned)) }
  sections.push("KEY\n" + key(boat))

  gaps = polars.flat_map(polar => unsolved_ranges(polar))
  if not gaps.is_empty() {
    sections.push("UNSOLVED\n" + unicode.format_table(gaps, [:right, :right]))
  }

  if has_details {
    sections += polars.map(polar => details(boat, polar, angles))
  }

  sections.join("\n")
}

// How she sails at each angle in one wind, or why she doesn't.
fn details(boat: Boat, polar: Polar, angles: [Angle]) -> Text {
  var rows: List<List<Text>> = [
    ["Angle", "AWS", "AWA", "Speed", "Heel", "Leeway", "Power", "Sails"],
  ]
  blanks = List<Text>.filled(6, "-")
  for angle in angles {
    columns = match polar.cells[angle] {
      :sailing(choice) => {
        apparent = Course { wind: polar.wind, angle: F64(angle) }.apparent(choice.motion.speed)
        most = choice.rig.max_apparent_wind(boat)
        [rounded_within(apparent.speed(), 10.0, 0.0, most).to_fixed(1), degrees(apparent.angle())]
          + choice_columns(boat, choice)
      }
      :unsolved(reason) => blanks + [unsolved_label(reason)]
      :unsailable(reason) => blanks + [unsailable_label(reason)]
    }

    rows.push(["{angle}°"] + columns)
  }

  "IN {polar.wind} KNOTS\n" + unicode.format_table(rows, List.filled(7, Align.right))
}

fn sail_changes(boat: Boat, changes: Changes) -> Text {
  var rows: List<List<Text>> = [["Angle", "From", "To", "Hold", "Loss", "Sails"]]
  for plan in changes.plans {
    for row in plan.rows {
      columns: List<Text> = match row.advice {
        :carry(rig, hold, loss) => ["{hold}", loss.to_fixed(2), rig_label(boat, rig)]
        :unsolved(reason) => ["-", "-", unsolved_label(reason)]
        :unsailable(reason) => ["-", "-", unsailable_label(reason)]
      }

      rows.push(["{plan.angle}°", "{row.from}", "{row.to}"] + columns)
    }
  }

  "SAIL CHANGES WITHIN {changes.slack}%\n" + unicode.format_table(rows, List.filled(5, Align.right))
}

fn unsolved_label(reason: Unsolved) -> Text { "unsolved: {reason.explanation}" }

fn unsailable_label(reason: Unsailable) -> Text { "unsailable: {reason.explanation}" }

// Covers every degree, and not just those that are printed, since they all bear on the best angles.
fn unsolved_ranges(polar: Polar) -> List<List<Text>> {
  var rows = List<List<Text>>(), first = 0
  for angle, entry in polar.cells {
    if angle < 180 and polar.cells[angle + 1] == entry { continue }
    if entry is :unsolved(reason) {
      range = if first == angle { "{angle}°" } else { "{first}° to {angle}°" }
      rows.push(["{polar.wind} kn", range, reason.explanation])
    }

    first = angle + 1
  }

  rows
}

// Has a row for each angle and a column for each wind.
fn grid(polars: [Polar], angles: [Angle], align: Align, label: fn(Cell) -> Text) -> Text {
  var rows: List<List<Text>> = [["Angle"] + polars.map(polar => "{polar.wind} kn")]
  for angle in angles {
    rows.push(["{angle}°"] + polars.map(polar => label(polar.cells[angle])))
  }

  unicode.format_table(rows, [Align.right] + List.filled(polars.size, align))
}

pub fn speed_label(entry: Cell) -> Text {
  cell_label(entry, choice => choice.motion.speed.to_fixed(2))
}

fn chart_label(boat: Boat, entry: Cell) -> Text {
  cell_label(entry, choice => rig_label(boat, choice.rig))
}

// A cell with no choice has the same mark in every grid.
fn cell_label(entry: Cell, choice_label: fn(Choice) -> Text) -> Text {
  match entry {
    :sailing(choice) => choice_label(choice)
    :unsolved(_) => "unsolved"
    :unsailable(_) => "unsailable"
  }
}

// Gives "J3", or "J3 r1" with a reef. If two sails can be reefed, "J3 r1/0" has the reef in each.
fn rig_label(boat: Boat, rig: Rig) -> Text {
  name = boat.combinations[rig.combination].name
  if rig.sails.all(hoisted => hoisted.reef == 0) { return name }
  reefable = rig.sails.filter(hoisted => not boat.sails[hoisted.sail].reefs.is_empty())
  "{name} r{reefable.map(hoisted => "{hoisted.reef}").join("/")}"
}

fn best_angles(boat: Boat, polars: [Polar], leg: Leg) -> Text {
  var rows: List<List<Text>> = [
    ["Wind", "Angle", "VMG", "Speed", "Heel", "Leeway", "Power", "Sails"],
  ]
  for polar in polars {
    var row: List<Text> = ["{polar.wind} kn"]
    unsolved = polar.unsolved_count(leg)
    if polar.best(leg) is some(best) {
      row += ["{best.angle}°", best.made_good.to_fixed(2)] + choice_columns(boat, best.choice)
      if unsolved > 0 {
        row.push("(uncertain: {unsolved.with_noun("angle", "angles")} unsolved)")
      }
    } else {
      row += List<Text>.filled(6, "-")
      row.push(if unsolved > 0 { "unsolved" } else { "unsailable" })
    }

    rows.push(row)
  }

  unicode.format_table(rows, List.filled(7, Align.right))
}

fn choice_columns(boat: Boat, choice: Choice) -> List<Text> {
  (max_heel, stall) = (boat.crew.max_heel, boat.keel.stall_leeway)
  power = rounded_within(choice.power, 100.0, choice.rig.min_power(boat), 1.0)
  [
    choice.motion.speed.to_fixed(2),
    degrees(rounded_within(choice.motion.heel, 10.0, -max_heel, max_heel)),
    degrees(rounded_within(choice.motion.leeway, 10.0, -stall, stall)),
    "{(100.0 * power).to_fixed(0)}%",
    rig_label(boat, choice.rig),
  ]
}

// The fastest trim often lies right on a limit, and rounding mustn't print it as beyond that.
fn rounded_within(value: F64, steps_per_unit: F64, low: F64, high: F64) -> F64 {
  steps = (value * steps_per_unit).round()
  nearest = steps / steps_per_unit
  if nearest > high { return (steps - 1.0) / steps_per_unit }
  if nearest < low { (steps + 1.0) / steps_per_unit } else { nearest }
}

fn degrees(angle: F64) -> Text {
  digits = angle.to_fixed(1)
  if digits == "-0.0" { "0.0°" } else { "{digits}°" }
}

// Sails are listed in the boat's order, which is also the order of the reefs in a label.
fn key(boat: Boat) -> Text {
  var rows = List<List<Text>>()
  for combination in boat.combinations {
    names = boat.sails.filter(sail => combination.has(sail)).map(sail => {
      if sail.on_board { "{sail.name}" } else { "{sail.name} (not on board)" }
    })

    rows.push([combination.name, names.join(" + ")])
  }

  rows.push(["r1, r2", "first reef, second reef; r1/0 has one for each sail that can be reefed"])
  rows.push(["unsailable", "no sails on board drive her within the limits"])
  rows.push(["unsolved", "no answer was found, and none has been guessed"])
  unicode.format_table(rows, [])
}
