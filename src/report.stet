// Lays out the results as plain text.
import unicode { Align }
import ./boat { Boat }
import ./cell { Cell, Choice }
import ./polar { Angle, Leg, Polar }
import ./rig { Rig }

pub fn summary(boat: Boat, polars: [Polar], angles: [Angle]) -> Text {
  sections: List<Text> = [
    "{boat.name}\nHeel limit {boat.crew.max_heel}°. Winds are true, and speeds are in knots.\n",
    "BOAT SPEED\n" + grid(polars, angles, :right, entry => speed_label(entry)),
    "BEST ANGLES UPWIND\n" + best_angles(boat, polars, :upwind),
    "BEST ANGLES DOWNWIND\n" + best_angles(boat, polars, :downwind),
    "SAIL CHART\n" + grid(polars, angles, :left, entry => chart_label(boat, entry)),
    "KEY\n" + key(boat),
  ]
  sections.join("\n")
}

// Has a row for each angle and a column for each wind.
fn grid(polars: [Polar], angles: [Angle], align: Align, label: fn(Cell) -> Text) -> Text {
  var rows: List<List<Text>> = [["Angle"] + polars.map(polar => "{polar.wind} kn")]
  for angle in angles {
    rows.push(["{angle}°"] + polars.map(polar => label(polar.cells[angle])))
  }

  unicode.format_table(rows, [Align.right] + List.filled(polars.size, align))
}

fn speed_label(entry: Cell) -> Text {
  match entry {
    :sailing(choice) => choice.motion.speed.to_fixed(2)
    :unsolved(_) => "unsolved"
    :unsailable(_) => "unsailable"
  }
}

fn chart_label(boat: Boat, entry: Cell) -> Text {
  match entry {
    :sailing(choice) => rig_label(boat, choice.rig)
    :unsolved(_) => "unsolved"
    :unsailable(_) => "unsailable"
  }
}

// Gives "J3", or "J3 r1" with a reef. If two sails can be reefed, "J3 r1/0" has the reef in each.
fn rig_label(boat: Boat, rig: Rig) -> Text {
  name = boat.combinations[rig.combination].name
  if rig.sails.all(hoisted => hoisted.reef == 0) { return name }
  reefable = rig.sails.filter(hoisted => not boat.sails[hoisted.sail].reefs.is_empty())
  "{name} r{reefable.map(hoisted => "{hoisted.reef}").join("/")}"
}

fn best_angles(boat: Boat, polars: [Polar], leg: Leg) -> Text {
  var rows: List<List<Text>> = [
    ["Wind", "Angle", "VMG", "Speed", "Heel", "Leeway", "Power", "Sails"],
  ]
  for polar in polars {
    var row: List<Text> = ["{polar.wind} kn"]
    unsolved = polar.unsolved_count(leg)
    if polar.best(leg) is some(best) {
      row += ["{best.angle}°", best.made_good.to_fixed(2)] + trim_columns(best.choice)
      row.push(rig_label(boat, best.choice.rig))
      if unsolved > 0 {
        row.push("(uncertain: {unsolved.with_noun("angle", "angles")} unsolved)")
      }
    } else {
      row += List<Text>.filled(6, "-")
      row.push(if unsolved > 0 { "unsolved" } else { "unsailable" })
    }

    rows.push(row)
  }

  unicode.format_table(rows, List.filled(7, Align.right))
}

fn trim_columns(choice: Choice) -> List<Text> {
  [
    choice.motion.speed.to_fixed(2),
    degrees(choice.motion.heel),
    degrees(choice.motion.leeway),
    "{(100.0 * choice.power).to_fixed(0)}%",
  ]
}

fn degrees(angle: F64) -> Text {
  digits = angle.to_fixed(1)
  if digits == "-0.0" { "0.0°" } else { "{digits}°" }
}

// Sails are listed in the boat's order, which is also the order of the reefs in a label.
fn key(boat: Boat) -> Text {
  var rows = List<List<Text>>()
  for combination in boat.combinations {
    names = boat.sails.filter(sail => combination.has(sail)).map(sail => {
      if sail.on_board { "{sail.name}" } else { "{sail.name} (not on board)" }
    })

    rows.push([combination.name, names.join(" + ")])
  }

  rows.push(["r1, r2", "first reef, second reef; r1/0 has one for each sail that can be reefed"])
  rows.push(["unsailable", "no sails on board drive her within the limits"])
  rows.push(["unsolved", "no answer was found, and none has been guessed"])
  unicode.format_table(rows, [])
}
