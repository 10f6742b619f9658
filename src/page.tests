// Reads a printed page back, and holds it to the rules in NOTES.md. It goes by what a navigator
// has: the page, her boat and what she asked for. It calls none of the program's code.
import ./boat { Boat, Sail, SailSize }
import ./model { Model }

// `boat` already has her heel limit, and her sails that are ashore. `angles` has every degree.
pub data Request { boat: Boat, winds: List<F64>, angles: List<Int> }

// One line of a wind's details.
data Entry { angle: Int, apparent: Text, trim: List<Text>, label: Text }

pub fn expect_rules_kept(page: Str, request: Request) {
  expect page.lines()[1].starts_with("Heel limit {request.boat.crew.max_heel}°.")
  expect_key(page, request.boat)

  var unsolved = List<(Text, Int)>()
  for column, wind in request.winds {
    entries = read_details(page, wind)
    expect entries.map(entry => entry.angle) == request.angles
    expect_column(
      page,
      "BOAT SPEED",
      column,
      wind,
      entries,
      entry => entry.mark() else entry.trim[0],
    )
    expect_column(page, "SAIL CHART", column, wind, entries, entry => entry.mark() else entry.label)
    for entry in entries { expect_sound(request.boat, wind, entry) }

    // The model's search is too slow for every cell, and the angles are in no order.
    for entry in entries[..3] { expect_fastest(request.boat, wind, entry) }

    upwind = entries.filter(entry => entry.angle < 90)
    expect_best(section(page, "BEST ANGLES UPWIND")[column + 1], wind, upwind)
    downwind = entries.filter(entry => entry.angle > 90)
    expect_best(section(page, "BEST ANGLES DOWNWIND")[column + 1], wind, downwind)

    for entry in entries.sorted_by(entry => entry.angle) {
      if entry.mark() == "unsolved" { unsolved.push(("{wind} kn {entry.label}", entry.angle)) }
    }
  }

  expect read_unsolved(page) == unsolved
}

// Returns the lines under a heading, split into columns, or none at all if there's no such heading.
pub fn section(page: Str, heading: Str) -> List<List<Text>> {
  (_, some(rest)) = page.cut_text("\n\n{heading}\n") else return []
  rest.cut_text("\n\n").0.lines().map(line => {
    line.split_text("  ").filter(part => not part.is_blank()).map(part => "{part.trim()}")
  })
}

// Returns the rows under a table's column headings, each with one space between its columns.
pub fn rows_of(page: Str, heading: Str) -> List<Text> {
  section(page, heading)[1..].map(row => row.join(" "))
}

fn number(text: Str) -> F64 {
  text.trim_suffix("°").trim_suffix("%").to_float() else panic("not a number")
}

fn whole_degrees(text: Str) -> Int { text.trim_suffix("°").to_int() else panic("not an angle") }

fn read_details(page: Str, wind: F64) -> List<Entry> {
  rows = section(page, "IN {wind} KNOTS")
  expect rows[0] == ["Angle", "AWS", "AWA", "Speed", "Heel", "Leeway", "Power", "Sails"]
  rows[1..].map(row => Entry {
    angle: whole_degrees(row[0]),
    apparent: row[1],
    trim: row[3..7],
    label: row[7],
  })
}

fn Entry.mark(self) -> Text? {
  (mark, some(_)) = @label.cut(':') else return none
  expect mark == "unsolved" or mark == "unsailable"
  "{mark}"
}

fn Entry.speed(self) -> F64 { number(@trim[0]) }

// Has an item for each degree of each range.
fn read_unsolved(page: Str) -> List<(Text, Int)> {
  var cells = List<(Text, Int)>()
  for row in section(page, "UNSOLVED") {
    (first, last) = row[1].cut_text(" to ")
    for angle in whole_degrees(first)..=whole_degrees(last else first) {
      cells.push(("{row[0]} unsolved: {row[2]}", angle))
    }
  }

  cells
}

// The key lists a combination's sails in the boat's order.
fn sails_of(boat: Boat, name: Str) -> List<Sail> {
  combination = boat.combinations.first_where(combination => combination.name == name)
    else panic("the chart names a combination that isn't permitted")
  boat.sails.filter(sail => combination.sails.has(sail.name))
}

fn expect_key(page: Str, boat: Boat) {
  rows = section(page, "KEY")
  for at, combination in boat.combinations {
    names = sails_of(boat, combination.name).map(sail => {
      if sail.on_board { "{sail.name}" } else { "{sail.name} (not on board)" }
    })

    expect rows[at] == [combination.name, names.join(" + ")]
  }
}

fn expect_column(
  page: Str,
  heading: Str,
  column: Int,
  wind: F64,
  entries: [Entry],
  text: fn(Entry) -> Text,
) {
  expect section(page, heading).map(row => (row[0], row[column + 1]))
    == [("Angle", "{wind} kn")] + entries.map(entry => ("{entry.angle}°", text(entry)))
}

// "C1 r1/0" has a reef for each sail that can be reefed, in the key's order.
pub fn read_label(boat: Boat, label: Str) -> List<(Sail, SailSize)> {
  (name, suffix) = label.cut_text(" r")
  sails = sails_of(boat, name)
  digits = suffix else return sails.map(sail => (sail, sail.size))
  var reefs = digits.split('/').map(digit => digit.to_int() else panic("not a reef"))
  expect reefs.size == sails.count(sail => not sail.reefs.is_empty())

  var dressed = List<(Sail, SailSize)>()
  for sail in sails {
    reef = if sail.reefs.is_empty() { 0 } else { reefs.remove(0) }
    dressed.push((sail, ([sail.size] + sail.reefs)[reef]))
  }

  dressed
}

fn expect_sound(boat: Boat, wind: F64, entry: Entry) {
  if entry.mark() is not none {
    expect entry.apparent == "-" and entry.trim == ["-", "-", "-", "-"]
    return
  }

  [speed, heel, leeway, percent] = entry.trim.map(text => number(text)) else panic("four figures")
  sails = read_label(boat, entry.label)
  expect heel.abs() <= boat.crew.max_heel and leeway.abs() <= boat.keel.stall_leeway
  for (sail, _) in sails {
    expect sail.on_board and wind <= sail.max_true_wind
    expect number(entry.apparent) <= (sail.max_apparent_wind else F64.infinity())
    expect sail.min_power <= percent / 100.0 <= 1.0
  }

  // The figures are rounded, so the model has to give them somewhere within that rounding.
  var states = List<model.State>()
  for power in [(percent - 1.0) / 100.0, percent / 100.0, (percent + 0.5) / 100.0] {
    trimmed = Model { boat, sails, wind, angle: F64(entry.angle), power }
    states += [trimmed.held_at(speed - 0.005), trimmed.held_at(speed + 0.005)]
  }

  expect spans(states.map(state => state.surplus()), 0.0, 0.001)
  expect spans(states.map(state => state.heel), heel, 0.101)
  expect spans(states.map(state => state.leeway), leeway, 0.101)
  expect spans(states.map(state => state.apparent), number(entry.apparent), 0.101)
}

fn spans(values: [F64], value: F64, margin: F64) -> Bool {
  values.any(low => low - margin <= value) and values.any(high => value <= high + margin)
}

fn expect_fastest(boat: Boat, wind: F64, entry: Entry) {
  rivals = model.trims(boat, wind, F64(entry.angle))
  if entry.mark() == "unsolved" {
    expect entry.label == "unsolved: she would outrun the resistance table"
    model.expect_outrun(rivals)
  } else {
    model.expect_unbeaten(rivals, if entry.mark() is none { entry.speed() + 0.005 } else { none })
  }
}

fn Entry.made_good(self) -> F64 { @speed() * F64(@angle).to_radians().cos().abs() }

fn expect_best(row: [Text], wind: F64, leg: [Entry]) {
  solved = leg.filter(entry => entry.mark() is none)
  unsolved = leg.count(entry => entry.mark() == "unsolved")
  expect row[0] == "{wind} kn"
  if solved.is_empty() {
    expect row[1..].join(" ")
      == "- - - - - - {if unsolved > 0 { "unsolved" } else { "unsailable" }}"
    return
  }

  best = solved.first_where(entry => entry.angle == whole_degrees(row[1]))
    else panic("the best angle wasn't solved, or is on the other leg")
  expect row[3..7] == best.trim and row[7] == best.label

  // The speeds and the VMG are each rounded to a hundredth.
  made_good = number(row[2])
  expect made_good.is_near(best.made_good(), 0.01)
  expect solved.all(entry => entry.made_good() <= made_good + 0.01)

  warning = "(uncertain: {unsolved} {if unsolved == 1 { "angle" } else { "angles" }} unsolved)"
  expect row[8..].join(" ") == if unsolved > 0 { warning } else { "" }
}
