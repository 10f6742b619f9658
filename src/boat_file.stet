// Reads a boat from JSON, and refuses one whose parts don't fit together.
import json
import ./boat { Acute, Boat, Combination, Sail }
import ./curve { SignedCurve }

pub data Invalid { message: Text }

// The chart prints these in place of a combination's name.
const marks: List<Text> = ["unsolved", "unsailable"]

// An unknown field is refused, so that a misspelled limit can't go unnoticed. The sails named in
// `without` are taken off the boat, and `max_heel` replaces the file's limit.
pub fn read(source: [u8], without: [Text] = [], max_heel: Acute? = none) -> Boat {
  // The options change the heel limit and what's on board, and the rest is as the file has it.
  claim if succeeds {
    json.decode_strict<Boat>(source) returns written
      and has_options(result, written, without, max_heel)
  }

  claim if succeeds { fits_together(result) }

  // A misspelled sail is refused, since the real one would stay in the chart.
  claim if succeeds {
    every name in without { result.sails.any(sail => sail.name == name) }
  }

  var boat = json.decode_strict<Boat>(source) catch e { fail Invalid { message: "{e}" } }
  if max_heel is some(limit) { boat.crew.max_heel = limit }

  for name in without {
    demand(boat.sails.any(sail => sail.name == name), "there's no sail \"{name}\" to do without")
  }

  for edit sail in boat.sails {
    if without.has(sail.name) { sail.on_board = false }
  }

  check(boat)
  boat
}

spec fn has_options(boat: Boat, written: Boat, without: [Text], max_heel: Acute?) -> Bool {
  identical(boat, Boat { ..written, crew: boat.crew, sails: boat.sails })
    and identical(boat.crew.max_heel, max_heel else written.crew.max_heel)
    and boat.sails.size == written.sails.size
    and every at, sail in written.sails {
      identical(boat.sails[at], Sail {
        ..sail,
        on_board: sail.on_board and not without.has(sail.name),
      })
    }
}

// What the claims about a cell take for granted: a name stands for just one sail or combination,
// and the hull's tables have data for any heel within the limit.
spec fn fits_together(boat: Boat) -> Bool {
  every combination in boat.combinations { has_known_sails(combination, boat.sails) }
    and are_distinct(boat.sails.map(sail => sail.name))
    and are_distinct(boat.combinations.map(combination => combination.name))
    and covers_heel(boat.hull.righting_moment, boat.crew.max_heel)
    and covers_heel(boat.hull.heel_drag, boat.crew.max_heel)
}

spec fn has_known_sails(combination: Combination, sails: [Sail]) -> Bool {
  combination.sails.size > 0
    and every name in combination.sails { sails.any(sail => sail.name == name) }
}

spec fn are_distinct(names: [Text]) -> Bool {
  every later in 0..names.size {
    every earlier in 0..later { names[earlier] != names[later] }
  }
}

spec fn covers_heel(rows: SignedCurve, max_heel: F64) -> Bool {
  rows[0].0 <= 0.0 and max_heel <= rows[rows.size - 1].0
}

fn check(boat: Boat) {
  claim if succeeds { fits_together(boat) }

  demand(curve.start(boat.hull.resistance) == 0.0, "hull.resistance must start at 0 knots")
  demand(boat.hull.resistance[0].1 == 0.0, "hull.resistance must be 0 at 0 knots")
  check_heel_table("hull.righting_moment", boat.hull.righting_moment, boat.crew.max_heel)
  check_stability(boat.hull.righting_moment, boat.crew.max_heel)
  check_heel_table("hull.heel_drag", boat.hull.heel_drag, boat.crew.max_heel)
  check_distinct("sails", boat.sails.map(sail => sail.name))
  for sail in boat.sails { check_sail(sail) }

  demand(not boat.combinations.is_empty(), "combinations can't be empty")
  check_distinct("combinations", boat.combinations.map(combination => combination.name))
  for combination in boat.combinations { check_combination(combination, boat.sails) }
}

fn check_heel_table(name: Str, rows: SignedCurve, max_heel: F64) {
  demand(
    curve.covers(rows, 0.0) and curve.covers(rows, max_heel),
    "{name} must run from 0 degrees to the crew's heel limit of {max_heel}",
  )
}

// Read by straight lines, the moment is least at a row or at the limit. If it's exactly zero at the
// limit, rounding may put it to either side, so it's read a few units in the last place short.
fn check_stability(rows: SignedCurve, max_heel: F64) {
  demand(
    rows.all(row => row.0 > max_heel or row.1 >= 0.0)
      and curve.at(rows, max_heel * (1.0 - 8.0 * F64.epsilon())) >= 0.0,
    "hull.righting_moment can't be negative from 0 degrees to the crew's heel limit of {max_heel}",
  )
}

fn check_sail(sail: Sail) {
  label = "sail \"{sail.name}\""
  demand(
    curve.end(sail.lift) <= 180.0 and curve.end(sail.drag) <= 180.0,
    "{label} has an angle of more than 180 degrees",
  )
  demand(
    curve.start(sail.lift) < curve.end(sail.drag) and curve.start(sail.drag) < curve.end(sail.lift),
    "{label} has no range of angles with both lift and drag",
  )

  for at, reef in sail.reefs {
    demand(reef.area < sail.size_at(at).area, "{label} must get smaller with each reef")
  }
}

fn check_combination(combination: Combination, sails: [Sail]) {
  claim if succeeds { has_known_sails(combination, sails) }

  label = "combination \"{combination.name}\""
  demand(
    not combination.name.char_list().any(c => c.is_space()),
    "{label} needs a name of one word",
  )
  demand(not marks.has(combination.name.lower_ascii()), "{label} is named like a mark in the chart")
  demand(not combination.sails.is_empty(), "{label} has no sails")
  check_distinct(label, combination.sails)

  for name in combination.sails {
    demand(sails.any(sail => sail.name == name), "{label} has \"{name}\", which isn't in sails")
  }
}

fn check_distinct(label: Str, names: [Text]) {
  claim if succeeds { are_distinct(names) }

  for at, name in names {
    demand(not names[..at].has(name), "\"{name}\" is in {label} twice")
  }
}

fn demand(holds: Bool, message: Str) {
  if not holds { fail Invalid { message } }
}
