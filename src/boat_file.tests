import json
import random
import ./boatyard
import ./cell
import ./fleet { sail_named }
import ./forces { Course }

// Returns why the example is refused once `before` is replaced in it.
fn refusal(before: Str, after: Str) -> Text {
  _ = read(fleet.edited(fleet.petrel_json, before, after)) catch e { return e.message }
  "accepted"
}

test "the example is read, with its defaults" {
  boat = fleet.petrel()
  expect boat.sails.size == 8 and boat.combinations.size == 7
  main = sail_named(boat, "Main")
  expect main.on_board and main.min_power == 0.4
  expect main.size_at(0).area == 52.0 and main.size_at(2).area == 29.0
  expect sail_named(boat, "Light jib").max_apparent_wind == 22.0
}

test "a missing or misspelled limit is refused" {
  expect refusal(`"max_true_wind": 38,`, "").contains("max_true_wind")
  expect refusal(`"max_heel": 25`, "").contains("max_heel")
  expect refusal("max_apparent_wind", "max_aparent_wind").contains("max_aparent_wind")
}

test "a number out of range is refused, by its path" {
  expect refusal(`"max_heel": 25`, `"max_heel": 90`)
    == `"crew.max_heel": must be between 0 and 90 degrees`
  expect refusal(`"span": 2.5`, `"span": 0`) == `"keel.span": must be more than zero`
  expect refusal(`"span": 2.5`, `"span": 1e999`).contains("keel.span")
  expect refusal(`"min_power": 0.7,`, `"min_power": 70,`).contains("must be from 0 to 1")
  expect refusal(`"center": 8.6, "head": 18.5`, `"center": 18.5, "head": 8.6`).contains("its head")
  expect refusal("[2, 55]", "[20, 55]").contains("rising order")
}

test "the hull's tables have to reach from rest to the heel limit" {
  expect refusal("[0, 0], [1, 15]", "[1, 15]") == "hull.resistance must start at 0 knots"
  expect refusal("[0, 0], [1, 15]", "[0, 9], [1, 15]") == "hull.resistance must be 0 at 0 knots"
  expect refusal(`"max_heel": 25`, `"max_heel": 40`) == "accepted"
  expect refusal(`"max_heel": 25`, `"max_heel": 41`)
    == "hull.righting_moment must run from 0 degrees to the crew's heel limit of 41"
  expect refusal("[0, 1], ", "").starts_with("hull.heel_drag must run from 0 degrees")
}

test "a whole stability curve is accepted, though it ends below zero" {
  expect refusal("[40, 85000]", "[40, 85000], [120, 0], [150, -30000], [180, 0]") == "accepted"
}

// Her file with this text for its righting moment.
fn with_stability(boat: Boat, rows: Str) -> List<u8> {
  fleet.edited(json.encode(boat), json.encode(boat.hull.righting_moment), rows)
}

fn is_stable_to(rows: Str, max_heel: F64) -> Bool {
  _ = read(with_stability(fleet.plain(), rows), max_heel: max_heel) catch e {
    expect e.message.starts_with("hull.righting_moment can't be negative")
    return false
  }

  true
}

test "a righting moment may reach zero within the limit in force, but not go below it" {
  (rows, last_stable) = each(
    ("[[0, 13000], [10, 60000], [40, 40000], [60, 0], [70, -20000], [90, 0]]", 60.0),
    ("[[0, 13000], [20, 10000], [30, -10000], [90, 50000]]", 25.0),
    ("[[0, 0], [10, 0], [20, -1], [21, 9000], [90, 9000]]", 10.0),
  )
  expect is_stable_to(rows, last_stable - 1.0) and is_stable_to(rows, last_stable)
  expect not is_stable_to(rows, last_stable + each(1e-9, 1.0, 25.0))
}

test "a righting moment that's below zero when she's upright is refused" {
  expect not is_stable_to("[[0, -1], [40, 40000]]", 30.0)
}

// The line crosses zero exactly at the limit. Its heels are in tenths, which floats have to round.
test "rounding doesn't refuse a righting moment of exactly zero at the limit" (seed: u64) {
  var rng = random.new(seed)
  for _ in 0..50 {
    (limit, slope) = (rng.between(20, 890), rng.between(1, 900))
    (before, after) = (rng.between(1, limit - 1), rng.between(1, 900))
    above = "[{F64(limit - before) / 10.0}, {slope * before}]"
    below = "[{F64(limit + after) / 10.0}, {-slope * after}]"
    expect is_stable_to("[[0, 0], {above}, {below}]", F64(limit) / 10.0)
    expect not is_stable_to("[[0, 0], {above}, {below}]", F64(limit) / 10.0 + 1e-9)
  }
}

test "negative moments beyond the heel limit change no cell" (seed: u64) {
  set_time_limit(120s)
  var rng = random.new(seed), boat = boatyard.draw_boat(edit rng)
  if rng.chance(0.5) {
    boat.hull.righting_moment = boatyard.draw_peaked_righting_moment(edit rng)
  }

  if rng.chance(0.3) { boat.crew.max_heel = 40.0 }

  var rows: List<(F64, F64)> = copy boat.hull.righting_moment
  for heel in [boatyard.number(edit rng, 40.01, 80.0), 120.0, 180.0] {
    rows.push((heel, boatyard.number(edit rng, -90000.0, 30000.0)))
  }

  whole = read(with_stability(boat, json.encode(rows)))
  expect whole.hull.righting_moment == rows
  for _ in 0..10 {
    course = Course { wind: boatyard.draw_wind(edit rng, boat), angle: F64(rng.between(15, 180)) }
    expect cell.solve(whole, course) == cell.solve(boat, course)
  }
}

test "a negative number is refused, unless it's a lift or a righting moment" {
  (before, after, path) = each(
    ("[2, 55]", "[2, -55]", "resistance"),
    ("[0, 0], [1, 15]", "[-1, 0], [0, 0], [1, 15]", "resistance"),
    ("[40, 1.8]", "[40, 1.8], [150, -1]", "heel_drag"),
    ("[0, 1], ", "[-5, 1], [0, 1], ", "heel_drag"),
    ("[0, 13000]", "[-10, 0], [0, 13000]", "righting_moment"),
    ("[0, 0], [7, 0.86]", "[-7, 0], [7, 0.86]", "lift"),
    ("[180, 1.3]", "[180, -0.1]", "drag"),
    ("[0, 0.04]", "[-1, 0.04]", "drag"),
  )
  expect refusal(before, after).contains("{path}\": can't hold a negative number")
  expect refusal(`"depth": 1.1`, `"depth": -1.1`) == `"keel.depth": must be zero or more`
}

test "a sail that makes no sense is refused" {
  expect refusal(`"name": "Trysail"`, `"name": "Main"`) == `"Main" is in sails twice`
  expect refusal(`"name": "Trysail"`, `"name": "a\nb"`).contains("control characters")
  expect refusal("[180, 1.3]", "[181, 1.3]") == `sail "Main" has an angle of more than 180 degrees`
  expect refusal(`"area": 29`, `"area": 41`) == `sail "Main" must get smaller with each reef`

  code_zero_drag = "[28, 0.12], [35, 0.12], [45, 0.16], [60, 0.26], [80, 0.42], [110, 0.6]"
  expect refusal(code_zero_drag, "[0, 1], [28, 1]")
    == `sail "Code zero" has no range of angles with both lift and drag`
}

test "a combination has a clear name, and known sails" {
  expect refusal(`"J3"`, `"J1"`) == `"J1" is in combinations twice`
  expect refusal(`"J3"`, `"J1 r1"`) == `combination "J1 r1" needs a name of one word`
  expect refusal(`"J3"`, `"Unsolved"`).contains("named like a mark")
  expect refusal(`["Main", "Runner"]`, "[]") == `combination "A2" has no sails`
  expect refusal(`["Main", "Runner"]`, `["Main", "Main"]`) == `"Main" is in combination "A2" twice`
  expect refusal(`["Main", "Runner"]`, `["Main", "A2"]`)
    == `combination "A2" has "A2", which isn't in sails`
}

test "J3 can't be listed again with a zero-width space after it" {
  expect refusal(`"J1"`, `"J3\u200b"`).contains("invisible")
}

// Default_Ignorable_Code_Point, as first and last code points, from Unicode's own list.
const invisible: List<(u32, u32)> = [
  (0xad, 0xad),
  (0x34f, 0x34f),
  (0x61c, 0x61c),
  (0x115f, 0x1160),
  (0x17b4, 0x17b5),
  (0x180b, 0x180f),
  (0x200b, 0x200f),
  (0x202a, 0x202e),
  (0x2060, 0x206f),
  (0x3164, 0x3164),
  (0xfe00, 0xfe0f),
  (0xfeff, 0xfeff),
  (0xffa0, 0xffa0),
  (0xfff0, 0xfff8),
  (0x1bca0, 0x1bca3),
  (0x1d173, 0x1d17a),
  (0xe0000, 0xe0fff),
]

fn character(code: u32) -> Char { Char.of(code) else panic("not a character") }

test "no invisible character gets into a combination's name, wherever it stands" {
  for (first, last) in invisible {
    for code in first..=last {
      c = character(code)
      for name in ["{c}", "{c}J3", "J{c}3", "J3{c}"] {
        expect refusal(`"J1"`, "\"{name}\"").contains("invisible")
      }
    }

    for code in [first - 1, last + 1] {
      expect not refusal(`"J1"`, "\"J{character(code)}\"").contains("invisible")
    }
  }
}

test "names that only look alike are accepted, and so is an invisible character in other names" {
  expect refusal(`"J1"`, each(`"\u04083"`, `"Ge\u0301nois"`, `"\u5e06"`)) == "accepted"
  expect refusal("Trysail", `Try\u00adsail`) == "accepted"
  expect refusal("Petrel", `Petrel \u26f5\ufe0f`) == "accepted"
  expect refusal(`"J1"`, each(`""`, `"J\t1"`)).contains("blank or hold control characters")
}

test "a damaged file is refused, or gives a boat that can be solved" (position: u16, byte: u8?) {
  var source = copy fleet.petrel_json
  at = Int(position) % source.size
  if byte is some(new_byte) { source[at] = new_byte } else { _ = source.remove(at) }
  boat = read(source) catch _ { return }
  _ = cell.solve(boat, Course { wind: 12.0, angle: 90.0 })
}
