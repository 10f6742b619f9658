import ./cell
import ./fleet
import ./forces { Course }

// Returns why the example is refused once `before` is replaced in it.
fn refusal(before: Str, after: Str) -> Text {
  _ = read(fleet.petrel_json.replace(before, after)) catch e { return e.message }
  "accepted"
}

test "the example is read, with its defaults" {
  boat = fleet.petrel()
  expect boat.sails.size == 8 and boat.combinations.size == 7
  expect boat.sails[0].on_board and boat.sails[0].min_power == 0.4
  expect boat.sails[0].size_at(0).area == 52.0 and boat.sails[0].size_at(2).area == 29.0
  expect boat.sails[2].max_apparent_wind == 22.0
}

test "a missing or misspelled limit is refused" {
  expect refusal(`"max_true_wind": 38,`, "").contains("max_true_wind")
  expect refusal(`"max_heel": 25`, "").contains("max_heel")
  expect refusal("max_apparent_wind", "max_aparent_wind").contains("max_aparent_wind")
}

test "a number out of range is refused, by its path" {
  expect refusal(`"max_heel": 25`, `"max_heel": 90`)
    == `"crew.max_heel": must be between 0 and 90 degrees`
  expect refusal(`"span": 2.5`, `"span": 0`) == `"keel.span": must be more than zero`
  expect refusal(`"span": 2.5`, `"span": 1e999`).contains("keel.span")
  expect refusal(`"min_power": 0.7,`, `"min_power": 70,`).contains("must be from 0 to 1")
  expect refusal(`"center": 8.6, "head": 18.5`, `"center": 18.5, "head": 8.6`).contains("its head")
  expect refusal("[2, 55]", "[20, 55]").contains("rising order")
}

test "the hull's tables have to reach from rest to the heel limit" {
  expect refusal("[0, 0], [1, 15]", "[1, 15]") == "hull.resistance must start at 0 knots"
  expect refusal("[0, 0], [1, 15]", "[0, 9], [1, 15]") == "hull.resistance must be 0 at 0 knots"
  expect refusal(`"max_heel": 25`, `"max_heel": 40`) == "accepted"
  expect refusal(`"max_heel": 25`, `"max_heel": 41`)
    == "hull.righting_moment must run from 0 degrees to the crew's heel limit of 41"
  expect refusal("[0, 1], ", "").starts_with("hull.heel_drag must run from 0 degrees")
}

test "a whole stability curve is accepted, though it ends below zero" {
  expect refusal("[40, 85000]", "[40, 85000], [120, 0], [150, -30000], [180, 0]") == "accepted"
}

test "a sail that makes no sense is refused" {
  expect refusal(`"name": "Trysail"`, `"name": "Main"`) == `"Main" is in sails twice`
  expect refusal(`"name": "Trysail"`, `"name": "a\nb"`).contains("control characters")
  expect refusal("[180, 1.3]", "[181, 1.3]") == `sail "Main" has an angle of more than 180 degrees`
  expect refusal(`"area": 29`, `"area": 41`) == `sail "Main" must get smaller with each reef`

  code_zero_drag = "[28, 0.12], [35, 0.12], [45, 0.16], [60, 0.26], [80, 0.42], [110, 0.6]"
  expect refusal(code_zero_drag, "[0, 1], [28, 1]")
    == `sail "Code zero" has no range of angles with both lift and drag`
}

test "a combination has a clear name, and known sails" {
  expect refusal(`"J3"`, `"J1"`) == `"J1" is in combinations twice`
  expect refusal(`"J3"`, `"J1 r1"`) == `combination "J1 r1" needs a name of one word`
  expect refusal(`"J3"`, `"Unsolved"`).contains("named like a mark")
  expect refusal(`["Main", "Runner"]`, "[]") == `combination "A2" has no sails`
  expect refusal(`["Main", "Runner"]`, `["Main", "Main"]`) == `"Main" is in combination "A2" twice`
  expect refusal(`["Main", "Runner"]`, `["Main", "A2"]`)
    == `combination "A2" has "A2", which isn't in sails`
}

test "J3 can't be listed again with a zero-width space after it" {
  expect refusal(`"J1"`, `"J3\u200b"`).contains("invisible")
}

// Default_Ignorable_Code_Point, as first and last code points, from Unicode's own list.
const invisible: List<(u32, u32)> = [
  (0xad, 0xad),
  (0x34f, 0x34f),
  (0x61c, 0x61c),
  (0x115f, 0x1160),
  (0x17b4, 0x17b5),
  (0x180b, 0x180f),
  (0x200b, 0x200f),
  (0x202a, 0x202e),
  (0x2060, 0x206f),
  (0x3164, 0x3164),
  (0xfe00, 0xfe0f),
  (0xfeff, 0xfeff),
  (0xffa0, 0xffa0),
  (0xfff0, 0xfff8),
  (0x1bca0, 0x1bca3),
  (0x1d173, 0x1d17a),
  (0xe0000, 0xe0fff),
]

fn character(code: u32) -> Char { Char.of(code) else panic("not a character") }

test "no invisible character gets into a combination's name, wherever it stands" {
  for (first, last) in invisible {
    for code in first..=last {
      c = character(code)
      for name in ["{c}", "{c}J3", "J{c}3", "J3{c}"] {
        expect refusal(`"J1"`, "\"{name}\"").contains("invisible")
      }
    }

    for code in [first - 1, last + 1] {
      expect not refusal(`"J1"`, "\"J{character(code)}\"").contains("invisible")
    }
  }
}

test "names that only look alike are accepted, and so is an invisible character in other names" {
  expect refusal(`"J1"`, each(`"\u04083"`, `"Ge\u0301nois"`, `"\u5e06"`)) == "accepted"
  expect refusal("Trysail", `Try\u00adsail`) == "accepted"
  expect refusal("Petrel", `Petrel \u26f5\ufe0f`) == "accepted"
  expect refusal(`"J1"`, each(`""`, `"J\t1"`)).contains("blank or hold control characters")
}

test "a damaged file is refused, or gives a boat that can be solved" (position: u16, byte: u8?) {
  var source = copy fleet.petrel_json
  at = Int(position) % source.size
  if byte is some(new_byte) { source[at] = new_byte } else { _ = source.remove(at) }
  boat = read(source) catch _ { return }
  _ = cell.solve(boat, Course { wind: 12.0, angle: 90.0 })
}
