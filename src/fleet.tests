// Boats that the tests share, and ways to pick their parts by name and to change them.
import ./boat { Boat, Combination, Sail }
import ./boat_file
import ./rig as rigs { Rig }

pub const petrel_json: [u8] = embed "../examples/petrel.json"

pub fn petrel() -> Boat { boat_file.read(petrel_json) }

// The example with just these combinations, and no reefs.
pub fn petrel_under(names: [Str]) -> Boat { without_reefs(with_only(petrel(), names)) }

// The example's rig with no reefs, on a hull that planes or foils from 12 knots. The arguments are
// her resistance at those speeds.
pub fn flyer(at_12: F64, at_14: F64, at_18: F64, at_24: F64) -> Boat {
  var boat = without_reefs(petrel())
  boat.hull.resistance = [
    (0.0, 0.0),
    (6.0, 400.0),
    (12.0, at_12),
    (14.0, at_14),
    (18.0, at_18),
    (24.0, at_24),
    (45.0, 14000.0),
    (60.0, 90000.0),
  ]
  boat
}

// The example with a righting moment that's greatest upright, as when the crew's weight does the
// work.
pub fn flat() -> Boat {
  var boat = petrel()
  boat.hull.righting_moment = [(0.0, 50000.0), (30.0, 45000.0)]
  boat
}

// One sail with the simplest of tables, so that her forces can be worked out by hand. She has one
// rig, so tests just take the first of each of her lists.
pub const plain_json = """
  \{
    "name": "Plain",
    "crew": \{ "max_heel": 30 },
    "hull": \{ "resistance": [[0, 0], [20, 2000]], "righting_moment": [[0, 0], [40, 40000]] },
    "keel": \{ "area": 2, "span": 2, "depth": 1, "stall_leeway": 10 },
    "sails": [\{
      "name": "Sail", "max_true_wind": 30, "size": \{ "area": 20, "center": 4, "head": 10 },
      "lift": [[0, 1], [90, 1], [180, 0]], "drag": [[0, 0.1], [90, 0.1], [180, 1]]
    }],
    "combinations": [\{ "name": "Only", "sails": ["Sail"] }]
  }
  """

pub fn plain() -> Boat { boat_file.read(plain_json) }

// The plain boat, with her resistance table cut short at this speed.
pub fn plain_up_to(knots: F64) -> Boat {
  var boat = plain()
  boat.hull.resistance = [(0.0, 0.0), (knots, 100.0 * knots)]
  boat
}

// The example under SJ alone, with a main that can't be eased or reefed. It loses a quarter of its
// lift from 35° to 37°.
pub fn staller() -> Boat {
  var boat = petrel_under(["SJ"])
  edit main = sail_named(edit boat, "Main")
  main.min_power = 1.0
  main.lift =
    main.lift[..4] + [(35.0, 1.35), (37.0, 1.0), (90.0, 1.0), (120.0, 0.8)] + main.lift[7..]
  boat
}

pub fn sail_named(boat: Boat, name: Str) -> edit Sail {
  boat.sails.first_where(sail => sail.name == name) else panic("she has no such sail")
}

pub fn combination_named(boat: Boat, name: Str) -> edit Combination {
  boat.combinations.first_where(listed => listed.name == name)
    else panic("she has no such combination")
}

// The named combination, with these reefs in and its other sails whole.
pub fn rig_named(boat: Boat, name: Str, reefs: [(Str, Int)] = []) -> Rig {
  wanted = reefs.map(((sail, reef)) => ("{sail}", reef))
  rigs.all(boat).first_where(rig => name_of(boat, rig) == name and reefs_in(boat, rig) == wanted)
    else panic("she has no such rig")
}

// The name of a rig's combination.
pub fn name_of(boat: Boat, rig: Rig) -> Text { "{boat.combinations[rig.combination].name}" }

// Each sail that's reefed, with its reef.
fn reefs_in(boat: Boat, rig: Rig) -> List<(Text, Int)> {
  reefed = rig.sails.filter(hoisted => hoisted.reef > 0)
  reefed.map(hoisted => ("{boat.sails[hoisted.sail].name}", Int(hoisted.reef)))
}

// Keeps just these combinations, in this order.
pub fn with_only(boat: Boat, names: [Str]) -> Boat {
  Boat { ..boat, combinations: names.map(name => combination_named(boat, name)) }
}

pub fn without_reefs(boat: Boat) -> Boat {
  Boat { ..boat, sails: boat.sails.map(sail => Sail { ..sail, reefs: [] }) }
}

// Drops the rows of her resistance table that are above this speed.
pub fn with_table_up_to(take boat: Boat, knots: F64) -> Boat {
  boat.hull.resistance = boat.hull.resistance.filter(row => row.0 <= knots)
  boat
}

// Changes a boat's file as text, for what a Boat can't hold. The text has to be there.
pub fn edited(source: [u8], before: Str, after: Str) -> List<u8> {
  expect source.contains(before)
  source.replace(before, after)
}
