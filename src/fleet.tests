// Boats that the tests share.
import ./boat { Boat }
import ./boat_file

pub const petrel_json: [u8] = embed "../examples/petrel.json"

pub fn petrel() -> Boat { boat_file.read(petrel_json) }

// The example's rig with no reefs, on a hull that planes or foils from 12 knots. The arguments are
// her resistance at those speeds.
pub fn flyer(at_12: F64, at_14: F64, at_18: F64, at_24: F64) -> Boat {
  var boat = petrel()
  boat.sails[0].reefs = []
  boat.hull.resistance = [
    (0.0, 0.0),
    (6.0, 400.0),
    (12.0, at_12),
    (14.0, at_14),
    (18.0, at_18),
    (24.0, at_24),
    (45.0, 14000.0),
    (60.0, 90000.0),
  ]
  boat
}

// One sail with the simplest of tables, so that her forces can be worked out by hand.
pub const plain_json = """
  \{
    "name": "Plain",
    "crew": \{ "max_heel": 30 },
    "hull": \{ "resistance": [[0, 0], [20, 2000]], "righting_moment": [[0, 0], [40, 40000]] },
    "keel": \{ "area": 2, "span": 2, "depth": 1, "stall_leeway": 10 },
    "sails": [\{
      "name": "Sail", "max_true_wind": 30, "size": \{ "area": 20, "center": 4, "head": 10 },
      "lift": [[0, 1], [90, 1], [180, 0]], "drag": [[0, 0.1], [90, 0.1], [180, 1]]
    }],
    "combinations": [\{ "name": "Only", "sails": ["Sail"] }]
  }
  """

pub fn plain() -> Boat { boat_file.read(plain_json) }

// The example under SJ alone, with a main that can't be eased or reefed. It loses a quarter of its
// lift from 35° to 37°.
pub fn staller() -> Boat {
  var boat = petrel()
  boat.combinations = [boat.combinations[5]]
  edit main = boat.sails[0]
  (main.reefs, main.min_power) = ([], 1.0)
  main.lift =
    main.lift[..4] + [(35.0, 1.35), (37.0, 1.0), (90.0, 1.0), (120.0, 0.8)] + main.lift[7..]
  boat
}
