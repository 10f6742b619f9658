// Boats that the tests share.
import ./boat { Boat }
import ./boat_file

pub const petrel_json: [u8] = embed "../examples/petrel.json"

pub fn petrel() -> Boat { boat_file.read(petrel_json) }

// One sail with the simplest of tables, so that her forces can be worked out by hand.
pub const plain_json = """
  \{
    "name": "Plain",
    "crew": \{ "max_heel": 30 },
    "hull": \{ "resistance": [[0, 0], [20, 2000]], "righting_moment": [[0, 0], [40, 40000]] },
    "keel": \{ "area": 2, "span": 2, "depth": 1, "stall_leeway": 10 },
    "sails": [\{
      "name": "Sail", "max_true_wind": 30, "size": \{ "area": 20, "center": 4, "head": 10 },
      "lift": [[0, 1], [90, 1], [180, 0]], "drag": [[0, 0.1], [90, 0.1], [180, 1]]
    }],
    "combinations": [\{ "name": "Only", "sails": ["Sail"] }]
  }
  """

pub fn plain() -> Boat { boat_file.read(plain_json) }
