// Boats that the tests share.
import ./boat { Boat }
import ./boat_file

pub const petrel_json: [u8] = embed "../examples/petrel.json"

pub fn petrel() -> Boat { boat_file.read(petrel_json) }
