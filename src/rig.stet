// The ways that a boat can be dressed: a permitted combination, with a reef chosen for each sail.
import ./boat { Boat }
import ./curve

// `combination` and `sail` are positions in the boat's lists.
pub data Rig { combination: Size, sails: List<Hoisted> }
pub data Hoisted { sail: Size, reef: Size }

// Lists them in the boat's own order of combinations, each with its full sails first.
pub fn all(boat: Boat) -> List<Rig> {
  var rigs = List<Rig>()
  for combination in 0..boat.combinations.size { rigs.append(reefings(boat, combination)) }
  rigs
}

fn reefings(boat: Boat, combination: Size) -> List<Rig> {
  var rigs: List<Rig> = [Rig { combination, sails: [] }]
  for at, sail in boat.sails {
    if not boat.combinations[combination].has(sail) { continue }
    var longer = List<Rig>()
    for rig in rigs {
      for reef in 0..=sail.reefs.size {
        longer.push(Rig { combination, sails: rig.sails + [Hoisted { sail: at, reef }] })
      }
    }

    rigs = longer
  }

  rigs
}

// The sails are eased together, so the one that can be eased least sets the limit.
pub fn Rig.min_power(self, boat: Boat) -> F64 {
  var least: F64 = 0.0
  for hoisted in @sails { least = max(least, boat.sails[hoisted.sail].min_power) }
  least
}

// Returns how many degrees an apparent wind angle lies outside the sails' tables, or 0.
pub fn Rig.degrees_off_tables(self, boat: Boat, angle: F64) -> F64 {
  var worst: F64 = 0.0
  for hoisted in @sails {
    sail = boat.sails[hoisted.sail]
    first = max(curve.start(sail.lift), curve.start(sail.drag))
    last = min(curve.end(sail.lift), curve.end(sail.drag))
    worst = max(worst, max(first - angle, angle - last))
  }

  worst
}
