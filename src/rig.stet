// The ways that a boat can be dressed: a permitted combination, with a reef chosen for each sail.
import ./boat { Boat, Combination }
import ./curve

// `combination` and `sail` are positions in the boat's lists.
pub data Rig { combination: Size, sails: List<Hoisted> }
pub data Hoisted { sail: Size, reef: Size }

// A sail that's drawing loses less lift coefficient than this for each degree.
const stall_slope = 0.025

// The rig has each sail of its combination once, in the boat's order, and no other. Each is whole,
// or has one of its own reefs in.
pub spec fn is_permitted(boat: Boat, rig: Rig) -> Bool {
  rig.combination < boat.combinations.size
    and has_sails_before(boat, boat.combinations[rig.combination], boat.sails.size, rig.sails)
}

// Says the same of just the boat's first `end` sails.
spec fn has_sails_before(boat: Boat, combination: Combination, end: Int, sails: [Hoisted]) -> Bool {
  sails.all(hoisted => {
    hoisted.sail < end
      and boat.sails.get(hoisted.sail) is some(sail)
      and combination.sails.has(sail.name)
      and hoisted.reef <= sail.reefs.size
  })
    and every at, sail in boat.sails {
      if at < end and combination.sails.has(sail.name) { sails.any(hoisted => hoisted.sail == at) }
    }
    and every later in 0..sails.size {
      every earlier in 0..later { sails[earlier].sail < sails[later].sail }
    }
}

// Lists them in the boat's own order of combinations, each with its full sails first.
pub fn all(boat: Boat) -> List<Rig> {
  // Every permitted choice of sails and reefs is listed, and nothing else is.
  claim every rig in result { is_permitted(boat, rig) }
  claim every rig: Rig {
    if is_permitted(boat, rig) { result.has(rig) }
  }

  var rigs = List<Rig>()
  for combination in 0..boat.combinations.size { rigs.append(reefings(boat, combination)) }
  rigs
}

fn reefings(boat: Boat, combination: Size) -> List<Rig> {
  require combination < boat.combinations.size
  claim every rig in result { is_permitted(boat, rig) }
  claim every rig: Rig {
    if is_permitted(boat, rig) and rig.combination == combination { result.has(rig) }
  }

  listed = boat.combinations[combination]
  var rigs: List<Rig> = [Rig { combination, sails: [] }]
  for at, sail in boat.sails {
    invariant every rig in rigs {
      rig.combination == combination and has_sails_before(boat, listed, at, rig.sails)
    }

    invariant every rig: Rig {
      if rig.combination == combination and has_sails_before(boat, listed, at, rig.sails) {
        rigs.has(rig)
      }
    }

    if listed.has(sail) { rigs = with_each_reef(rigs, at, sail.reefs.size) }
  }

  rigs
}

// `rig` is one of `shorter` with `sail` added, and no more than `reefs` reefs in that sail.
spec fn adds_to(shorter: [Rig], sail: Int, reefs: Int, rig: Rig) -> Bool {
  rig.sails.last() is some(last)
    and last.sail == sail
    and last.reef <= reefs
    and shorter.has(Rig { combination: rig.combination, sails: rig.sails[..rig.sails.size - 1] })
}

fn with_each_reef(rigs: [Rig], sail: Size, reefs: Size) -> List<Rig> {
  claim every rig: Rig { result.has(rig) == adds_to(rigs, sail, reefs, rig) }

  var longer = List<Rig>()
  for at, rig in rigs {
    for reef in 0..reefs + 1 {
      invariant every other: Rig {
        longer.has(other)
          == (adds_to(rigs[..at], sail, reefs, other) or adds_to([rig], sail, reef - 1, other))
      }

      longer.push(Rig { combination: rig.combination, sails: rig.sails + [Hoisted { sail, reef }] })
    }
  }

  longer
}

// The sails are eased together, so the one that can be eased least sets the limit.
pub fn Rig.min_power(self, boat: Boat) -> F64 {
  claim 0.0 <= result <= 1.0
  claim every hoisted in @sails {
    boat.sails.get(hoisted.sail) is some(sail) and sail.min_power <= result
  }

  var least: F64 = 0.0
  for hoisted in @sails { least = max(least, boat.sails[hoisted.sail].min_power) }
  least
}

// It's infinite if none of the sails has such a limit.
pub fn Rig.max_apparent_wind(self, boat: Boat) -> F64 {
  var most = F64.infinity()
  for hoisted in @sails {
    if boat.sails[hoisted.sail].max_apparent_wind is some(limit) { most = min(most, limit) }
  }

  most
}

// Says whether every sail has both lift and drag for an apparent wind angle.
pub fn Rig.sets_at(self, boat: Boat, angle: F64) -> Bool {
  @sails.all(hoisted => {
    sail = boat.sails[hoisted.sail]
    curve.covers(sail.lift, angle) and curve.covers(sail.drag, angle)
  })
}

// Says whether any sail has lift above zero, which is all that easing takes away.
pub fn Rig.has_lift_at(self, boat: Boat, angle: F64) -> Bool {
  @sails.any(hoisted => curve.at(boat.sails[hoisted.sail].lift, angle) > 0.0)
}

// The closest to the apparent wind that all the sails set.
pub fn Rig.closest_angle(self, boat: Boat) -> F64 {
  var closest: F64 = 0.0
  for hoisted in @sails {
    sail = boat.sails[hoisted.sail]
    closest = max(closest, max(curve.start(sail.lift), curve.start(sail.drag)))
  }

  closest
}

// The first angle after `angle`, on the way to `end`, at which a sail's table has a row. It's `end`
// if none does.
pub fn Rig.next_row(self, boat: Boat, angle: F64, end: F64) -> F64 {
  var nearest = end
  for hoisted in @sails {
    sail = boat.sails[hoisted.sail]
    nearest = curve.next_row(sail.lift, angle, nearest)
    nearest = curve.next_row(sail.drag, angle, nearest)
  }

  nearest
}

// Says whether a sail's lift falls steeply anywhere from one angle up to another.
pub fn Rig.stalls_between(self, boat: Boat, from: F64, to: F64) -> Bool {
  for hoisted in @sails {
    rows = boat.sails[hoisted.sail].lift
    for at in max(rows.partition_point(row => row.0 <= from), 1)..rows.size {
      if rows[at - 1].0 >= to { break }
      if rows[at - 1].1 - rows[at].1 > stall_slope * (rows[at].0 - rows[at - 1].0) { return true }
    }
  }

  false
}

// Returns how many degrees an apparent wind angle lies outside the sails' tables, or 0.
pub fn Rig.degrees_off_tables(self, boat: Boat, angle: F64) -> F64 {
  var worst = max(@closest_angle(boat) - angle, 0.0)
  for hoisted in @sails {
    sail = boat.sails[hoisted.sail]
    worst = max(worst, angle - min(curve.end(sail.lift), curve.end(sail.drag)))
  }

  worst
}
