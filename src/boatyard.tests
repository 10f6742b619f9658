// Draws boats at random. Their tables have the shapes of the example's, so that most of them sail,
// but their sizes, limits, reefs and combinations are their own.
import json
import random { Rng }
import ./boat { Boat, Combination, Crew, Hull, Keel, Sail, SailSize, Windage }
import ./boat_file
import ./curve { Curve, SignedCurve }
import ./fleet { sail_named }

// She's read back from a file, so she's a boat that the program accepts.
pub fn draw_boat(edit rng: Rng) -> Boat {
  example = fleet.petrel()
  var sails = List<Sail>()
  for at in 0..rng.between(1, 5) {
    pattern = example.sails[rng.below(example.sails.size)]
    sails.push(draw_sail(edit rng, "Sail {at}", pattern))
  }

  var combinations = List<Combination>()
  for at in 0..rng.between(1, 4) {
    names = rng.sample(sails.map(sail => "{sail.name}"), rng.between(1, min(3, sails.size)))
    combinations.push(Combination { name: "C{at}", sails: names })
  }

  keel = Keel {
    area: number(edit rng, 1.5, 7.0),
    span: number(edit rng, 1.5, 3.5),
    depth: number(edit rng, 0.0, 2.0),
    stall_leeway: number(edit rng, 3.0, 14.0),
  }

  crew = Crew { max_heel: draw_heel_limit(edit rng) }
  hull = draw_hull(edit rng, example.hull)
  boat_file.read(json.encode(Boat { name: "Drawn", crew, hull, keel, sails, combinations }))
}

pub fn draw_heel_limit(edit rng: Rng) -> F64 { number(edit rng, 3.0, 40.0) }

// Most winds suit at least one combination. Some are exactly its limit, and some are a hair more.
pub fn draw_wind(edit rng: Rng, boat: Boat) -> F64 {
  names = boat.combinations[rng.below(boat.combinations.size)].sails
  sails = boat.sails.filter(sail => names.has(sail.name))
  limit = sails.map(sail => F64(sail.max_true_wind)).min() else panic("a combination has sails")
  match rng.below(8) {
    0 => limit
    1 => limit + 0.001
    else => number(edit rng, 2.0, limit)
  }
}

fn draw_hull(edit rng: Rng, example: Hull) -> Hull {
  var hull = copy example
  hull.resistance = scaled(hull.resistance, number(edit rng, 0.4, 2.0))
  hull.righting_moment = scaled(hull.righting_moment, number(edit rng, 0.4, 2.0))

  // Some hulls plane: past a hump, their resistance levels off or falls for a while.
  if rng.chance(0.3) {
    (hump, share) = (F64(rng.between(9, 11)), number(edit rng, 0.6, 0.9))
    hull.resistance = hull.resistance.map(((x, y)) => (x, if x > hump { share * y } else { y }))
  }

  if rng.chance(0.4) {
    hull.resistance = cut(hull.resistance, 0.0, number(edit rng, 5.0, 14.0))
  }

  if rng.chance(0.3) {
    hull.righting_moment = [(0.0, 0.0)] + hull.righting_moment[1..]
  }

  if rng.chance(0.3) { hull.heel_drag = [(0.0, 1.0), (90.0, 1.0)] }
  hull.windage = Windage { area: number(edit rng, 0.0, 8.0), height: number(edit rng, 0.0, 6.0) }
  hull
}

// Past a hump at 12 knots she lifts out, and her resistance stays almost level for a long way.
pub fn draw_flying_resistance(edit rng: Rng) -> Curve {
  hump = number(edit rng, 1000.0, 3000.0)
  flying = hump * number(edit rng, 0.6, 1.05)
  fleet.flyer(hump, flying, 1.1 * flying, 1.5 * flying).hull.resistance
}

// The same curve as it might be measured, in finer rows that are scattered or rounded.
pub fn draw_measured(edit rng: Rng, rows: Curve) -> Curve {
  step: F64 = [0.01, 0.04, 0.1, 0.25][rng.below(4)]
  (kind, scatter) = (rng.below(3), number(edit rng, 0.01, 0.02))
  var measured: List<(F64, F64)> = [(0.0, 0.0)]
  while step * F64(measured.size) <= curve.end(rows) {
    speed = step * F64(measured.size)
    smooth = curve.at(rows, speed)
    resistance = match kind {
      0 => smooth * (1.0 + if measured.size % 2 == 0 { scatter } else { -scatter })
      1 => smooth * (1.0 + scatter * (2.0 * rng.float() - 1.0))
      else => (smooth / 10.0).round() * 10.0
    }

    measured.push((speed, resistance))
  }

  measured
}

// It peaks early. After that it falls away, as a catamaran's does, or dips and then rises again.
pub fn draw_peaked_righting_moment(edit rng: Rng) -> Curve {
  (heel, peak) = (number(edit rng, 3.0, 15.0), number(edit rng, 30000.0, 120000.0))
  upright = if rng.chance(0.5) { 0.2 * peak } else { 0.0 }
  dip = peak * number(edit rng, 0.8, 1.0)
  [(0.0, upright), (heel, peak), (heel + 5.0, dip), (40.0, dip * number(edit rng, 0.4, 2.0))]
}

// The crew's weight does most of the work. From upright it falls, stays level or barely rises, and
// further over it may do anything.
pub fn draw_flat_righting_moment(edit rng: Rng) -> Curve {
  upright = number(edit rng, 25000.0, 80000.0)
  heeled = upright * if rng.chance(0.2) { 1.0 } else { number(edit rng, 0.85, 1.02) }
  [
    (0.0, upright),
    (number(edit rng, 3.0, 30.0), heeled),
    (40.0, heeled * number(edit rng, 0.7, 1.5)),
  ]
}

// Takes some sails' lift below zero: on a run, when pinching, at any one row, or at many of them.
pub fn draw_negative_lift(edit rng: Rng, edit boat: Boat) {
  for at, edit sail in boat.sails {
    if at > 0 and rng.chance(0.3) { continue }
    var rows: List<(F64, F64)> = copy sail.lift
    depth = number(edit rng, 0.01, 1.0)
    match rng.below(5) {
      0 => rows[rows.size - 1].1 = -depth
      1 => rows[0].1 = -depth
      2 => rows[rng.below(rows.size)].1 = -depth
      3 => rows = rows.map(((x, y)) => (x, y - depth))
      else => rows = rows.map(((x, y)) => (x, -depth * y))
    }

    sail.lift = rows
  }
}

// Makes some sails stall: past an angle that she often sails at, they lose a share of their lift,
// abruptly or over several degrees.
pub fn draw_stalls(edit rng: Rng, edit boat: Boat) {
  for at, edit sail in boat.sails {
    if at > 0 and rng.chance(0.3) { continue }
    from = max(curve.start(sail.lift), 20.0) + number(edit rng, 1.0, 20.0)
    to = from + number(edit rng, 0.5, 6.0)
    stalled = scaled(cut(sail.lift, to, 180.0), number(edit rng, 0.5, 0.85))
    sail.lift = cut(sail.lift, 0.0, from) + stalled
  }
}

fn draw_sail(edit rng: Rng, name: Str, pattern: Sail) -> Sail {
  size = shrunk(pattern.size, number(edit rng, 0.5, 1.2))
  var reefs = List<SailSize>()
  for _ in 0..rng.below(3) {
    reefs.push(shrunk(reefs.last() else size, number(edit rng, 0.6, 0.9)))
  }

  Sail {
    name,
    on_board: rng.chance(0.9),
    max_true_wind: number(edit rng, 12.0, 45.0),
    max_apparent_wind: if rng.chance(0.4) { number(edit rng, 10.0, 35.0) } else { none },
    min_power: if rng.chance(0.1) { 1.0 } else { number(edit rng, 0.1, 0.9) },
    size,
    reefs,
    lift: draw_range(edit rng, pattern.lift),
    drag: draw_range(edit rng, pattern.drag),
  }
}

// Lift and drag needn't cover the same angles. Every sail of the example covers 55° to 110°.
fn draw_range(edit rng: Rng, rows: SignedCurve) -> SignedCurve {
  if rng.chance(0.75) { return rows }
  cut(rows, number(edit rng, 0.0, 60.0), number(edit rng, 90.0, 180.0))
}

fn shrunk(size: SailSize, share: F64) -> SailSize {
  SailSize {
    area: size.area * share,
    center: size.center * share.sqrt(),
    head: size.head * share.sqrt(),
  }
}

pub fn scaled(rows: SignedCurve, factor: F64) -> SignedCurve {
  rows.map(((x, y)) => (x, y * factor))
}

pub fn cut(rows: SignedCurve, from: F64, to: F64) -> SignedCurve {
  (first, last) = (max(from, curve.start(rows)), min(to, curve.end(rows)))
  inside = rows.filter(row => first < row.0 < last)
  [(first, curve.at(rows, first))] + inside + [(last, curve.at(rows, last))]
}

// It has two decimal places, which is more than most of the page has.
pub fn number(edit rng: Rng, low: F64, high: F64) -> F64 {
  ((low + (high - low) * rng.float()) * 100.0).round() / 100.0
}

test "the drawn boats include what the example lacks" {
  var rng = random.new(1), boats = List<Boat>()
  for _ in 0..20 { boats.push(draw_boat(edit rng)) }
  outfits = boats.flat_map(boat => {
    boat.combinations.map(combination => combination.sails.map(name => sail_named(boat, name)))
  })

  expect [1, 2, 3].all(count => outfits.any(sails => sails.size == count))
  expect outfits.any(sails => sails.count(sail => not sail.reefs.is_empty()) >= 2)
  expect outfits.any(sails => sails.any(sail => sail.lift[0].0 != sail.drag[0].0))
  expect boats.any(boat => boat.hull.resistance.all(row => row.0 < 10.0))
}
