// Builds a boat around an answer. It picks a trim and a speed, scales her resistance until the
// model balances there, and draws her limits in close around that. A random cell seldom has a trim
// that's hard to find, and brute force may miss it too. Here it's known, however narrow it is.
import random { Rng }
import ./boat { Boat, Sail }
import ./boatyard
import ./cell
import ./curve
import ./fleet
import ./forces { Course }
import ./model { Model }

// She's known to hold `speed` on this course, steadily and within her limits. `heel` is the
// most that she has near that speed.
data Planted { boat: Boat, course: Course, speed: F64, heel: F64 }

// She has to be steady, and within her limits, at this many knots to either side of her speed.
const margin: F64 = 0.05

// Drive and drag have to differ there by this much, since within it they count as balanced.
const least_share: F64 = 1e-5

// `reshape` changes a drawn boat into the kind that's wanted.
fn plant(edit rng: Rng, reshape: fn(edit Rng, edit Boat)) -> Planted {
  loop {
    var boat = boatyard.draw_boat(edit rng)
    reshape(edit rng, edit boat)
    for _ in 0..20 {
      if try_planting(edit rng, boat) is some(planted) { return planted }
    }
  }
}

fn try_planting(edit rng: Rng, take boat: Boat) -> Planted? {
  boat.combinations.truncate(1)
  boat.sails.retain(sail => boat.combinations[0].sails.has(sail.name))
  for edit sail in boat.sails { sail = Sail { ..sail, on_board: true, reefs: [] } }

  least = least_power(boat)
  power = min(least + (1.0 - least) * rng.float(), 1.0)
  course = Course { wind: boatyard.number(edit rng, 5.0, 35.0), angle: F64(rng.between(20, 180)) }
  speed = boatyard.number(edit rng, 3.0, 20.0)

  state = trimmed(boat, course, power).held_at(speed)
  factor = (state.drive - state.keel_drag) / state.hull_drag
  if not (state.is_allowed and 0.3 < factor < 3.0) { return none }
  boat.hull.resistance = boatyard.scaled(boat.hull.resistance, factor)

  sailed = trimmed(boat, course, power)
  (slower, faster) = (sailed.held_at(speed - margin), sailed.held_at(speed + margin))
  is_steady = slower.surplus() > least_share and faster.surplus() < -least_share
  if not (is_steady and slower.is_allowed and faster.is_allowed) { return none }

  var heel: F64 = 0.0, leeway: F64 = 0.0
  for step in -5..=5 {
    near = sailed.held_at(speed + margin * F64(step) / 5.0)
    (heel, leeway) = (max(heel, near.heel.abs()), max(leeway, near.leeway.abs()))
  }

  if heel + 0.01 > boat.crew.max_heel { return none }
  if rng.chance(0.5) { boat.crew.max_heel = heel + 0.01 }
  if rng.chance(0.3) { boat.keel.stall_leeway = leeway + 0.01 }
  if rng.chance(0.3) {
    boat.sails[0].max_apparent_wind = max(slower.apparent, faster.apparent)
  }

  Planted { boat, course, speed, heel }
}

fn least_power(boat: Boat) -> F64 {
  boat.sails.map(sail => F64(sail.min_power)).max() else panic("she has sails")
}

fn trimmed(boat: Boat, course: Course, power: F64) -> Model {
  sails = boat.sails.map(sail => (sail, sail.size))
  Model { boat, sails, wind: course.wind, angle: course.angle, power }
}

// The cell is at least as fast as the planted trim, unless the model agrees that it's unsolved.
fn Planted.expect_found(self) {
  found = cell.solve(@boat, @course)
  if found == :unsolved(:beyond_table) {
    model.expect_outrun(model.trims(@boat, @course.wind, @course.angle))
  } else if found == :unsolved(:tips) {
    @expect_tipping()
  } else {
    expect found is :sailing(choice) and choice.motion.speed >= @speed - margin
  }
}

// A step in a sail's table may make her heel jump, which leaves the cell unsolved.
fn Planted.expect_no_slower(self) {
  found = cell.solve(@boat, @course)
  expect found is :unsolved(_)
    or (found is :sailing(choice) and choice.motion.speed >= @speed - margin)
}

// She tips with the sails eased all the way, or else at a speed that no trim beats.
fn Planted.expect_tipping(self) {
  least = least_power(@boat)
  if trimmed(@boat, @course, least).tipping_speed(0.5) is not none { return }
  powers = List.filled_by(201, step => min(least + (1.0 - least) * F64(step) / 200.0, 1.0))
  fastest =
    powers.filter_map(power => trimmed(@boat, @course, power).tipping_speed(@speed - margin)).max()
  expect fastest is not none
  model.expect_unbeaten(model.trims(@boat, @course.wind, @course.angle), fastest)
}

test "a known speed is matched on a hull that flies, with sails that can't be eased" (seed: u64) {
  set_time_limit(120s)
  var rng = random.new(seed)
  for _ in 0..20 {
    plant(edit rng, (edit dice, edit boat) => {
      boat.hull.resistance = boatyard.draw_flying_resistance(edit dice)
      for edit sail in boat.sails { sail.min_power = 1.0 }
    }).expect_found()
  }
}

test "a known speed is matched on a hull that flies, with sails that can be eased" (seed: u64) {
  set_time_limit(120s)
  var rng = random.new(seed)
  for _ in 0..20 {
    plant(edit rng, (edit dice, edit boat) => {
      boat.hull.resistance = boatyard.draw_flying_resistance(edit dice)
    }).expect_found()
  }
}

test "a known speed is matched on the boatyard's own hulls" (seed: u64) {
  set_time_limit(120s)
  var rng = random.new(seed)
  for _ in 0..20 {
    plant(edit rng, (edit _dice, edit _boat) => {}).expect_found()
  }
}

test "a known speed is matched on a hull whose stability peaks" (seed: u64) {
  set_time_limit(120s)
  expect_found_past_peaks(seed)
}

test "a known speed is matched with lift below zero, on any kind of hull" (seed: u64) {
  set_time_limit(120s)
  var rng = random.new(seed)
  for _ in 0..20 {
    plant(edit rng, (edit dice, edit boat) => {
      boatyard.draw_negative_lift(edit dice, edit boat)
      match dice.below(4) {
        0 => boat.hull.resistance = boatyard.draw_flying_resistance(edit dice)
        1 => boat.hull.righting_moment = boatyard.draw_peaked_righting_moment(edit dice)
        else => {}
      }
    }).expect_found()
  }
}

// The known trim never has the wind so far ahead, so it still holds.
test "a known speed is matched where more heel would take her sails aback" (seed: u64) {
  set_time_limit(120s)
  var rng = random.new(seed)
  for _ in 0..20 {
    var planted = plant(edit rng, (edit dice, edit boat) => {
      boat.hull.heel_drag = [(0.0, 1.0), (90.0, 1.5)]
      stiffness = boatyard.number(edit dice, 300.0, 1500.0)
      boat.hull.righting_moment = [(0.0, 0.0), (40.0, 40.0 * stiffness), (90.0, 45.0 * stiffness)]
    })

    angle = planted.course.apparent(planted.speed + margin).heeled(planted.heel).angle()
    if not (10.0 < angle < 85.0) { continue }
    planted.boat.crew.max_heel = boatyard.number(edit rng, 40.0, 60.0)
    for edit sail in planted.boat.sails {
      aback = (angle - boatyard.number(edit rng, 2.0, 8.0), boatyard.number(edit rng, -2.0, -0.5))
      sail.lift = [aback] + boatyard.cut(sail.lift, angle - 1.0, 180.0)
    }

    planted.expect_found()
  }
}

test "a known speed is matched where more heel would fill her stalled sails" (seed: u64) {
  set_time_limit(120s)
  expect_found_past_stalls(seed)
}

// A long run found these, which were wrongly called unsailable.
test "a known speed just short of where her sails fill isn't lost" {
  expect_found_past_stalls(each(6, 26))
}

// More heel or speed would draw the wind ahead, to where her stalled sails fill again and press her
// harder. The known trim never gets there, so no heel limit above its own may lose it.
fn expect_found_past_stalls(seed: u64) {
  var rng = random.new(seed)
  for _ in 0..40 {
    var planted = plant(edit rng, (edit dice, edit boat) => {
      boat.hull.resistance = fleet.petrel().hull.resistance
      if dice.chance(0.5) {
        for edit sail in boat.sails { sail.min_power = 1.0 }
      }
    })

    angle = planted.course.apparent(planted.speed + margin).heeled(planted.heel).angle()
    if not (15.0 < angle < 85.0) { continue }
    stalled = angle - boatyard.number(edit rng, 0.1, 1.0)
    for edit sail in planted.boat.sails {
      lift = curve.at(sail.lift, stalled) * boatyard.number(edit rng, 1.2, 2.0)
      full = (stalled - boatyard.number(edit rng, 0.5, 5.0), lift)
      sail.lift = [(0.0, lift), full] + boatyard.cut(sail.lift, stalled, 180.0)
    }

    for _ in 0..3 {
      planted.boat.crew.max_heel = boatyard.number(edit rng, planted.heel + 0.02, 40.0)
      planted.expect_no_slower()
    }
  }
}

// A long run found this one, which was wrongly called unsailable.
test "a known speed just past where she tips isn't lost" { expect_found_past_peaks(525) }

fn expect_found_past_peaks(seed: u64) {
  var rng = random.new(seed)
  for _ in 0..20 {
    plant(edit rng, (edit dice, edit boat) => {
      boat.hull.righting_moment = boatyard.draw_peaked_righting_moment(edit dice)
    }).expect_found()
  }
}

// Few cells tip, so a dip is cut into her table just short of the heel that she sails at. Her other
// tables are smooth, and give the search no other cause to give up.
test "wherever a dip in her stability leaves a cell unsolved, it says that she tips" (seed: u64) {
  set_time_limit(120s)
  var rng = random.new(seed), tipped = 0
  while tipped < 3 {
    var planted = plant(edit rng, (edit _dice, edit boat) => {
      boat.hull.resistance = fleet.petrel().hull.resistance
      boat.crew.max_heel = 40.0
    })

    :sailing(choice) = cell.solve(planted.boat, planted.course) else continue
    (heel, rows) = (choice.motion.heel.abs(), planted.boat.hull.righting_moment)
    if not (1.0 < heel < 30.0) { continue }
    peak = heel * (1.0 - 0.001 * rng.float())
    dip = (peak + boatyard.number(edit rng, 0.5, 5.0), 0.9 * curve.at(rows, peak))
    planted.boat.hull.righting_moment =
      boatyard.cut(rows, 0.0, peak) + [dip, (40.0, 2.0 * curve.at(rows, 40.0))]
    planted.boat.crew.max_heel = 40.0

    :unsolved(reason) = cell.solve(planted.boat, planted.course) else continue
    if reason == :beyond_table { continue }
    expect reason == :tips
    tipped += 1
  }
}

// This needs no rule for what lies beyond the table. The hull mustn't plane, since nothing short of
// a hump could tell of the dip after it.
test "a table that ends short of a known speed leaves the cell unsolved" (seed: u64) {
  set_time_limit(120s)
  var rng = random.new(seed)
  resistance = fleet.petrel().hull.resistance
  for _ in 0..20 {
    var planted = plant(edit rng, (edit dice, edit boat) => {
      boat.hull.resistance = resistance

      // Her sails are already eased, and no other trim can make the cell unsolved for her.
      power = boatyard.number(edit dice, 0.3, 1.0)
      for edit sail in boat.sails {
        (sail.lift, sail.min_power) = (boatyard.scaled(sail.lift, power), 1.0)
      }
    })

    end = planted.speed * boatyard.number(edit rng, 0.5, 0.98)
    planted.boat.hull.resistance = boatyard.cut(planted.boat.hull.resistance, 0.0, end)
    expect cell.solve(planted.boat, planted.course) == :unsolved(:beyond_table)
  }
}
