// Compares cells with the slow model, on the example and on drawn boats.
import random
import ./boat { Boat }
import ./boatyard
import ./cell
import ./curve
import ./fleet
import ./forces { Course }
import ./model

// The cell balances and keeps the limits by the model's own sums, and the model can't beat it.
pub fn expect_agreement(boat: Boat, wind: F64, angle: F64) {
  rivals = model.trims(boat, wind, angle)
  match cell.solve(boat, Course { wind, angle }) {
    :sailing(choice) => {
      state = model.of_choice(boat, wind, angle, choice).held_at(choice.motion.speed)
      expect state.is_allowed
      expect state.surplus().is_near(0.0, 1e-3)
      expect state.heel.is_near(choice.motion.heel, 0.001)
      expect state.leeway.is_near(choice.motion.leeway, 0.001)
      model.expect_unbeaten(rivals, choice.motion.speed)
    }
    :unsailable(reason) => {
      expect (reason == :no_sails) == rivals.is_empty()
      model.expect_unbeaten(rivals, none)
    }
    :unsolved(reason) => {
      expect reason == :beyond_table
      model.expect_outrun(rivals)
    }
  }
}

type Tenths = Int where 4 <= it <= 20
type Wind = Int where 2 <= it <= 45
type Angle = Int where 0 <= it <= 180
type Heel = Int where 3 <= it <= 40

// The example with her parts scaled, in tenths. Two values of `ashore` in three take a sail off
// her.
pub data Variation {
  stiffness: Tenths,
  keel: Tenths,
  resistance: Tenths,
  max_heel: Heel,
  ashore: u8,
}

pub fn varied(variation: Variation) -> Boat {
  var boat = fleet.petrel()
  boat.crew.max_heel = F64(variation.max_heel)
  boat.keel.area *= F64(variation.keel) / 10.0
  boat.hull.righting_moment =
    boatyard.scaled(boat.hull.righting_moment, F64(variation.stiffness) / 10.0)
  boat.hull.resistance = boatyard.scaled(boat.hull.resistance, F64(variation.resistance) / 10.0)
  for at, edit sail in boat.sails { sail.on_board = at != Int(variation.ashore) % 12 }
  boat
}

test "a cell balances, keeps the limits, and can't be beaten, on variations of the example" (
  variation: Variation,
  wind: Wind,
  angle: Angle,
) {
  set_time_limit(240s)
  expect_agreement(varied(variation), F64(wind), F64(angle))
}

test "the model agrees with the cells of a boat with her own sails and limits" (seed: u64) {
  set_time_limit(240s)
  var rng = random.new(seed)
  boat = boatyard.draw_boat(edit rng)
  for _ in 0..4 {
    expect_agreement(boat, boatyard.draw_wind(edit rng, boat), F64(rng.between(15, 180)))
  }
}

test "the model agrees with the cells of a boat whose sails have lift below zero" (seed: u64) {
  set_time_limit(240s)
  var rng = random.new(seed), boat = boatyard.draw_boat(edit rng)
  boatyard.draw_negative_lift(edit rng, edit boat)
  for _ in 0..4 {
    expect_agreement(boat, boatyard.draw_wind(edit rng, boat), F64(rng.between(15, 180)))
  }
}

test "the model agrees with the example's cells, all around the compass" {
  set_time_limit(120s)
  wind: F64 = each(6.0, 14.0, 22.0, 40.0)
  expect_agreement(fleet.petrel(), wind, F64(each(20, 25, 30, 40, 60, 90, 110, 135, 160, 180)))
}

test "with a short resistance table, she's unsolved just where she'd outrun it" {
  set_time_limit(120s)
  boat = fleet.with_table_up_to(fleet.petrel(), 8.0)
  (wind, angle, is_unsolved) = each(
    (12.0, 48.0, false),
    (12.0, 49.0, true),
    (12.0, 148.0, true),
    (12.0, 149.0, false),
    (30.0, 35.0, false),
    (30.0, 180.0, true),
  )
  expect (cell.solve(boat, Course { wind, angle }) is :unsolved(_)) == is_unsolved
  expect_agreement(boat, wind, angle)
}

// Every sail is given one limit, a little under the apparent wind that she'd have with none. Some
// hulls have a hump there, whose top is then the most that the limit lets her hold.
test "choices that an apparent wind limit holds to one speed tie, and the first wins" (seed: u64) {
  set_time_limit(240s)
  var rng = random.new(seed), ties = 0
  while ties < 10 {
    var boat = if rng.chance(0.5) { fleet.petrel() } else { boatyard.draw_boat(edit rng) }
    (wind, angle) = (boatyard.draw_wind(edit rng, boat), F64(rng.between(35, 110)))
    course = Course { wind, angle }
    for edit sail in boat.sails { sail.max_apparent_wind = none }
    :sailing(free) = cell.solve(boat, course) else continue
    most = free.motion.speed * boatyard.number(edit rng, 0.85, 0.99)
    if course.apparent(most).ahead < 1.0 { continue }
    for edit sail in boat.sails { sail.max_apparent_wind = course.apparent(most).speed() }

    var top = most
    if rng.chance(0.3) {
      top -= boatyard.number(edit rng, 0.01, 0.1)
      rows = boat.hull.resistance
      dip = (most + 0.01, 0.9 * curve.at(rows, top))
      boat.hull.resistance =
        boatyard.cut(rows, 0.0, top) + [dip] + rows.filter(row => row.0 > dip.0)
    }

    menu = cell.menu(boat, course)
    :sailing(best) = menu.cell else continue
    held = menu.choices.filter(choice => model.of_choice(boat, wind, angle, choice).can_hold(top))
    if held.size < 2 { continue }
    ties += 1
    expect best.motion.speed.is_near(top, 0.002)
    expect held.all(choice => choice.motion.speed == best.motion.speed)
    expect menu.choices.first_where(choice => choice == best or held.has(choice)) == best
  }
}
