// The forces of the air and the water on a boat, and whether they balance.
//
// Wind angles are from the boat's track through the water, so they already include her leeway.
// Heel and leeway are positive to leeward.
import math { pi }
import ./boat { Boat, Keel }
import ./curve
import ./rig { Rig }

const air_density = 1.225     // kg/m³
const water_density = 1025.0  // kg/m³
const knot = 1852.0 / 3600.0  // m/s

// The true wind's speed, and its angle from the track.
pub data Course { wind: F64, angle: F64 }

pub data Motion { speed: F64, heel: F64, leeway: F64 }

// The wind that's felt on deck, in knots, as its parts from ahead and from abeam.
pub data Apparent { ahead: F64, abeam: F64 }

// `side_force` is square to the mast, and `moment` is about the keel's center. The sails meet the
// wind at `angle`.
pub data AirLoad { drive: F64, side_force: F64, moment: F64, angle: F64 }

pub fn Course.apparent(self, speed: F64) -> Apparent {
  angle = @angle.to_radians()
  Apparent { ahead: @wind * angle.cos() + speed, abeam: @wind * angle.sin() }
}

// The most speed that keeps the apparent wind within a limit, or none if no speed does. It's a
// shade less than exact, so that rounding can't break the limit.
pub fn Course.most_speed(self, limit: F64) -> F64? {
  (still, most) = (@apparent(0.0), limit * (1.0 - 1e-12))
  if most < still.abeam { return none }
  speed = (most * most - still.abeam * still.abeam).sqrt() - still.ahead
  if speed < 0.0 { none } else { speed }
}

pub fn Apparent.speed(self) -> F64 { (@ahead * @ahead + @abeam * @abeam).sqrt() }

pub fn Apparent.angle(self) -> F64 { @abeam.atan2(@ahead).to_degrees() }

// The part of the wind that blows along a heeled mast does no work. The sails meet the rest, and
// their tables are read at its angle.
pub fn Apparent.heeled(self, heel: F64) -> Apparent {
  Apparent { ahead: @ahead, abeam: @abeam * heel.to_radians().cos() }
}

// The heel at which the sails meet the wind at this angle, or 90° if they never do. Heel swings the
// wind away from the beam, and the angle has to lie that way.
pub fn Apparent.heel_for(self, angle: F64) -> F64 {
  share = @ahead * angle.to_radians().tan() / @abeam
  if 0.0 < angle < 180.0 and share > 0.0 { min(share, 1.0).acos().to_degrees() } else { 90.0 }
}

// `power` is the share of the tables' lift that's kept after easing. Lift below zero can't be
// eased.
pub fn air_load(boat: Boat, rig: Rig, power: F64, apparent: Apparent, heel: F64) -> AirLoad {
  flow = apparent.heeled(heel)
  angle = flow.angle()

  // These are areas times coefficients, and the same times their heights above the keel's center.
  windage = boat.hull.windage
  var lift: F64 = 0.0, lift_moment: F64 = 0.0, span: F64 = 0.0
  var drag: F64 = windage.area, drag_moment = windage.area * (windage.height + boat.keel.depth)
  for hoisted in rig.sails {
    sail = boat.sails[hoisted.sail]
    size = sail.size_at(hoisted.reef)
    arm = size.center + boat.keel.depth
    full_lift = size.area * curve.at(sail.lift, angle)
    sail_lift = if full_lift > 0.0 { full_lift * power } else { full_lift }
    sail_drag = size.area * curve.at(sail.drag, angle)
    lift += sail_lift
    lift_moment += sail_lift * arm
    drag += sail_drag
    drag_moment += sail_drag * arm
    span = max(span, size.head)
  }

  // Induced drag grows as the square of lift, which is why easing can pay. It acts where lift does.
  induced_per_lift = lift / (pi * span * span)
  drag += lift * induced_per_lift
  drag_moment += lift_moment * induced_per_lift

  // Multiplying by the flow's parts turns lift and drag into the boat's axes.
  scale = 0.5 * air_density * knot * knot * flow.speed()
  AirLoad {
    drive: scale * (lift * flow.abeam - drag * flow.ahead),
    side_force: scale * (lift * flow.ahead + drag * flow.abeam),
    moment: scale * (lift_moment * flow.ahead + drag_moment * flow.abeam),
    angle,
  }
}

// The keel's force, square to the mast. It's a low-aspect wing, whose lift is linear in leeway.
pub fn keel_lift(keel: Keel, motion: Motion) -> F64 {
  aspect_ratio = keel.span * keel.span / keel.area
  slope = 2.0 * pi / (1.0 + 2.0 / aspect_ratio)
  attack = motion.leeway.to_radians() * motion.heel.to_radians().cos()
  water_pressure(motion.speed) * keel.area * slope * attack
}

// The heeled hull's resistance, and the drag that the keel's lift induces.
pub fn water_drag(boat: Boat, motion: Motion) -> F64 {
  if motion.speed == 0.0 { return 0.0 }
  upright = curve.at(boat.hull.resistance, motion.speed)
  lift = keel_lift(boat.keel, motion)
  induced = lift * lift / (pi * water_pressure(motion.speed) * boat.keel.span * boat.keel.span)
  upright * curve.at(boat.hull.heel_drag, motion.heel.abs()) + induced
}

fn water_pressure(speed: F64) -> F64 { 0.5 * water_density * (speed * knot) * (speed * knot) }

// This is the test of convergence. It works out all three balances afresh, whatever the solver did.
pub fn is_balanced(boat: Boat, rig: Rig, course: Course, power: F64, motion: Motion) -> Bool {
  air = air_load(boat, rig, power, course.apparent(motion.speed), motion.heel)
  most_righting = curve.at(boat.hull.righting_moment, motion.heel.abs())

  // While she's upright, the crew only sit out as far as they need to.
  righting = if motion.heel == 0.0 {
    min(most_righting, air.moment.abs()).copysign(air.moment)
  } else {
    most_righting.copysign(motion.heel)
  }

  most_righting >= 0.0
    and agree(air.drive, water_drag(boat, motion))
    and agree(air.side_force, keel_lift(boat.keel, motion))
    and agree(air.moment, righting)
}

// To 1 part in 100,000, or a thousandth of a newton where the forces all but vanish.
fn agree(air: F64, water: F64) -> Bool {
  air.is_finite() and (air - water).abs() <= 1e-5 * air.abs() + 1e-3
}
