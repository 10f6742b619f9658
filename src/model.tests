// A slow model of how she sails, for the tests to compare with. It calls none of the program's
// physics or searches, and has to stay that way, or one slip would change both. It works with
// vectors in space, bisects for heel, and steps through speeds and powers.
import math { pi }
import ./boat { Boat, Sail, SailSize }
import ./cell { Choice }
import ./fleet { sail_named }

const knot: F64 = 0.514444444444

// x is along the track, y is to leeward and z is up.
data Vector { x: F64, y: F64, z: F64 }

fn Vector.dot(self, b: Vector) -> F64 { @x * b.x + @y * b.y + @z * b.z }

fn Vector.plus(self, k: F64, b: Vector) -> Vector {
  Vector { x: @x + k * b.x, y: @y + k * b.y, z: @z + k * b.z }
}

fn Vector.cross(self, b: Vector) -> Vector {
  Vector { x: @y * b.z - @z * b.y, y: @z * b.x - @x * b.z, z: @x * b.y - @y * b.x }
}

fn look_up(rows: [(F64, F64)], x: F64) -> F64 {
  if x <= rows[0].0 { return rows[0].1 }
  for i in 1..rows.size {
    (x0, y0) = rows[i - 1]
    (x1, y1) = rows[i]
    if x <= x1 { return (y0 * (x1 - x) + y1 * (x - x0)) / (x1 - x0) }
  }

  rows[rows.size - 1].1
}

// She's always tried at each row of the righting moment. A sail that stalls may let her be held and
// then lost again between two rows, and it takes a `heel_step` to see that.
pub data Model {
  boat: Boat,
  sails: List<(Sail, SailSize)>,
  wind: F64,
  angle: F64,
  power: F64,
  heel_step: F64? = none,
}

data Pull { drive: F64, side: F64, moment: F64, angle: F64, apparent: F64 }

pub data State {
  drive: F64,
  hull_drag: F64,
  keel_drag: F64,
  heel: F64,
  leeway: F64,
  apparent: F64,
  is_allowed: Bool,
  is_overblown: Bool,
}

pub fn State.surplus(self) -> F64 { @drive / (@hull_drag + @keel_drag) - 1.0 }

// Easing takes away a share of the lift that's above zero, and none of what's below.
fn Model.left_after_easing(self, lift: F64) -> F64 { lift - (1.0 - @power) * max(lift, 0.0) }

fn Model.pull(self, speed: F64, heel: F64) -> Pull {
  (from, tilt) = (@angle.to_radians(), heel.to_radians())
  air = Vector { x: -(@wind * from.cos() + speed) * knot, y: @wind * from.sin() * knot, z: 0.0 }
  mast = Vector { x: 0.0, y: tilt.sin(), z: tilt.cos() }
  beam = mast.cross(Vector { x: 1.0, y: 0.0, z: 0.0 })
  flow = air.plus(-air.dot(mast), mast)
  flow_speed = flow.dot(flow).sqrt()
  angle = flow.dot(beam).atan2(-flow.x).to_degrees()
  pressure = 0.6125 * flow_speed * flow_speed

  // Each part has its lift, its drag and its height.
  var parts = @sails.map(
    ((sail, size)) => (
      pressure * size.area * @left_after_easing(look_up(sail.lift, angle)),
      pressure * size.area * look_up(sail.drag, angle),
      F64(size.center),
    )
  )
  parts.push((0.0, pressure * @boat.hull.windage.area, @boat.hull.windage.height))
  span = @sails.map(((_, size)) => F64(size.head)).max() else panic("a rig has sails")
  downwash = parts.sum(part => part.0) / (pi * pressure * span * span)

  var pull = Pull {
    drive: 0.0,
    side: 0.0,
    moment: 0.0,
    angle,
    apparent: air.dot(air).sqrt() / knot,
  }

  for (lift, drag, height) in parts {
    force = Vector { x: 0.0, y: 0.0, z: 0.0 }
      .plus(lift / flow_speed, flow.cross(mast))
      .plus((drag + lift * downwash) / flow_speed, flow)
    pull.drive += force.x
    pull.side += force.dot(beam)
    pull.moment += force.dot(beam) * (height + @boat.keel.depth)
  }

  pull
}

// She sits at the least heel that holds her.
pub fn Model.held_at(self, speed: F64) -> State {
  var low: F64 = 0.0, high: F64 = 60.0
  side = F64(1.0).copysign(@pull(speed, 0.0).moment)
  var heels = @boat.hull.righting_moment.map(row => row.0)
  if @heel_step is some(step) {
    heels = (
      heels + List.filled_by((60.0 / step).to_int_clamped(0, 60000), at => step * F64(at))
    ).sorted()
  }

  for heel in heels {
    if not @heels_on(speed, side, heel) {
      high = heel
      break
    }

    low = heel
  }

  while high - low > 0.0002 {
    middle = (low + high) / 2.0
    if @heels_on(speed, side, middle) { low = middle } else { high = middle }
  }

  @held_over(speed, low)
}

// She only goes further over while the wind presses her toward the side that she's heeled to.
fn Model.heels_on(self, speed: F64, side: F64, heel: F64) -> Bool {
  side * @pull(speed, heel).moment > look_up(@boat.hull.righting_moment, heel)
}

fn Model.held_over(self, speed: F64, heel: F64) -> State {
  pull = @pull(speed, heel)
  keel = @boat.keel
  aspect = keel.span * keel.span / keel.area
  keel_force = 512.5 * (speed * knot).powi(2) * keel.area
  coefficient = pull.side / keel_force
  leeway =
    (coefficient * (aspect + 2.0) / (2.0 * pi * aspect) / heel.to_radians().cos()).to_degrees()

  is_overblown =
    @sails.any(((sail, _)) => pull.apparent > (sail.max_apparent_wind else 999.0) + 1e-6)
  is_allowed = not is_overblown
    and heel <= @boat.crew.max_heel + 0.001
    and leeway.abs() <= keel.stall_leeway + 0.001
    and speed <= @top_speed()
    and @sails.all(((sail, _)) => {
      sail.on_board
        and @wind <= sail.max_true_wind
        and sail.min_power <= @power <= 1.0
        and has_data(sail.lift, pull.angle)
        and has_data(sail.drag, pull.angle)
    })

  State {
    drive: pull.drive,
    hull_drag: look_up(@boat.hull.resistance, speed) * look_up(@boat.hull.heel_drag, heel),
    keel_drag: keel_force * coefficient * coefficient / (pi * aspect),
    heel: heel.copysign(pull.moment),
    leeway,
    apparent: pull.apparent,
    is_allowed,
    is_overblown,
  }
}

fn has_data(rows: [(F64, F64)], angle: F64) -> Bool {
  rows[0].0 - 0.001 <= angle <= rows[rows.size - 1].0 + 0.001
}

fn Model.top_speed(self) -> F64 { @boat.hull.resistance[@boat.hull.resistance.size - 1].0 }

// Looks for a step in speed that's allowed at both ends, and over which the spare drive runs out.
fn Model.steady_speed_above(self, floor: F64) -> F64? {
  var speed = floor, state = @held_at(floor)
  while speed < @top_speed() {
    next_speed = min(speed + if state.surplus() > -0.3 { 0.05 } else { 1.0 }, @top_speed())
    next = @held_at(next_speed)
    is_smooth = state.is_allowed and next.is_allowed and (next.heel - state.heel).abs() < 1.0
    if is_smooth and state.surplus() > 0.0 >= next.surplus() {
      // `is_allowed` has some slack for the program's answer, but a rival mustn't win by using it.
      if state.heel.abs() <= @boat.crew.max_heel { return speed }
    }

    (speed, state) = (next_speed, next)
  }

  none
}

// Looks above `floor` for where her spare drive runs out all at once, as her heel jumps to an angle
// that's still within the limits.
pub fn Model.tipping_speed(self, floor: F64) -> F64? {
  var speed = floor
  while speed < @top_speed() {
    var low = speed, high = speed + 0.02
    speed = high
    if not (@held_at(low).surplus() > 0.0 >= @held_at(high).surplus()) { continue }
    for _ in 0..20 {
      middle = (low + high) / 2.0
      if @held_at(middle).surplus() > 0.0 { low = middle } else { high = middle }
    }

    (slower, faster) = (@held_at(low), @held_at(high))
    if (faster.heel - slower.heel).abs() > 0.001 and slower.is_allowed and faster.is_allowed {
      return high
    }
  }

  none
}

// Says whether some power holds her steadily at this speed, within every limit.
pub fn Model.can_hold(self, speed: F64) -> Bool {
  for percent in 1..=100 {
    more = Model { ..self, power: F64(percent) / 100.0 }
    pair = [Model { ..self, power: F64(percent - 1) / 100.0 }.held_at(speed), more.held_at(speed)]
    if pair.all(state => state.is_allowed and state.heel.abs() < @boat.crew.max_heel)
        and pair[0].surplus() * pair[1].surplus() < 0.0
        and more.held_at(speed - 0.005).surplus() > pair[1].surplus() + 1e-4 {
      return true
    }
  }

  false
}

// At the table's last speed she's within every limit, and still gathering way.
fn Model.surely_outruns(self) -> Bool {
  state = @held_at(@top_speed())
  state.is_allowed and state.surplus() > 0.001
}

// She has drive to spare at the table's last speed, or might have beyond it, and NOTES.md doesn't
// rule this trim out. More speed might bring her back within her heel limit, so she's held at that.
fn Model.may_outrun(self) -> Bool {
  (speed, max_heel) = (@top_speed(), @boat.crew.max_heel)
  state = @held_at(speed)
  upright = @pull(speed, 0.0)
  is_too_close = @sails.any(((sail, _)) => upright.angle < max(sail.lift[0].0, sail.drag[0].0))
  heels_ever_further = state.heel.abs() > max_heel + 0.001
    and @pull(speed, max_heel).moment.abs() > @pull(speed - 0.001, max_heel).moment.abs()
  if upright.angle < 90.0 and (state.is_overblown or heels_ever_further or is_too_close) {
    return false
  }

  held = @held_over(speed, min(state.heel.abs(), max_heel))
  slower = @held_over(speed - 0.005, min(@held_at(speed - 0.005).heel.abs(), max_heel))
  may_gain = held.leeway.abs() > @boat.keel.stall_leeway or held.spare() > slower.spare()
  held.drive > 0.999 * (held.hull_drag + if may_gain { 0.0 } else { held.keel_drag })
}

fn State.spare(self) -> F64 { @drive - @hull_drag - @keel_drag }

// The powers that outrun the table without breaking a limit may all lie between two steps of 2%.
fn Model.may_outrun_nearby(self) -> Bool {
  var model = copy self
  for step in 0..100 {
    model.power = min(@power + 0.0002 * F64(step), 1.0)
    if model.may_outrun() { return true }
  }

  false
}

// Every choice of sails and reefs that may be set, at powers from the least to the most.
pub fn trims(boat: Boat, wind: F64, angle: F64) -> List<Model> {
  var models = List<Model>()
  for combination in boat.combinations {
    sails = combination.sails.map(name => sail_named(boat, name))
    if sails.any(sail => not sail.on_board or wind > sail.max_true_wind) { continue }
    least = sails.map(sail => F64(sail.min_power)).max() else panic("a combination has sails")
    powers = [least] + List.filled_by(51, step => F64(step) / 50.0).filter(power => power > least)
    for dressed in dressings(sails) {
      for power in powers {
        models.push(Model { boat, sails: dressed, wind, angle, power })
      }
    }
  }

  models
}

fn dressings(sails: [Sail]) -> List<List<(Sail, SailSize)>> {
  first = sails.first() else return [[]]
  dressings(sails[1..]).flat_map(rest => {
    ([first.size] + first.reefs).map(size => rest + [(first, size)])
  })
}

// The sails come from the combination's names, as they would for the crew, and only the reefs come
// from the rig.
pub fn of_choice(boat: Boat, wind: F64, angle: F64, choice: Choice) -> Model {
  sails = boat.combinations[choice.rig.combination].sails.map(name => {
    hoisted = choice.rig.sails.first_where(hoisted => boat.sails[hoisted.sail].name == name)
      else panic("the rig lacks one of its combination's sails")
    sail = sail_named(boat, name)
    (sail, ([sail.size] + sail.reefs)[hoisted.reef])
  })

  Model { boat, sails, wind, angle, power: choice.power }
}

// No trim is faster than `speed`, or if that's none, no trim sails at all.
pub fn expect_unbeaten(rivals: [Model], speed: F64?) {
  floor = if speed is some(knots) { knots + 0.005 } else { 0.5 }
  for rival in rivals {
    expect not rival.surely_outruns()
    expect rival.steady_speed_above(floor) is none
  }
}

pub fn expect_outrun(rivals: [Model]) {
  expect rivals.any(rival => rival.may_outrun()) or rivals.any(rival => rival.may_outrun_nearby())
}
