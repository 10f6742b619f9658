// Varies her heel, at one speed and one power, until her stability holds her.
//
// This is the innermost search, where most of the time goes, so the calls into it are inlined.
import ../boat { Boat }
import ../curve
import ../forces { AirLoad, Apparent }
import ../rig { Rig }
import ./balance { Unsolved }
import ./roots { Sample }

// The moments have to agree to this share of the heeling moment when she's upright. It's far
// tighter than the searches that call this one, so that they see a smooth heel.
const moment_tolerance = 1e-11
const least_moment_tolerance = 1e-9  // In N·m, for when the moments all but vanish.

// Her speed only matters here for the apparent wind that it gives.
internal data HeelSearch { boat: read Boat, rig: read Rig, power: F64, apparent: Apparent }

// Her heel, and the load on her sails there. If she'd heel past the crew's limit, she's put at it.
internal data Lean { heel: F64, air: AirLoad, is_past_limit: Bool }

// She sits at the least heel that holds her.
internal inline fn HeelSearch.lean(self) -> Lean {
  upright = @air_load(0.0)
  found = @least_heel(upright)
  heel = found else @boat.crew.max_heel
  air = if heel == 0.0 { upright } else { @air_load(heel) }
  Lean { heel: heel.copysign(air.moment), air, is_past_limit: found is none }
}

// By how much the wind's moment is over her righting moment at this heel, whichever way it presses.
internal fn HeelSearch.unmet_moment(self, heel: F64) -> F64 {
  @over_righting(@air_load(heel).moment.abs(), heel)
}

// The same, once she has heeled the way that she's pressed when upright. Heel swings the wind,
// which may take the sails aback, and then they help to right her.
fn HeelSearch.unmet_moment_from(self, upright: AirLoad, heel: F64) -> F64 {
  moment = @air_load(heel).moment
  is_aback = moment * upright.moment < 0.0
  @over_righting(if is_aback { -moment.abs() } else { moment.abs() }, heel)
}

// Returns none if nothing holds her within the crew's limit. Heeling swings the wind through the
// sails' tables, and any of their rows may start a stall. So this works up a row at a time.
fn HeelSearch.least_heel(self, upright: AirLoad) -> F64? {
  var less = Sample { x: 0.0, y: @over_righting(upright.moment.abs(), 0.0) }
  if less.y <= 0.0 { return 0.0 }
  tolerance = moment_tolerance * (less.y + @boat.hull.righting_moment[0].1) + least_moment_tolerance

  var angle = @apparent.angle()
  while less.x < @boat.crew.max_heel {
    angle = @rig.next_row(@boat, angle, if @apparent.ahead > 0.0 { 0.0 } else { 180.0 })
    end = min(@apparent.heel_for(angle), @boat.crew.max_heel)
    if end <= less.x { continue }
    more = Sample { x: end, y: @unmet_moment_from(upright, end) }
    if @bracket(upright, less, more) is some((short, held)) {
      return roots.find(short, held, tolerance, heel => @unmet_moment_from(upright, heel)) catch _ {
        fail Unsolved.no_convergence
      }
    }

    less = more
  }

  none
}

// Brackets the least heel that holds her, between two with no row of a sail's table in between. She
// can only be held and then lost again where the righting moment falls, or the sails press harder.
fn HeelSearch.bracket(self, upright: AirLoad, from: Sample, to: Sample) -> (Sample, Sample)? {
  rows = @boat.hull.righting_moment
  is_pressed_harder = to.y + curve.at(rows, to.x) > from.y + curve.at(rows, from.x)
  var less = from
  for at in rows.partition_point(row => row.0 <= from.x)..rows.size {
    (end, is_last) = (rows[at].0, rows[at].0 >= to.x)
    may_be_lost = is_pressed_harder or rows[at].1 < rows[at - 1].1
    if not (is_last or may_be_lost or rows[at + 1].1 < rows[at].1) { continue }

    more = if is_last { to } else { Sample { x: end, y: @unmet_moment_from(upright, end) } }
    if more.y <= 0.0 { return (less, more) }
    if may_be_lost {
      dip = roots.dip(less, more, heel => @unmet_moment_from(upright, heel))
      if dip.y <= 0.0 { return (less, dip) }
    }

    if is_last { break }
    less = more
  }

  none
}

inline fn HeelSearch.over_righting(self, moment: F64, heel: F64) -> F64 {
  unmet = moment - curve.at(@boat.hull.righting_moment, heel)
  if not unmet.is_finite() { fail Unsolved.no_convergence }
  unmet
}

fn HeelSearch.air_load(self, heel: F64) -> AirLoad {
  forces.air_load(@boat, @rig, @power, @apparent, heel)
}
