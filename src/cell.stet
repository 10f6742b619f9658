// Chooses the sails for one wind and one angle.
import ./solver/balance { Unsolved }
import ./boat { Boat }
import ./curve { SignedCurve }
import ./forces { Course, Motion }
import ./limits
import ./rig as rigs { Rig }
import ./solver/tipping
import ./solver/trim

pub data Choice { rig: Rig, power: F64, motion: Motion }

pub type Cell = sailing(Choice) | unsolved(Unsolved) | unsailable(Unsailable)

// A cell, and all the choices that it was picked from, in the order that settles a tie. Each is at
// its own fastest trim. There are none if the cell is unsolved or unsailable.
pub data Menu { cell: Cell, choices: List<Choice> }

pub table Unsailable | explanation: Str {
  no_sails           | "no combination on board may be set in this wind"
  no_trim            | "no trim drives her within the limits"
}

// In knots.
pub fn Choice.loss_against(self, fastest: Choice) -> F64 { fastest.motion.speed - @motion.speed }

// The knots that a rig gives up against the fastest, or none if it isn't one of the choices.
pub fn Menu.loss(self, rig: Rig) -> F64? {
  :sailing(best) = @cell else return none
  choice = try @choices.first_where(choice => choice.rig == rig)
  choice.loss_against(best)
}

// What the navigator relies on, in her terms: a combination from her list, in which every sail is
// on board and within its wind limits, at a heel that her crew accepts on either side.
pub spec fn keeps_limits(boat: Boat, course: Course, choice: Choice) -> Bool {
  choice.rig.combination < boat.combinations.size
    and -boat.crew.max_heel <= choice.motion.heel <= boat.crew.max_heel
    and every sail in boat.sails {
      if boat.combinations[choice.rig.combination].sails.has(sail.name) {
        sail.on_board
          and course.wind <= sail.max_true_wind
          and if sail.max_apparent_wind is some(limit) {
            course.apparent(choice.motion.speed).speed() <= limit
          }
      }
    }
}

// The answer rests on the boat's own data: the keel isn't stalled, no sail is eased further than it
// can be, and her speed and apparent wind angle lie within the tables.
pub spec fn is_within_data(boat: Boat, course: Course, choice: Choice) -> Bool {
  motion = choice.motion
  angle = course.apparent(motion.speed).heeled(motion.heel).angle()
  -boat.keel.stall_leeway <= motion.leeway <= boat.keel.stall_leeway
    and is_between_rows(boat.hull.resistance, motion.speed)
    and choice.power <= 1.0
    and every hoisted in choice.rig.sails {
      boat.sails.get(hoisted.sail) is some(sail)
        and sail.min_power <= choice.power
        and is_between_rows(sail.lift, angle)
        and is_between_rows(sail.drag, angle)
    }
}

spec fn is_between_rows(rows: SignedCurve, x: F64) -> Bool {
  rows[0].0 <= x <= rows[rows.size - 1].0
}

// Any choice of reefs in a permitted combination, whose sails are on board and can take this wind.
spec fn may_set(boat: Boat, rig: Rig, wind: F64) -> Bool {
  rigs.is_permitted(boat, rig) and every hoisted in rig.sails {
    boat.sails[hoisted.sail].on_board and wind <= boat.sails[hoisted.sail].max_true_wind
  }
}

// A cell depends on the boat and its own course, and on nothing else.
pub fn solve(boat: Boat, course: Course) -> Cell {
  claim if result is :sailing(choice) { keeps_limits(boat, course, choice) }
  claim if result is :sailing(choice) { is_within_data(boat, course, choice) }

  // She's never put at a heel where her righting moment would capsize her.
  claim if result is :sailing(choice) {
    curve.at(boat.hull.righting_moment, choice.motion.heel.abs()) >= 0.0
  }

  // The balance is checked for a rig that has the named combination's sails, and no others.
  claim if result is :sailing(choice) {
    rigs.is_permitted(boat, choice.rig)
      and forces.is_balanced(boat, choice.rig, course, choice.power, choice.motion)
  }

  // Unless the cell says unsolved, every rig that may be set was solved, and none was faster.
  claim every rig: Rig {
    if may_set(boat, rig, course.wind) {
      match result {
        :sailing(choice) => is_no_faster(boat, rig, course, choice)
        :unsailable(_) => is_no_faster(boat, rig, course, none)
        :unsolved(_) => true
      }
    }
  }

  // A cell is only unsolved if the search gave up on a rig that may be set, for the reason given.
  claim if result is :unsolved(reason) {
    any rig: Rig {
      may_set(boat, rig, course.wind) and trim.is_unsolved(boat, rig, course, reason)
    }
  }

  // She's never sent to a stability table that has no peak within her heel limit.
  claim if result is :unsolved(:tips) { tipping.has_peak(boat) }

  claim (result is :unsailable(:no_sails)) == every rig: Rig { not may_set(boat, rig, course.wind) }

  // A plan of sail changes is measured against the same cell as the chart would show.
  claim identical(result, menu(boat, course).cell)

  menu(boat, course).cell
}

// The choice is a rig that may be set, at the trim that was found for it on this very course.
pub spec fn is_choice(boat: Boat, course: Course, choice: Choice) -> Bool {
  may_set(boat, choice.rig, course.wind) and is_as_trimmed(boat, course, choice)
}

spec fn is_as_trimmed(boat: Boat, course: Course, choice: Choice) -> Bool {
  outcome = trim.fastest(boat, choice.rig, course) catch _ { return false }
  outcome is some(found)
    and identical(found.power, choice.power)
    and identical(found.motion, choice.motion)
}

// She can really sail like this, whichever way it was found.
pub spec fn is_safe(boat: Boat, course: Course, choice: Choice) -> Bool {
  rigs.is_permitted(boat, choice.rig)
    and keeps_limits(boat, course, choice)
    and is_within_data(boat, course, choice)
    and forces.is_balanced(boat, choice.rig, course, choice.power, choice.motion)
}

// The rig's search ends, and whatever it finds is among the choices.
spec fn is_listed(boat: Boat, rig: Rig, course: Course, choices: [Choice]) -> Bool {
  outcome = trim.fastest(boat, rig, course) catch _ { return false }
  found = outcome else return true
  any choice in choices {
    identical(choice, Choice { rig, power: found.power, motion: found.motion })
  }
}

pub fn menu(boat: Boat, course: Course) -> Menu {
  claim every choice in result.choices {
    is_choice(boat, course, choice) and is_safe(boat, course, choice)
  }

  claim if result.cell is :sailing(best) {
    is_fastest(best, result.choices)
  } else {
    result.choices.is_empty()
  }

  // Unless the cell says unsolved, no rig that sails is left out.
  claim every rig: Rig {
    if may_set(boat, rig, course.wind) and result.cell is not :unsolved(_) {
      is_listed(boat, rig, course, result.choices)
    }
  }

  usable = usable_rigs(boat, course.wind)
  if usable.is_empty() { return Menu { cell: :unsailable(:no_sails), choices: [] } }

  // One unsolved rig leaves the whole cell unsolved, since it might have been the fastest.
  choices = trimmed(boat, usable, course) catch reason {
    return Menu { cell: :unsolved(reason), choices: [] }
  }

  best = fastest(choices) else return Menu { cell: :unsailable(:no_trim), choices: [] }
  Menu { cell: :sailing(best), choices }
}

fn usable_rigs(boat: Boat, wind: F64) -> List<Rig> {
  claim every rig in result { may_set(boat, rig, wind) }
  claim every rig: Rig {
    if may_set(boat, rig, wind) { result.has(rig) }
  }

  rigs.all(boat).filter(rig => limits.may_hoist(boat, boat.combinations[rig.combination], wind))
}

spec fn is_from(boat: Boat, usable: [Rig], course: Course, choice: Choice) -> Bool {
  usable.has(choice.rig)
    and trim.may_ease_to(boat, choice.rig, choice.power)
    and balance.is_sound(boat, choice.rig, course, choice.power, choice.motion)
}

// The rig's search ends, and finds nothing that beats `rival`. Any trim beats having no choice.
spec fn is_no_faster(boat: Boat, rig: Rig, course: Course, rival: Choice?) -> Bool {
  outcome = trim.fastest(boat, rig, course) catch _ { return false }
  found = outcome else return true
  rival is some(choice) and not (found.motion.speed > choice.motion.speed)
}

// Leaves out the rigs that no trim drives within the limits.
fn trimmed(boat: Boat, usable: [Rig], course: Course) -> List<Choice> {
  claim if succeeds {
    every choice in result { is_from(boat, usable, course, choice) }
  }

  claim if succeeds {
    every choice in result { is_as_trimmed(boat, course, choice) }
  }

  claim if succeeds {
    every rig in usable { is_listed(boat, rig, course, result) }
  }

  claim if fails reason {
    any rig in usable { trim.is_unsolved(boat, rig, course, reason) }
  }

  var choices = List<Choice>()
  for rig in usable {
    found = trim.fastest(boat, rig, course) else continue
    choices.push(Choice { rig, power: found.power, motion: found.motion })
  }

  choices
}

spec fn is_fastest(best: Choice, choices: [Choice]) -> Bool {
  (any choice in choices { identical(choice, best) })
    and every choice in choices { not (choice.motion.speed > best.motion.speed) }
}

// A tie goes to the earlier choice.
fn fastest(choices: [Choice]) -> Choice? {
  claim if result is some(best) { is_fastest(best, choices) } else { choices.is_empty() }

  var best: Choice? = none
  for choice in choices {
    if best is some(leader) and not (choice.motion.speed > leader.motion.speed) { continue }
    best = choice
  }

  best
}
