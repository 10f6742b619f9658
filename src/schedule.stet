// Picks a rig for each wind in a rising breeze, with as few changes as the slack allows.
import ./cell { Choice, Menu }
import ./rig { Rig }

// The percentage of speed that she'll give up to save a change.
pub type Slack = F64 where 0.0 <= it <= 20.0, "must be from 0 to 20"

// A rig for each wind from some wind up, and what that costs. `swaps` counts the changes of
// combination, and `changes` those of any kind. `loss` is in knots, and stops at the first gap.
data Schedule { picks: List<Rig?>, swaps: Int, changes: Int, loss: F64 }

// The menus are for one angle, in winds a knot apart. A pick is none where she doesn't sail.
//
// It works down from the top wind, and keeps the best schedule that starts with each choice. That
// way a tie is settled at the lowest wind where two differ.
pub fn pick(menus: [Menu], slack: Slack) -> List<Rig?> {
  var schedules: List<Schedule> = [Schedule { picks: [], swaps: 0, changes: 0, loss: 0.0 }]
  for menu in reverse menus { schedules = with_wind_below(schedules, menu, slack) }
  best_after(none, schedules).picks
}

fn with_wind_below(schedules: [Schedule], menu: Menu, slack: Slack) -> List<Schedule> {
  :sailing(fastest) = menu.cell else {
    // No change is counted across a gap, so the run below it is planned by itself.
    above = best_after(none, schedules)
    return [Schedule { ..above, picks: [none] + above.picks, loss: 0.0 }]
  }

  var longer = List<Schedule>()
  for choice in menu.choices {
    if not is_good_enough(choice, fastest, slack) { continue }
    above = best_after(choice.rig, schedules)
    loss = above.loss + choice.loss_against(fastest)
    longer.push(Schedule { ..above, picks: [some(choice.rig)] + above.picks, loss })
  }

  longer
}

fn is_good_enough(choice: Choice, fastest: Choice, slack: Slack) -> Bool {
  choice.loss_against(fastest) <= fastest.motion.speed * (slack / 100.0)
}

// The cost that's returned includes the change from `rig`. A tie goes to the earlier schedule.
fn best_after(rig: Rig?, schedules: [Schedule]) -> Schedule {
  best = schedules.min_by(schedule => schedule.cost_after(rig))
    else panic("the fastest choice is always good enough")
  (swaps, changes, _) = best.cost_after(rig)
  Schedule { ..best, swaps, changes }
}

// The parts are in order of how much they matter.
fn Schedule.cost_after(self, rig: Rig?) -> (Int, Int, F64) {
  if rig is some(before) and @picks.first() is some(some(after)) and before != after {
    swap = if before.combination == after.combination { 0 } else { 1 }
    return (@swaps + swap, @changes + 1, @loss)
  }

  (@swaps, @changes, @loss)
}
