// Picks a rig for each wind in a rising breeze, with as few changes as the slack allows.
import ./cell { Choice, Menu }
import ./rig { Rig }

// The percentage of speed that she'll give up to save a change.
pub type Slack = F64 where 0.0 <= it <= 20.0, "must be from 0 to 20"

// A rig for each wind from some wind up, and what that costs. `swaps` counts the changes of
// combination, and `changes` those of any kind. `loss` is in knots, and stops at the first gap.
data Schedule { picks: List<Rig?>, swaps: Int, changes: Int, loss: F64 }

// Where she sails, the pick is a choice that's short of the fastest by no more than the slack.
pub spec fn may_pick(menu: Menu, slack: Slack, picked: Rig?) -> Bool {
  :sailing(fastest) = menu.cell else return picked is none
  picked is some(rig) and any choice in menu.choices {
    choice.rig == rig and is_within(slack, choice.motion.speed, fastest.motion.speed)
  }
}

pub spec fn is_within(slack: Slack, speed: F64, fastest: F64) -> Bool {
  fastest - speed <= fastest * (slack / 100.0)
}

pub spec fn fits(menus: [Menu], slack: Slack, picks: [Rig?]) -> Bool {
  picks.size == menus.size and every at in 0..menus.size { may_pick(menus[at], slack, picks[at]) }
}

// Counts the changes of combination from one pick to the next.
pub spec fn swaps_in(picks: [Rig?]) -> Int {
  if picks.size == 0 {
    0
  } else {
    swaps_between(picks[0], start(picks[1..])) + swaps_in(picks[1..])
  }
}

pub spec fn swaps_between(one: Rig?, other: Rig?) -> Int {
  if one is some(a) and other is some(b) and a.combination != b.combination { 1 } else { 0 }
}

spec fn start(picks: [Rig?]) -> Rig? {
  if picks.size == 0 { none } else { picks[0] }
}

spec fn Schedule.swaps_after(self, rig: Rig?) -> Int { swaps_between(rig, start(@picks)) + @swaps }

spec fn Schedule.is_sound(self, menus: [Menu], slack: Slack) -> Bool {
  fits(menus, slack, @picks) and @swaps == swaps_in(@picks)
}

// One of the schedules starts with this pick, and has no more swaps than that.
spec fn can_match(schedules: [Schedule], picked: Rig?, swaps: Int) -> Bool {
  any schedule in schedules { start(schedule.picks) == picked and schedule.swaps <= swaps }
}

// The menus are for one angle, in winds a knot apart. A pick is none where she doesn't sail.
//
// It works down from the top wind, and keeps the best schedule that starts with each choice. That
// way a tie is settled at the lowest wind where two differ.
pub fn pick(menus: [Menu], slack: Slack) -> List<Rig?> {
  claim fits(menus, slack, result)
  claim every rival: List<Rig?> {
    if fits(menus, slack, rival) { swaps_in(result) <= swaps_in(rival) }
  }

  var schedules: List<Schedule> = [Schedule { picks: [], swaps: 0, changes: 0, loss: 0.0 }]
  for at, menu in reverse menus {
    invariant every schedule in schedules { schedule.is_sound(menus[at..], slack) }
    invariant every rival: List<Rig?> {
      if fits(menus[at..], slack, rival) { can_match(schedules, start(rival), swaps_in(rival)) }
    }

    schedules = with_wind_below(schedules, menu, slack)
  }

  best_after(none, schedules).picks
}

fn with_wind_below(schedules: [Schedule], menu: Menu, slack: Slack) -> List<Schedule> {
  claim every longer in result {
    may_pick(menu, slack, start(longer.picks)) and any above in schedules {
      longer.picks == [start(longer.picks)] + above.picks
        and longer.swaps == above.swaps_after(start(longer.picks))
    }
  }

  claim every picked: Rig? {
    every above in schedules {
      if may_pick(menu, slack, picked) { can_match(result, picked, above.swaps_after(picked)) }
    }
  }

  :sailing(fastest) = menu.cell else {
    // No change is counted across a gap, so the run below it is planned by itself.
    above = best_after(none, schedules)
    return [Schedule { ..above, picks: [none] + above.picks, loss: 0.0 }]
  }

  var longer = List<Schedule>()
  for at, choice in menu.choices {
    invariant every earlier in menu.choices[..at] {
      every above in schedules {
        if is_within(slack, earlier.motion.speed, fastest.motion.speed) {
          can_match(longer, earlier.rig, above.swaps_after(earlier.rig))
        }
      }
    }

    if not is_good_enough(choice, fastest, slack) { continue }
    above = best_after(choice.rig, schedules)
    loss = above.loss + choice.loss_against(fastest)
    longer.push(Schedule { ..above, picks: [some(choice.rig)] + above.picks, loss })
  }

  longer
}

fn is_good_enough(choice: Choice, fastest: Choice, slack: Slack) -> Bool {
  choice.loss_against(fastest) <= fastest.motion.speed * (slack / 100.0)
}

// The cost that's returned includes the change from `rig`. A tie goes to the earlier schedule.
fn best_after(rig: Rig?, schedules: [Schedule]) -> Schedule {
  claim any schedule in schedules {
    result.picks == schedule.picks and result.swaps == schedule.swaps_after(rig)
  }

  claim every schedule in schedules { result.swaps <= schedule.swaps_after(rig) }

  if schedules.is_empty() { panic("the fastest choice is always good enough") }

  // Unlike min_by, this has the fewest swaps whatever the losses are, even NaN.
  var best = 0
  for at, schedule in schedules {
    if schedule.cost_after(rig) < schedules[best].cost_after(rig) { best = at }
  }

  (swaps, changes, _) = schedules[best].cost_after(rig)
  Schedule { ..schedules[best], swaps, changes }
}

// The parts are in order of how much they matter.
fn Schedule.cost_after(self, rig: Rig?) -> (Int, Int, F64) {
  if rig is some(before) and @picks.first() is some(some(after)) and before != after {
    swap = if before.combination == after.combination { 0 } else { 1 }
    return (@swaps + swap, @changes + 1, @loss)
  }

  (@swaps, @changes, @loss)
}
