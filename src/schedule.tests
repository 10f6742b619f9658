import random
import ./made_up { gap, menu }

// A gap is -1.
fn names(picks: [Rig?]) -> List<Int> {
  picks.map(picked => picked.map(rig => 10 * rig.combination + rig.sails[0].reef) else -1)
}

test "a choice is kept while it's short by no more than the slack" {
  menus = [menu([(0, 8.0)]), menu([(0, 7.0), (10, 8.0)]), menu([(0, 8.0)])]
  expect names(pick(menus, 12.5)) == [0, 0, 0]
  expect names(pick(menus, 12.49)) == [0, 10, 0]
}

test "any number of reefs is better than a change of combination" {
  menus = [
    menu([(0, 7.9), (10, 8.0)]),
    menu([(1, 7.9), (10, 8.0)]),
    menu([(0, 7.9), (20, 8.0)]),
    menu([(1, 7.9), (20, 8.0)]),
  ]
  expect names(pick(menus, 2.0)) == [0, 1, 0, 1]
}

test "speed is given up to save a reef, and otherwise it isn't" {
  (light, heavy) = (menu([(0, 8.0), (1, 7.9)]), menu([(0, 7.85), (1, 8.0)]))
  expect names(pick([light, heavy], 2.0)) == [1, 1]
  expect names(pick([menu([(0, 8.0)]), light, heavy, menu([(1, 8.0)])], 2.0)) == [0, 0, 1, 1]
}

test "a tie is settled at the lowest wind where the plans differ" {
  menus = [menu([(1, 8.0), (10, 8.0)]), menu([(2, 8.0), (11, 8.0)])]
  expect names(pick(menus, 0.0)) == [1, 2]
  both = menu([(0, 8.0), (10, 8.0)])
  expect names(pick([menu([(10, 8.0)]), both, menu([(0, 8.0)])], 0.0)) == [10, 0, 0]
}

test "what's up on one side of a gap has no bearing on the other" {
  menus = [menu([(0, 8.0), (10, 7.99)]), gap(:unsolved(:tips)), menu([(10, 8.0)])]
  expect names(pick(menus, 1.0)) == [0, -1, 10]
  expect pick([], 1.0).is_empty()
}

// A slow model of the plan's four rules in README.md. It lists every plan for a run, with its loss
// in each wind.
fn all_plans(run: [Menu], slack: F64) -> List<List<(Int, F64)>> {
  lowest = run.first() else return [[]]
  fastest = lowest.choices.map(choice => choice.motion.speed).max() else panic("she sails in a run")
  rests = all_plans(run[1..], slack)
  lowest.choices
    .filter(choice => 100.0 * choice.motion.speed >= (100.0 - slack) * fastest)
    .flat_map(choice => {
      rests.map(rest => [(names([some(choice.rig)])[0], fastest - choice.motion.speed)] + rest)
    })
}

fn best_of_all(run: [Menu], slack: F64) -> List<Int> {
  ranked = all_plans(run, slack).map(plan => {
    var swaps = 0, changes = 0
    for at in 1..plan.size {
      if plan[at - 1].0 / 10 != plan[at].0 / 10 { swaps += 1 }
      if plan[at - 1].0 != plan[at].0 { changes += 1 }
    }

    (swaps, changes, plan.sum(step => step.1), plan.map(step => step.0))
  })

  var best = copy ranked[0]
  for rank in ranked {
    if rank < best { best = copy rank }
  }

  best.3
}

test "the picks are the best of all the plans for each run" (seed: u64) {
  var rng = random.new(seed)
  for slack in [0.0, 6.25, 7.0, 12.5, 20.0] {
    menus = made_up.draw_menus(edit rng, rng.between(1, 7))
    runs = menus.split_where(wind => wind.choices.is_empty()).map(run => best_of_all(run, slack))
    expect names(pick(menus, slack)) == runs.join([-1])
  }
}
