// Made-up menus, with no solver behind them.
import random { Rng }
import ./cell { Cell, Choice, Menu }
import ./forces { Motion }
import ./rig { Hoisted, Rig }

// Its name is its combination's position and then its reef, so 21 is the third with one reef.
pub fn rig(name: Int) -> Rig {
  Rig { combination: name / 10, sails: [Hoisted { sail: 0, reef: name % 10 }] }
}

// Takes each rig's name and speed, in rising order of name.
pub fn sailing(speeds: [(Int, F64)]) -> Menu {
  choices = speeds.map(((name, speed)) => {
    Choice { rig: rig(name), power: 1.0, motion: Motion { speed, heel: 0.0, leeway: 0.0 } }
  })

  fastest = choices.min_by(choice => -choice.motion.speed) else return gap(:unsailable(:no_trim))
  Menu { cell: :sailing(fastest), choices }
}

pub fn gap(cell: Cell) -> Menu { Menu { cell, choices: [] } }

// The speeds are few, and add up exactly, so that ties of every kind are common.
pub fn draw(edit rng: Rng, count: Int) -> List<Menu> {
  gaps: List<Cell> = [:unsolved(:tips), :unsolved(:beyond_table), :unsailable(:no_sails)]
  var menus = List<Menu>()
  for _ in 0..count {
    var speeds = List<(Int, F64)>()
    for name in [0, 1, 10, 11, 20] {
      if rng.chance(0.6) { speeds.push((name, 8.0 - 0.5 * F64(rng.below(4)))) }
    }

    menus.push(if rng.chance(0.15) { gap(gaps[rng.below(gaps.size)]) } else { sailing(speeds) })
  }

  menus
}
