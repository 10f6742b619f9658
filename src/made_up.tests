// Made-up cells, polars and menus, with no solver behind them.
import random { Rng }
import ./cell { Cell, Choice, Menu }
import ./forces { Motion }
import ./polar { Polar }
import ./rig { Hoisted, Rig }

// Unless a test says otherwise, she's upright and at full power.
pub fn choice(
  speed: F64,
  under: Rig,
  power: F64 = 1.0,
  heel: F64 = 0.0,
  leeway: F64 = 0.0,
) -> Choice {
  Choice { rig: under, power, motion: Motion { speed, heel, leeway } }
}

// For a test that only looks at her speed.
pub fn sailing(speed: F64) -> Cell { :sailing(choice(speed, rig(0))) }

// It's unsailable except at the given angles.
pub fn polar(wind: F64, entries: [(Int, Cell)]) -> Polar {
  var cells = List.filled(181, Cell.unsailable(:no_trim))
  for (angle, entry) in entries { cells[angle] = entry }
  Polar { wind, cells }
}

// Its name is its combination's position and then its reef, so 21 is the third with one reef.
pub fn rig(name: Int) -> Rig {
  Rig { combination: name / 10, sails: [Hoisted { sail: 0, reef: name % 10 }] }
}

// Takes each rig's name and speed, in rising order of name.
pub fn menu(speeds: [(Int, F64)]) -> Menu {
  choices = speeds.map(((name, speed)) => choice(speed, rig(name)))
  fastest = choices.min_by(rival => -rival.motion.speed) else return gap(:unsailable(:no_trim))
  Menu { cell: :sailing(fastest), choices }
}

pub fn gap(cell: Cell) -> Menu { Menu { cell, choices: [] } }

// The speeds are few, and add up exactly, so that ties of every kind are common.
pub fn draw_menus(edit rng: Rng, count: Int) -> List<Menu> {
  gaps: List<Cell> = [:unsolved(:tips), :unsolved(:beyond_table), :unsailable(:no_sails)]
  var menus = List<Menu>()
  for _ in 0..count {
    var speeds = List<(Int, F64)>()
    for name in [0, 1, 10, 11, 20] {
      if rng.chance(0.6) { speeds.push((name, 8.0 - 0.5 * F64(rng.below(4)))) }
    }

    menus.push(if rng.chance(0.15) { gap(gaps[rng.below(gaps.size)]) } else { menu(speeds) })
  }

  menus
}
