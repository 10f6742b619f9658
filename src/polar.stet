// A boat's performance in one wind, at every whole degree from head to wind to a dead run.
import parallel
import ./boat { Boat }
import ./cell { Cell, Choice }
import ./forces { Course }

pub type Angle = Int where 0 <= it <= 180

// A cell's position is its angle.
pub data Polar { wind: F64, cells: List<Cell> } where cells.size == 181

pub table Leg | first: Angle | last: Angle | sign: F64 {
  upwind      | 0            | 89          | 1.0
  downwind    | 91           | 180         | -1.0
}

// `made_good` is the speed straight upwind or straight downwind.
pub data Best { angle: Angle, choice: Choice, made_good: F64 }

pub fn solve(boat: Boat, wind: F64) -> Polar {
  // Each cell is what solving it alone gives, so none can come from a neighbor.
  claim identical(result.wind, wind)
  claim every angle in 0..181 {
    identical(result.cells[angle], cell.solve(boat, Course { wind, angle: F64(angle) }))
  }

  cells = parallel.filled_by(181, angle => cell.solve(boat, Course { wind, angle: F64(angle) }))
  Polar { wind, cells }
}

// Progress has a peak for each set of sails, so every angle is compared and none is skipped.
pub fn Polar.best(self, leg: Leg) -> Best? {
  claim if result is some(best) { @has_solved(leg, best) }
  claim every angle in leg.first..leg.last + 1 { not @beats(leg, angle, result) }

  var best: Best? = none
  for angle in leg.first..leg.last + 1 {
    invariant every earlier in leg.first..angle { not @beats(leg, earlier, best) }

    :sailing(choice) = @cells[angle] else continue
    progress = made_good(leg, angle, choice.motion.speed)
    if best is some(leader) and not (progress > leader.made_good) { continue }
    next = Best { angle, choice, made_good: progress }
    prove not @beats(leg, angle, next)
    prove every earlier in leg.first..angle { not @beats(leg, earlier, next) }
    best = next
  }

  best
}

spec fn Polar.has_solved(self, leg: Leg, best: Best) -> Bool {
  leg.first <= best.angle <= leg.last
    and identical(@cells[best.angle], :sailing(best.choice))
    and identical(best.made_good, made_good(leg, best.angle, best.choice.motion.speed))
}

// Any solved cell beats having no answer.
spec fn Polar.beats(self, leg: Leg, angle: Angle, rival: Best?) -> Bool {
  :sailing(choice) = @cells[angle] else return false
  best = rival else return true
  made_good(leg, angle, choice.motion.speed) > best.made_good
}

// If this isn't 0, an angle that wasn't solved may be better than the best.
pub fn Polar.unsolved_count(self, leg: Leg) -> Int {
  @cells[leg.first..leg.last + 1].count(entry => entry is :unsolved(_))
}

fn made_good(leg: Leg, angle: Angle, speed: F64) -> F64 {
  leg.sign * speed * F64(angle).to_radians().cos()
}
