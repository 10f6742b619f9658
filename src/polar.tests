import ./fleet
import ./made_up

fn polar_with(speeds: [(Int, F64)]) -> Polar {
  made_up.polar(10.0, speeds.map(((angle, speed)) => (angle, made_up.sailing(speed))))
}

test "the best angle makes the most progress, and needn't be the fastest or the closest" {
  polar = polar_with([(30, 4.0), (45, 6.0), (60, 8.0), (120, 12.0), (150, 9.0), (180, 7.0)])
  expect polar.best(:upwind) is some(up) and up.angle == 45 and up.made_good.is_near(4.243, 0.001)
  expect polar.best(:downwind) is some(down)
    and down.angle == 150
    and down.made_good.is_near(7.794, 0.001)
}

test "the higher of two peaks wins, even at the last angle" {
  polar = polar_with([(140, 9.0), (150, 7.0), (170, 6.0), (180, 7.0)])
  expect polar.best(:downwind)?.angle == 180
}

test "a tie goes to the smaller angle" {
  up = polar_with([(0, made_good(:upwind, 60, 8.0)), (60, 8.0)])
  expect up.best(:upwind)?.angle == 0
  down = polar_with([(120, 8.0), (180, made_good(:downwind, 120, 8.0))])
  expect down.best(:downwind)?.angle == 120
}

test "the angles next to a beam reach are on their legs" {
  polar = polar_with([(89, 9.0), (91, 9.0)])
  expect polar.best(:upwind)?.angle == 89 and polar.best(:downwind)?.angle == 91
}

test "a beam reach is neither upwind nor downwind" {
  expect polar_with([(90, 9.0)]).best(each(Leg.all)) is none
}

test "unsolved angles are counted for their own leg" {
  var cells = polar_with([(45, 6.0)]).cells
  for angle in [89, 90, 91, 180] { cells[angle] = :unsolved(:no_convergence) }
  polar = Polar { wind: 10.0, cells }
  expect polar.unsolved_count(:upwind) == 1 and polar.unsolved_count(:downwind) == 2
}

test "the example beats and runs at the angles that a sailor would expect" {
  polar = solve(fleet.petrel(), 10.0)
  expect polar.best(:upwind) is some(up) and 35 <= up.angle <= 45
  expect polar.best(:downwind) is some(down) and 135 <= down.angle <= 160
}

test "a gap of unsolved cells stays open between solved neighbors" {
  boat = fleet.plain_up_to(4.0)
  cells = solve(boat, 12.0).cells
  expect cells[45] is :sailing(_) and cells[180] is :sailing(_)
  expect cells[80] == :unsolved(:beyond_table)
}
