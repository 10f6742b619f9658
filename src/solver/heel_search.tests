import random
import ../boatyard
import ../forces { Course }
import ../model { Model }
import ../rig as rigs

// The model tries every fiftieth of a degree. It may step over a heel that only just holds her, so
// a lesser one is right too if the moments balance there.
test "whatever her sails and stability, she's at the least heel that holds her" (seed: u64) {
  set_time_limit(120s)
  var rng = random.new(seed)
  for _ in 0..50 {
    var boat = boatyard.draw_boat(edit rng)
    boat.crew.max_heel = boatyard.number(edit rng, 20.0, 40.0)
    boatyard.draw_stalls(edit rng, edit boat)
    if rng.chance(0.2) { boatyard.draw_negative_lift(edit rng, edit boat) }
    if rng.chance(0.3) {
      boat.hull.righting_moment = boatyard.draw_peaked_righting_moment(edit rng)
    }

    rig = rigs.all(boat)[0]
    sails = rig.sails.map(hoisted => (boat.sails[hoisted.sail], boat.sails[hoisted.sail].size))
    for _ in 0..30 {
      (wind, angle) = (boatyard.number(edit rng, 10.0, 35.0), F64(rng.between(30, 150)))
      (course, speed) = (Course { wind, angle }, boatyard.number(edit rng, 4.0, 14.0))
      held = Model { boat, sails, wind, angle, power: 1.0, heel_step: 0.02 }.held_at(speed)
      search = HeelSearch { boat, rig, power: 1.0, apparent: course.apparent(speed) }
      lean = search.lean()
      if lean.is_past_limit {
        expect held.heel.abs() > boat.crew.max_heel - 0.001
        continue
      }

      expect lean.heel.abs() <= held.heel.abs() + 0.001
      expect lean.heel == 0.0 or search.unmet_moment(lean.heel.abs()).is_near(0.0, 0.01)
    }
  }
}
