import ./fleet

test "every rig has exactly the sails of its combination" {
  boat = fleet.petrel()
  rigs = all(boat)
  expect rigs.size == 6 * 3 + 1

  for rig in rigs {
    expect rig.sails.map(hoisted => "{boat.sails[hoisted.sail].name}").sorted()
      == boat.combinations[rig.combination].sails.sorted()
  }
}

test "each reef of one sail is tried with each reef of another" {
  var boat = fleet.petrel()
  boat.sails[2].reefs = [boat.sails[4].size]
  reefs = reefings(boat, 0).map(rig => (rig.sails[0].reef, rig.sails[1].reef))
  expect reefs == [(0, 0), (0, 1), (1, 0), (1, 1), (2, 0), (2, 1)]
}

test "the fussiest sail limits the ease and the angles" {
  boat = fleet.petrel()
  code_zero = reefings(boat, 2)[0]
  expect code_zero.min_power(boat) == 0.7
  expect [20.0, 28.0, 110.0, 115.0].map(angle => code_zero.degrees_off_tables(boat, angle))
    == [8.0, 0.0, 0.0, 5.0]
}
