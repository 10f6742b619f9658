import ./fleet { rig_named, sail_named }

test "every rig has exactly the sails of its combination" {
  boat = fleet.petrel()
  rigs = all(boat)
  expect rigs.size == 6 * 3 + 1

  for rig in rigs {
    expect rig.sails.map(hoisted => "{boat.sails[hoisted.sail].name}").sorted()
      == boat.combinations[rig.combination].sails.sorted()
  }
}

test "each reef of one sail is tried with each reef of another" {
  var boat = fleet.petrel()
  sail_named(edit boat, "Light jib").reefs = [sail_named(boat, "Storm jib").size]
  reefs = all(fleet.with_only(boat, ["J1"])).map(rig => (rig.sails[0].reef, rig.sails[1].reef))
  expect reefs == [(0, 0), (0, 1), (1, 0), (1, 1), (2, 0), (2, 1)]
}

test "the fussiest sail limits the ease and the angles" {
  boat = fleet.petrel()
  code_zero = rig_named(boat, "C0")
  expect code_zero.min_power(boat) == 0.7
  expect [20.0, 28.0, 110.0, 115.0].map(angle => code_zero.degrees_off_tables(boat, angle))
    == [8.0, 0.0, 0.0, 5.0]
}

test "a sail sets right up to the ends of the range that its lift and drag share" {
  var boat = fleet.plain()
  boat.sails[0].lift = [(20.0, 1.0), (150.0, 1.0)]
  boat.sails[0].drag = [(30.0, 0.1), (160.0, 0.1)]
  expect [29.999, 30.0, 150.0, 150.001, F64.nan()].map(angle => all(boat)[0].sets_at(boat, angle))
    == [false, true, true, false, false]
}

test "a stall is a steep fall in lift, within the angles that are asked about" {
  boat = fleet.staller()
  rig = rig_named(boat, "SJ")
  expect rig.stalls_between(boat, 30.0, 40.0) and rig.stalls_between(boat, 36.0, 36.5)
  expect not rig.stalls_between(boat, 0.0, 35.0) and not rig.stalls_between(boat, 37.0, 180.0)
  expect all(fleet.petrel()).all(usual => not usual.stalls_between(fleet.petrel(), 0.0, 180.0))
}
