import ./fleet
import ./made_up { gap, menu }

fn carry(from: Int, to: Int, hold: Int, loss: F64, name: Int) -> Row {
  Row { from, to, advice: :carry(made_up.rig(name), hold, loss) }
}

test "winds with the same choice make one row, whose loss is the worst of them" {
  menus = [
    menu([(0, 7.75), (10, 8.0)]),
    menu([(0, 7.5), (20, 8.0)]),
    menu([(0, 8.0)]),
    menu([(1, 8.0)]),
  ]
  expect rows(menus, 4, 10.0) == [carry(4, 6, 6, 0.5, 0), carry(7, 7, 7, 0.0, 1)]
}

test "a choice is held however slow it gets, until it first fails, or the range ends" {
  slow = menu([(0, 1.0), (10, 8.0)])
  menus = [menu([(0, 8.0)]), slow, slow, menu([(10, 8.0)]), slow]
  expect rows(menus, 0, 1.0) == [carry(0, 0, 2, 0.0, 0), carry(1, 4, 4, 0.0, 10)]
  expect rows(menus[..2], 99, 1.0) == [carry(99, 99, 100, 0.0, 0), carry(100, 100, 100, 0.0, 10)]
}

test "a gap ends a row and its hold, and has a row for each reason" {
  (calm, tips) = (gap(:unsailable(:no_trim)), gap(:unsolved(:tips)))
  only = menu([(0, 8.0)])
  menus = [calm, calm, only, tips, tips, gap(:unsolved(:beyond_table)), only]
  expect rows(menus, 0, 1.0) == [
    Row { from: 0, to: 1, advice: :unsailable(:no_trim) },
    carry(2, 2, 2, 0.0, 0),
    Row { from: 3, to: 4, advice: :unsolved(:tips) },
    Row { from: 5, to: 5, advice: :unsolved(:beyond_table) },
    carry(6, 6, 6, 0.0, 0),
  ]
}

test "the storm jib is only set once, where the chart would set it twice" {
  boat = fleet.petrel()
  range = Range { first: 14, last: 30 }
  (slack, times): (F64, Int) = each((0.0, 2), (1.0, 1))
  is_up = solve(boat, 60, range, slack).rows.map(row => {
    row.advice is :carry(rig, _, _) and fleet.name_of(boat, rig) == "SJ"
  })

  expect is_up.split_where(up => not up).count(run => not run.is_empty()) == times
}
