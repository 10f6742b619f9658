const hump: Curve = [(1.0, 10.0), (3.0, 30.0), (7.0, 10.0)]

test "a curve passes through its rows, and runs straight between them" {
  for (x, y) in hump { expect at(hump, x) == y }
  expect at(hump, 2.0) == 20.0
  expect at(hump, 6.0) == 15.0
}

test "a curve isn't extended past its ends" {
  expect at(hump, 0.0) == 10.0 and not covers(hump, 0.0)
  expect at(hump, 8.0) == 10.0 and not covers(hump, 8.0)
  expect covers(hump, 1.0) and covers(hump, 7.0)
}

test "short, unsorted, repeated, negative and infinite rows aren't a curve" {
  expect Curve.of([(0.0, 0.0)]) is none
  expect Curve.of([(2.0, 0.0), (1.0, 0.0)]) is none
  expect Curve.of([(1.0, 0.0), (1.0, 5.0)]) is none
  expect Curve.of([(0.0, 0.0), (1.0, -5.0)]) is none
  expect Curve.of([(0.0, 0.0), (1.0, F64.infinity())]) is none
}

test "the next row is the first one after a point, going either way" {
  expect next_row(hump, 3.0, 9.0) == 7.0 and next_row(hump, 3.0, 0.0) == 1.0
  expect next_row(hump, 3.0, 4.0) == 4.0 and next_row(hump, 3.0, 2.0) == 2.0
  expect next_row(hump, 7.0, 9.0) == 9.0 and next_row(hump, 1.0, 0.0) == 0.0
}
