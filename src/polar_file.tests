import ./made_up { sailing }

test "each speed is under its own wind and angle, and any other cell is 0.00" {
  light = made_up.polar(7.5, [(60, sailing(6.0)), (120, sailing(6.996))])
  heavy = made_up.polar(25.0, [(60, sailing(12.344)), (120, :unsolved(:beyond_table))])
  expect PolarFile([heavy, light], [120, 9, 60]).text()
    == "TWA\\TWS\t7.5\t25\n9\t0.00\t0.00\n60\t6.00\t12.34\n120\t7.00\t0.00\n"
}

test "winds and angles are sorted as numbers, and only true repeats are dropped" {
  winds: List<F64> = [10.0, 0.0, 8.000000000000002, 9.0, 8.0, -0.0, 10.0, 1e-7]
  expect PolarFile(winds.map(wind => made_up.polar(wind, [])), [100, 20, 100, 0]).text()
    == (
      "TWA\\TWS\t0\t1e-7\t8\t8.000000000000002\t9\t10\n"
        + ["0", "20", "100"].map(angle => "{angle}{"\t0.00".repeat(6)}\n").join("")
    )
}

test "the warning names each of the file's unsolved cells once, and no others" {
  light = made_up.polar(7.5, [(60, :unsolved(:tips)), (61, :unsolved(:tips)), (120, sailing(7.0))])
  heavy = made_up.polar(25.0, [(60, :unsolved(:no_convergence)), (120, :unsolved(:beyond_table))])
  expect PolarFile([heavy, light, heavy], [120, 10, 60, 120]).warning() == """
    these cells are unsolved, but your router will read their 0.00 as unsailable:
      7.5 kn, 60°: she would tip past a peak in her stability
      25 kn, 60°: the forces didn't converge
      25 kn, 120°: she would outrun the resistance table
    """
  expect PolarFile([light], [10, 120]).warning() is none
}
