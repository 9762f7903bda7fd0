import random
import ./plain

type Rows = Int where 1 <= it <= 18
type HalfColumns = Int where 1 <= it <= 10

fn expect_plain_deflections(rows: Int, half_columns: Int, seed: u64) {
  grid = Grid { rows, half_columns, length: 20.0, half_width: 0.4 }
  influence = Influence(grid, 115_000.0)
  var rng = random.new(seed), deflections = List.filled(grid.half_size(), 0.0)

  // The second round would show anything that the first left in the scratch space.
  for _ in 0..2 {
    var pressures = List<F64>()
    for _ in 0..grid.half_size() { pressures.push(2000.0 * rng.float() - 500.0) }
    influence.deflect(pressures, edit deflections)
    expected = plain.deflections(grid, 115_000.0, plain.whole_grid(grid, pressures))
    for i, deflection in plain.whole_grid(grid, deflections) {
      expect deflection.is_near(expected[i], 1e-14)
    }
  }
}

test "it matches the sum over every pair of patches" (
  rows: Rows,
  half_columns: HalfColumns,
  seed: u64,
) {
  expect_plain_deflections(rows, half_columns, seed)
}

test "it matches that sum on long grids and on wide ones" {
  (rows, half_columns) = each((128, 2), (129, 1), (4, 32), (3, 33))
  expect_plain_deflections(rows, half_columns, 1)
}
