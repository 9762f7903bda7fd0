import math
import random
import ./plain

type Rows = Int where 1 <= it <= 18
type HalfColumns = Int where 1 <= it <= 10

fn expect_plain_deflections(rows: Int, half_columns: Int, seed: u64) {
  grid = Grid { rows, half_columns, length: 20.0, half_width: 0.4 }
  influence = Influence(grid, 115_000.0)
  var rng = random.new(seed), deflections = List.filled(grid.half_size(), 0.0)

  // The second round would show anything that the first left in the scratch space.
  for _ in 0..2 {
    var pressures = List<F64>()
    for _ in 0..grid.half_size() { pressures.push(2000.0 * rng.float() - 500.0) }
    influence.deflect(pressures, edit deflections)
    expected = plain.deflections(grid, 115_000.0, plain.whole_grid(grid, pressures))
    for i, deflection in plain.whole_grid(grid, deflections) {
      expect deflection.is_near(expected[i], 1e-14)
    }
  }
}

test "it matches the sum over every pair of patches" (
  rows: Rows,
  half_columns: HalfColumns,
  seed: u64,
) {
  expect_plain_deflections(rows, half_columns, seed)
}

test "it matches that sum on long grids and on wide ones" {
  (rows, half_columns) = each((128, 2), (129, 1), (4, 32), (3, 33))
  expect_plain_deflections(rows, half_columns, 1)
}

test "no pattern of pressure deflects less than the least response says" {
  grid = Grid {
    rows: 24,
    half_columns: 12,
    length: 24.0,
    half_width: each(0.1, 4.0, 12.0, 40.0, 1000.0),
  }

  influence = Influence(grid, 115_000.0)
  var pattern = List.filled_by(grid.half_size(), i => {
    (row, column) = (F64(i % 24 + 1), F64(i / 24 + 1))
    (row * math.pi * 24.0 / 25.0).sin() * (column * math.pi * 12.0 / 13.0).sin()
  })

  var deflections = copy pattern

  // Taking off some of its own deflection turns a tapered checkerboard toward the stiffest pattern
  // there is.
  for _ in 0..30 {
    influence.deflect(pattern, edit deflections)
    response = math.dot(pattern, deflections) / math.dot(pattern, pattern) / influence.compliance
    expect influence.least_response() < response < 1.5 * influence.least_response()
    for i, edit pressure in pattern { pressure -= 0.02 * deflections[i] / influence.compliance }
  }
}
