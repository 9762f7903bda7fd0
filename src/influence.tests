import math
import random
import ./flaw { Flaw }
import ./plain
import ./samples { check_on }
import ./solver

type Rows = Int where 1 <= it <= 18
type HalfColumns = Int where 1 <= it <= 10

fn expect_plain_deflections(rows: Int, half_columns: Int, seed: u64) {
  grid = Grid { rows, half_columns, length: 20.0, half_width: 0.4 }
  influence = Influence(grid, 115_000.0)
  var rng = random.new(seed), deflections = List.filled(grid.half_size(), 0.0)

  // The second round would show anything that the first left in the scratch space.
  for _ in 0..2 {
    var pressures = List<F64>()
    for _ in 0..grid.half_size() { pressures.push(2000.0 * rng.float() - 500.0) }
    influence.deflect(pressures, edit deflections)
    expected = plain.deflections(grid, 115_000.0, plain.whole_grid(grid, pressures))
    for i, deflection in plain.whole_grid(grid, deflections) {
      expect deflection.is_near(expected[i], 1e-14)
    }
  }
}

test "the transforms match the sum over every pair of patches" (
  rows: Rows,
  half_columns: HalfColumns,
  seed: u64,
) {
  expect_plain_deflections(rows, half_columns, seed)
}

test "the transforms match the sum over every pair on long grids and on wide ones" {
  (rows, half_columns) = each((128, 2), (129, 1), (4, 32), (3, 33))
  expect_plain_deflections(rows, half_columns, 1)
}

// The pairs would take hours here, so only the two corners and two random patches have pressure.
test "the transforms match a plain sum at every patch of a full-sized grid" {
  (rows, half_columns) = each((512, 32), (1100, 9), (4096, 2), (8193, 1), (33, 64), (5, 500))
  grid = Grid { rows, half_columns, length: 80.0, half_width: 0.6 }
  size = grid.half_size()
  var rng = random.new(1), pressures = List.filled(size, 0.0), deflections = List.filled(size, 0.0)
  loaded = Set.of([0, size - 1, rng.below(size), rng.below(size)])
  for from in loaded { pressures[from] = 1000.0 * (1.0 + rng.float()) }
  Influence(grid, 115_000.0).deflect(pressures, edit deflections)
  by_offset = plain.coefficients(grid, 115_000.0)
  for to, deflection in deflections {
    var expected = 0.0
    for from in loaded {
      offsets = by_offset.chunk((to % rows - from % rows).abs(), grid.columns())
      direct = offsets[(to / rows - from / rows).abs()]
      expected += pressures[from] * (direct + offsets[to / rows + from / rows + 1])
    }

    expect deflection.is_near(expected, 1e-14)
  }
}

type LongRows = Int where 1 <= it <= 40
type FewColumns = Int where 1 <= it <= 3

test "the direct sum matches the sum over every pair of patches" (
  rows: LongRows,
  half_columns: FewColumns,
  seed: u64,
) {
  grid = Grid { rows, half_columns, length: 20.0, half_width: 0.4 }
  influence = Influence(grid, 115_000.0)
  var rng = random.new(seed), pressures = List<F64>()
  for _ in 0..grid.half_size() { pressures.push(2000.0 * rng.float()) }
  expected = plain.deflections(grid, 115_000.0, plain.whole_grid(grid, pressures))
  summed = List.filled_by(
    grid.half_size(),
    i => influence.summed_deflection(pressures, i / rows, i % rows),
  )
  for i, deflection in plain.whole_grid(grid, summed) {
    expect deflection.is_near(expected[i], 2e-7 * expected[i])
  }
}

test "an answer that only fits because the transform is faulty is refused" {
  grid = Grid { rows: 20, half_columns: 4, length: 20.0, half_width: 0.4 }
  var influence = Influence(grid, 115_000.0)
  separations = List.filled_by(80, i => 0.001 * F64(i / 20) + 0.0005 * F64(i % 20))
  total = 10_000.0 / 2.0 / grid.patch_area()
  sound = solver.solve(influence, separations, total, 500).pressures
  expect check_on(influence, separations, 10_000.0, sound) succeeds

  influence.precise.gains[each(0..influence.precise.gains.size)] *= doubles_of(1.5)
  faulty = solver.solve(influence, separations, total, 500).pressures
  expect check_on(influence, separations, 10_000.0, faulty) fails Flaw.inconsistent
}

test "no pattern of pressure deflects less than the least response says" {
  grid = Grid {
    rows: 24,
    half_columns: 12,
    length: 24.0,
    half_width: each(0.1, 4.0, 12.0, 40.0, 1000.0),
  }

  influence = Influence(grid, 115_000.0)
  var pattern = List.filled_by(grid.half_size(), i => {
    (row, column) = (F64(i % 24 + 1), F64(i / 24 + 1))
    (row * math.pi * 24.0 / 25.0).sin() * (column * math.pi * 12.0 / 13.0).sin()
  })

  var deflections = copy pattern

  // Taking off some of its own deflection turns a tapered checkerboard toward the stiffest pattern
  // there is.
  for _ in 0..30 {
    influence.deflect(pattern, edit deflections)
    response = math.dot(pattern, deflections) / math.dot(pattern, pattern) / influence.compliance
    expect influence.least_response() < response < 1.5 * influence.least_response()
    for i, edit pressure in pattern { pressure -= 0.02 * deflections[i] / influence.compliance }
  }
}
