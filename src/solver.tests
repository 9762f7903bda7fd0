import random
import ./grid { Grid }
import ./plain

type Rows = Int where 1 <= it <= 12
type HalfColumns = Int where 1 <= it <= 4
type Decade = Int where 0 <= it <= 6

const modulus = 115_000.0

// A contact has only one solution, so an answer that meets these conditions is that one.
test "rough surfaces meet where there's pressure, and overlap nowhere" (
  rows: Rows,
  half_columns: HalfColumns,
  decade: Decade,
  seed: u64,
) {
  grid = Grid { rows, half_columns, length: 10.0, half_width: 0.5 }
  total = F64(10.pow(decade))
  influence = Influence(grid, modulus)
  var rng = random.new(seed), separations = List<F64>()
  for _ in 0..grid.half_size() { separations.push(0.01 * rng.float()) }
  proposal = solve(influence, separations, total, 500)
  expect proposal.iterations < 500
  expect math.exact_sum(proposal.pressures).is_near(total, 1e-12 * total)

  pressures = plain.whole_grid(grid, proposal.pressures)
  deflections = plain.deflections(grid, modulus, pressures)
  whole_separations = plain.whole_grid(grid, separations)
  heights = List.filled_by(pressures.size, i => whole_separations[i] + deflections[i])
  level = heights.min() else panic("no patches")
  tolerance = 1e-6 * (deflections.max() else panic("no patches"))
  for i, pressure in pressures {
    expect pressure == 0.0 or (pressure > 0.0 and heights[i].is_near(level, tolerance))
  }
}

// The solution is the pressures with the least energy.
fn energy(influence: Influence, separations: [F64], pressures: [F64]) -> F64 {
  var deflections = List.filled(pressures.size, 0.0)
  influence.deflect(pressures, edit deflections)
  math.dot(pressures, separations) + math.dot(pressures, deflections) / 2.0
}

// Otherwise the solver could come back to where it has been, and never end.
test "no step raises the energy, with a burr of any height and place" (
  height_um: u8,
  load: u8,
  burr_row: u8,
  length_mm: Rows,
) {
  grid = Grid { rows: 32, half_columns: 4, length: F64(length_mm), half_width: 0.5 }
  influence = Influence(grid, modulus)
  separations = List.filled_by(grid.half_size(), i => {
    drop = if i % 32 == Int(burr_row) % 32 { 0.0 } else { F64(height_um) / 1000.0 }
    drop + grid.across(4 + i / 32).powi(2) / 50.0
  })

  total = 20.0 * (1.0 + F64(load)) / grid.patch_area()
  var last = F64.infinity()
  for steps in 0..6 {
    now = energy(influence, separations, solve(influence, separations, total, steps).pressures)
    expect now <= last * (1.0 + 1e-12)
    last = now
  }
}

test "a light load rests on the one highest patch" {
  influence = Influence(Grid { rows: 3, half_columns: 1, length: 3.0, half_width: 1.0 }, modulus)
  pressures = solve(influence, [0.1, 0.0, 0.1], 5.0, 100).pressures
  expect pressures[0] == 0.0 and pressures[1].is_near(5.0, 1e-12) and pressures[2] == 0.0
}

test "the plain solver stops at its limit" {
  grid = Grid { rows: 16, half_columns: 4, length: 10.0, half_width: 0.5 }
  influence = Influence(grid, modulus)
  expect solve(influence, List.filled(64, 0.0), 1000.0, 2).iterations == 2
}
