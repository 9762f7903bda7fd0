import math
import random
import ./grid { Grid }
import ./samples { bearing_on }
import ./solver

type Rows = Int where 1 <= it <= 70
type HalfColumns = Int where 2 <= it <= 10

const load = 60_000.0

// The surface has a crown, a tilt and some roughness.
fn expect_plain_pressures(rows: Rows, half_columns: HalfColumns, crown: u8, tilt: i8, seed: u64) {
  bearing = bearing_on(:flat)
  even_half_width = bearing.even_half_width(load)
  grid = Grid { rows, half_columns, length: 80.0, half_width: 2.0 * even_half_width }
  var rng = random.new(seed), center_line = List<F64>()
  for row in 0..rows {
    along = grid.along(row)
    center_line.push(
      F64(crown) * 5e-7 * along * along - F64(tilt) * 1e-5 * along + 0.002 * rng.float()
    )
  }

  surface = Surface { center_line, radius: bearing.radius() }
  influence = Influence(grid, bearing.modulus())
  steering = preconditioner.for_influence(influence) else panic("an ordinary grid can be factored")
  total = load / 2.0 / grid.patch_area()
  var search =
    Search(influence, steering, surface, total, guess.from_surface(surface, 80.0, even_half_width))
  for _ in 0..15 {
    if not search.has_converged() { search.step(1.0) }
  }

  expect search.has_converged()
  found = search.into_pressures()
  expect math.exact_sum(found).is_near(total, 1e-12 * total)
  for i, pressure in solver.solve(influence, surface.half_grid(grid), total, 2000).pressures {
    expect found[i].is_near(pressure, 0.02)
  }
}

test "the search finds the plain solver's pressures in a few steps" (
  rows: Rows,
  half_columns: HalfColumns,
  crown: u8,
  tilt: i8,
  seed: u64,
) {
  expect_plain_pressures(rows, half_columns, crown, tilt, seed)
}

test "momentum doesn't stall the search" { expect_plain_pressures(25, 7, 56, 78, 15) }
