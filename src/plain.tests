// Slow and obvious versions of the fast code, for the tests to compare it with.
import math { pi }
import ./grid { Grid }

// Returns the integral of 1 / distance from the origin, over the rectangle from there to (x, y).
// It changes sign with x and with y, so that any rectangle's is a sum over its four corners.
fn corner_integral(x: F64, y: F64) -> F64 { x * (y / x.abs()).asinh() + y * (x / y.abs()).asinh() }

// Returns the corner integrals along the far edge of a row, which is that many rows from the
// origin. Item i is at the near edge of column i, and there's one more for the last column's far
// edge.
fn edge_integrals(grid: Grid, row: Int) -> List<F64> {
  y = (F64(row) + 0.5) * grid.patch_length()
  List.filled_by(grid.columns() + 1, i => corner_integral((F64(i) - 0.5) * grid.patch_width(), y))
}

// Returns the deflection in mm that 1 MPa on one patch causes at the center of each other patch.
// The one that's r rows and c columns away is at `r * grid.columns() + c`. `modulus` is the two
// bodies' combined stiffness, in MPa.
pub fn coefficients(grid: Grid, modulus: F64) -> List<F64> {
  compliance = 1.0 / (pi * modulus)
  var deflections = List<F64>(), near = edge_integrals(grid, -1)
  for row in 0..grid.rows {
    far = edge_integrals(grid, row)
    for column in 0..grid.columns() {
      integral = (far[column + 1] - far[column]) - (near[column + 1] - near[column])
      deflections.push(compliance * integral)
    }

    near = far
  }

  deflections
}

// Puts a half grid and its mirror image side by side.
pub fn whole_grid(grid: Grid, half: [F64]) -> List<F64> {
  var whole = List<F64>()
  for i in 0..grid.rows {
    row = List.filled_by(grid.half_columns, column => half[column * grid.rows + i])
    whole.append(row.reversed())
    whole.extend(row)
  }

  whole
}

// Sums every patch's influence on every other, one pair at a time, over the whole grid.
pub fn deflections(grid: Grid, modulus: F64, pressures: [F64]) -> List<F64> {
  by_offset = coefficients(grid, modulus)
  columns = grid.columns()
  List.filled_by(pressures.size, to => {
    var total = 0.0
    for from, pressure in pressures {
      rows_away = (to / columns - from / columns).abs()
      columns_away = (to % columns - from % columns).abs()
      total += pressure * by_offset[rows_away * columns + columns_away]
    }

    total
  })
}
