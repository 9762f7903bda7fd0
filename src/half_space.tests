import ./plain

// Returns the deflection in mm that 1 MPa on one patch causes at another.
fn coefficient(grid: Grid, modulus: F64, row: Size, column: Size) -> F64 {
  coefficients = Coefficients(grid, grid.rows, modulus)
  var deflections = List.filled(grid.rows, 0.0)
  coefficients.fill(column, edit deflections)
  coefficients.unit * deflections[row]
}

test "a square patch sinks by the textbook amount" {
  // Johnson, Contact Mechanics, section 3.3: 1.122 p a / E* at the center of a square of side a.
  grid = Grid { rows: 1, half_columns: 1, length: 2.0, half_width: 2.0 }
  expect coefficient(grid, 1000.0, 0, 0).is_near(1.1222 * 2.0 / 1000.0, 1e-7)
}

// Adds up Boussinesq's deflection, force / (pi E* distance), for many point forces on one patch.
fn by_point_forces(grid: Grid, modulus: F64, rows_away: Int, columns_away: Int) -> F64 {
  steps = 100
  force = grid.patch_area() / F64(steps * steps)
  var total = 0.0
  for i in 0..steps {
    for j in 0..steps {
      x = (F64(columns_away) - 0.5 + (F64(i) + 0.5) / F64(steps)) * grid.patch_width()
      y = (F64(rows_away) - 0.5 + (F64(j) + 0.5) / F64(steps)) * grid.patch_length()
      total += force / (pi * modulus * x.hypot(y))
    }
  }

  total
}

test "a patch deflects the others as the point forces on it do" {
  grid = Grid { rows: 40, half_columns: 3, length: 20.0, half_width: 0.3 }
  (row, column) = each((0, 1), (1, 0), (1, 1), (0, 5), (7, 2), (39, 5))
  expected = by_point_forces(grid, 115_000.0, row, column)
  expect coefficient(grid, 115_000.0, row, column).is_near(expected, 1e-4 * expected)
}

test "the series agrees with Love's solution, on long, square and wide patches" {
  grid = Grid { rows: 60, half_columns: 30, length: 60.0, half_width: each(1.0, 10.0, 30.0, 90.0) }
  expected = plain.coefficients(grid, 115_000.0)
  coefficients = Coefficients(grid, 60, 115_000.0)
  var deflections = List.filled(60, 0.0)
  for column in 0..60 {
    coefficients.fill(column, edit deflections)
    for row, deflection in deflections {
      expect (coefficients.unit * deflection).is_near(
        expected[row * 60 + column],
        2e-13 * expected[0],
      )
    }
  }
}
