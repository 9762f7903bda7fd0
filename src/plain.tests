// Slow and obvious versions of the fast code, for the tests to compare it with.
import ./grid { Grid }
import ./half_space

// Puts a half grid and its mirror image side by side.
pub fn whole_grid(grid: Grid, half: [F64]) -> List<F64> {
  var whole = List<F64>()
  for i in 0..grid.rows {
    row = List.filled_by(grid.half_columns, column => half[column * grid.rows + i])
    whole.append(row.reversed())
    whole.extend(row)
  }

  whole
}

// Sums every patch's influence on every other, one pair at a time, over the whole grid.
pub fn deflections(grid: Grid, modulus: F64, pressures: [F64]) -> List<F64> {
  coefficients = half_space.coefficients(grid, modulus)
  columns = grid.columns()
  List.filled_by(pressures.size, to => {
    var total = 0.0
    for from, pressure in pressures {
      rows_away = (to / columns - from / columns).abs()
      columns_away = (to % columns - from % columns).abs()
      total += pressure * coefficients[rows_away * columns + columns_away]
    }

    total
  })
}
