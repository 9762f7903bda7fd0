// How far apart the roller and the raceway are before they deform, in mm.
import ./grid { Grid }

// `center_line` has a separation for each row, and `radius` is the curve across the contact.
pub data Surface { center_line: List<F64>, radius: F64 }

// Returns what a half grid's column adds to the center line's separations.
pub fn Surface.rise(self, grid: Grid, column: Size) -> F64 {
  grid.across(grid.half_columns + column).powi(2) / (2.0 * @radius)
}

pub simd fn Surface.fill_column(self, grid: Grid, column: Size, edit separations: [F64]) {
  require separations.size == @center_line.size

  rise = @rise(grid, column)
  for row in 0..separations.size { separations[row] = @center_line[row] + rise }
}

pub fn Surface.half_grid(self, grid: Grid) -> List<F64> {
  var separations = List.filled(grid.half_size(), 0.0)
  for column in 0..grid.half_columns {
    @fill_column(grid, column, edit separations.chunk(column, grid.rows))
  }

  separations
}

pub fn Surface.closest(self) -> F64 { @center_line.min() else panic("a grid has at least one row") }
