// Works out one patch's deflection by adding up every patch's influence on it. That's far too slow
// for a whole grid, but it uses no transform, so it can check one.
import ./grid { Grid }
import ./lanes { double_lanes, doubles_by, doubles_of }

// The deflection at each offset across and along, as a share of a patch's own. Single precision is
// enough, since the terms of a sum are all positive.
pub type DirectSum { grid: Grid, shares: List<F32> }

pub fn DirectSum.new(grid: Grid) -> DirectSum {
  var shares = List<F32>()
  shares.reserve(grid.patch_count())
  DirectSum { grid, shares }
}

// Adds the shares for the next offset across the grid.
pub simd fn DirectSum.push(edit self, deflections: [F64], own: F64) {
  require deflections.size == @grid.rows

  scale = 1.0 / own
  for deflection in deflections { @shares.push(F32(deflection * scale)) }
}

// Returns the deflection that a half grid's pressures cause at one of its patches, in multiples of
// what 1 MPa causes on its own patch.
pub simd fn DirectSum.at(self, pressures: [F64], column: Size, row: Size) -> F64 {
  var total = 0.0
  for from in 0..@grid.half_columns {
    direct = @shares.chunk((column - from).abs(), @grid.rows)
    mirrored = @shares.chunk(column + from + 1, @grid.rows)
    total += column_sum(pressures.chunk(from, @grid.rows), direct, mirrored, row)
  }

  total
}

// Weighs each of a column's pressures by the two shares for its distance from `row`.
inline fn column_sum(pressures: [F64], direct: [F32], mirrored: [F32], row: Size) -> F64 {
  require direct.size == pressures.size, mirrored.size == pressures.size, row < pressures.size

  var sums = doubles_of(0.0), first = row, end = row
  while end + double_lanes <= pressures.size {
    shares = doubles_by(k => F64(direct[end - row + k] + mirrored[end - row + k]))
    sums += shares.times(doubles_by(k => pressures[end + k]))
    end += double_lanes
  }

  while first >= double_lanes {
    nearest = row - first + 1
    first -= double_lanes
    shares = doubles_by(k => F64(direct[nearest + k] + mirrored[nearest + k]))
    behind = doubles_by(k => pressures[first + k])
    sums += shares.times(doubles_by(k => behind.at[double_lanes - 1 - k]))
  }

  var total = sums.sum()
  for from in 0..first {
    total += pressures[from] * F64(direct[row - from] + mirrored[row - from])
  }

  for from in end..pressures.size {
    total += pressures[from] * F64(direct[from - row] + mirrored[from - row])
  }

  total
}
