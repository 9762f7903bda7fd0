// A solved contact. The only way to get one is `check`, so whatever is ranked or drawn has passed
// it.
import math
import ./fit { Fit }
import ./flaw { Flaw }
import ./grid { Grid }
import ./influence { Deflections, Influence }

// How far the carried load may be from the applied one, as a share of it.
const load_tolerance = 1e-9

// In MPa.
pub type Pressure = F64 where it >= 0.0

pub type Class = touching | clear

pub fn class_of(pressure: F64) -> Class {
  if pressure > 0.0 { :touching } else { :clear }
}

// `pressures` is a half grid, so each stands for a patch and its mirror image. `load` is in N, and
// `approach` is how far in mm the two bodies have moved together.
pub type Contact {
  pub readonly grid: Grid,
  pub readonly load: F64,
  pub readonly approach: F64,
  pub readonly pressures: List<F64>,
  // What the check found, for `fits` to speak of.
  largest_deflection: ProofOnly<F64>,
  deflections: ProofOnly<Deflections>,
}
  // Pressure is never negative.
  claim every pressure in @pressures { pressure >= 0.0 }
  // It adds up to the applied load, within tolerance.
  claim @load < F64.infinity()
  claim (2.0 * math.sum(@pressures) * @grid.patch_area() - @load).abs() <= 1e-9 * @load
  // Every patch has one.
  claim @pressures.size == @grid.rows * @grid.half_columns

// Surfaces of this stiffness, which were this far apart until these pressures deflected them, meet
// wherever there's pressure and overlap nowhere.
pub spec fn Contact.fits(self, modulus: F64, separation: fn(Size, Size) -> F64) -> Bool {
  identical(@deflections.grid, @grid)
    and identical(@deflections.modulus, modulus)
    and identical(@deflections.pressures, @pressures)
    and Fit { approach: @approach, largest_deflection: @largest_deflection }.holds(
      @deflections, separation,
    )
}

simd fn has_no_negative(pressures: [F64]) -> Bool {
  claim result == every pressure in pressures { pressure >= 0.0 }

  pressures.all(pressure => pressure >= 0.0)
}

simd fn carries(pressures: [F64], patch_area: F64, load: F64) -> Bool {
  // An infinite load would have an infinite tolerance.
  load < F64.infinity()
    and (2.0 * math.sum(pressures) * patch_area - load).abs() <= load_tolerance * load
}

// The solvers share their transforms with the check, so a fault in those would fool both. This
// compares them with a direct sum, at the center line's peak and at the farthest corner from it.
fn agrees_with_direct_sum(
  influence: Influence,
  pressures: [F64],
  deflections: Deflections,
  tolerance: F64,
) -> Bool {
  grid = influence.grid
  peak_row = pressures[..grid.rows].find_max_by(pressure => pressure) else panic("a grid has a row")
  far_row = if 2 * peak_row < grid.rows { grid.rows - 1 } else { 0 }
  [(0, peak_row), (grid.half_columns - 1, far_row)].all(((column, row)) => {
    summed = influence.summed_deflection(pressures, column, row)
    (summed - deflections.get(column, row)).abs() <= tolerance
  })
}

// Accepts the proposed pressures if they solve the contact, and otherwise fails with a Flaw. It
// works the deflections out afresh, and trusts none of the solver's running totals.
// `separation` says how far apart the undeformed surfaces are, at a column and a row.
pub fn check(
  influence: Influence,
  load: F64,
  take pressures: List<F64>,
  separation: fn(Size, Size) -> F64,
) -> Contact {
  require pressures.size == influence.grid.rows * influence.grid.half_columns

  claim if succeeds {
    identical(result.load, load) and identical(result.grid, influence.grid)
  }

  claim if succeeds { result.fits(influence.modulus, separation) }

  grid = influence.grid
  if not has_no_negative(pressures) { fail Flaw.bad_pressure }
  if not carries(pressures, grid.patch_area(), load) { fail Flaw.unbalanced }
  deflections = influence.deflections(pressures)
  found = fit.judge(pressures, deflections, separation)
  tolerance = fit.gap_tolerance * found.largest_deflection
  if not agrees_with_direct_sum(influence, pressures, deflections, tolerance) {
    fail Flaw.inconsistent
  }

  Contact {
    grid,
    load,
    approach: found.approach,
    pressures,
    largest_deflection: proof_only(found.largest_deflection),
    deflections: proof_only(deflections),
  }
}

// Returns the highest of some pressures, or 0 if there are none.
pub fn highest(pressures: [F64]) -> Pressure {
  claim every pressure in pressures { not (pressure > result) }
  claim result == 0.0 or any pressure in pressures { pressure == result }

  var peak: Pressure = 0.0
  for pressure in pressures {
    if pressure > peak { peak = pressure }
  }

  peak
}

pub simd fn Contact.peak(self) -> Pressure {
  claim every pressure in @pressures { pressure <= result }
  claim result == 0.0 or any pressure in @pressures { pressure == result }

  var peaks = [0.0; 8], at: Size = 0
  while at + 8 <= @pressures.size {
    invariant every i in 0..at {
      any k in 0..8 { @pressures[i] <= peaks[k] }
    }

    invariant every k in 0..8 {
      peaks[k] == 0.0 or any pressure in @pressures { pressure == peaks[k] }
    }

    for k in 0..8 {
      peaks[k] = if @pressures[at + k] > peaks[k] { @pressures[at + k] } else { peaks[k] }
    }

    at += 8
  }

  (of_lanes, of_rest) = (highest(peaks), highest(@pressures[at..]))
  if of_lanes > of_rest { of_lanes } else { of_rest }
}

// Columns count from the center line outward.
pub fn Contact.column(self, column: Size) -> [F64] { @pressures.chunk(column, @grid.rows) }

pub spec fn Contact.at(self, column: Int, row: Int) -> F64 {
  @pressures.get(column * @grid.rows + row) else 0.0
}

// Returns the highest pressure in each row, among some of the columns.
pub simd fn Contact.row_peaks(self, first_column: Size, end_column: Size) -> List<F64> {
  claim result.size == @grid.rows
  claim every column in first_column..end_column {
    every row in 0..@grid.rows { @at(column, row) <= result[row] }
  }

  var peaks = List.filled(@grid.rows, 0.0)
  for column in first_column..end_column {
    invariant every peak in peaks { peak >= 0.0 }

    pressures = @column(column)
    for row in 0..peaks.size {
      peaks[row] = if pressures[row] > peaks[row] { pressures[row] } else { peaks[row] }
    }
  }

  peaks
}

// Returns how many of the whole grid's patches touch.
pub simd fn Contact.touching(self) -> Size {
  2 * @pressures.count(pressure => class_of(pressure) is :touching)
}

// No patch in the outermost column on either side has any pressure.
pub spec fn Contact.has_clear_sides(self) -> Bool {
  every i in (@grid.half_columns - 1) * @grid.rows..@pressures.size { @pressures[i] == 0.0 }
}

// Some patch in the first or the last row has more than this pressure.
pub spec fn Contact.has_an_end_over(self, limit: F64) -> Bool {
  any column in 0..@grid.half_columns {
    @at(column, 0) > limit or @at(column, @grid.rows - 1) > limit
  }
}

// Returns how many columns the contact reaches out from the center line, where it's widest.
pub simd fn Contact.reach(self) -> Size {
  claim result <= @grid.half_columns
  claim every pressure in @pressures[result * @grid.rows..] { pressure == 0.0 }
  claim result == 0 or any pressure in @column(result - 1) { pressure > 0.0 }

  for column in reverse 0..@grid.half_columns {
    if @column(column).any(pressure => class_of(pressure) is :touching) { return column + 1 }
  }

  0
}
