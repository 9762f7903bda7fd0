// A solved contact. The only way to get one is `check`, so whatever is ranked or drawn has passed
// it.
import math
import ./grid { Grid }
import ./influence { Influence }
import ./lanes { Doubles, lanes_by, repeated }

// How far the carried load may be from the applied one, as a share of it.
const load_tolerance = 1e-9

// How much the surfaces may overlap, or part under pressure, as a share of the largest deflection.
const gap_tolerance = 1e-6

// How many times the largest deflection the approach may be. Rounding a height then costs about a
// tenth of `gap_tolerance`. Far past that, all heights round alike and any pressures seem to fit.
const farthest_approach = 1e9

// In MPa.
pub type Pressure = F64 where it >= 0.0

pub type Class = touching | clear

pub fn class_of(pressure: F64) -> Class {
  if pressure > 0.0 { :touching } else { :clear }
}

// `pressures` is a half grid, so each stands for a patch and its mirror image. `load` is in N, and
// `approach` is how far in mm the two bodies have moved together.
pub type Contact {
  pub readonly grid: Grid,
  pub readonly load: F64,
  pub readonly approach: F64,
  pub readonly pressures: List<F64>,
}
  // Pressure is never negative.
  claim every pressure in @pressures { pressure >= 0.0 }
  // It adds up to the applied load, within tolerance.
  claim carries(@pressures, @grid.patch_area(), @load)
  // Every patch has one.
  claim @pressures.size == @grid.rows * @grid.half_columns

pub table Flaw | message: Str {
  bad_pressure | "a pressure is negative or not a number"
  unbalanced   | "the pressure doesn't add up to the load"
  gaps         | "the surfaces still overlap, or part under pressure"
  too_slight   | "the deflections are lost in rounding, beside the profile's drop and tilt"
}

simd fn has_no_negative(pressures: [F64]) -> Bool {
  claim result == every pressure in pressures { pressure >= 0.0 }

  pressures.all(pressure => pressure >= 0.0)
}

simd fn carries(pressures: [F64], patch_area: F64, load: F64) -> Bool {
  (2.0 * math.sum(pressures) * patch_area - load).abs() <= load_tolerance * load
}

// The extremes of the patches that have been seen, lane by lane. A height is a separation plus a
// deflection.
data Extremes {
  lowest: Doubles,
  highest_touching: Doubles,
  deflection: Doubles,
  // This stays 0 while every height is finite, and otherwise isn't a number.
  strays: Doubles,
}

inline fn Extremes.add(edit self, k: Int, pressure: F64, separation: F64, deflection: F64) {
  height = separation + deflection
  (lowest, highest, largest) = (@lowest.at[k], @highest_touching.at[k], @deflection.at[k])
  @lowest.at[k] = if height < lowest { height } else { lowest }
  @highest_touching.at[k] = if (pressure > 0.0) & (height > highest) { height } else { highest }
  @deflection.at[k] = if deflection > largest { deflection } else { largest }
  @strays.at[k] += height - height
}

simd fn Extremes.with_column(
  self,
  pressures: [F64],
  separations: [F64],
  deflections: [F64],
) -> Extremes {
  require separations.size == pressures.size, deflections.size == pressures.size

  var seen = self, row: Size = 0
  while row + 8 <= pressures.size {
    for k in 0..8 {
      seen.add(k, pressures[row + k], separations[row + k], deflections[row + k])
    }

    row += 8
  }

  var all = seen
  for last in row..pressures.size {
    all.add(0, pressures[last], separations[last], deflections[last])
  }

  all
}

// Returns how far the bodies have moved together. It fails with a Flaw unless the deformed surfaces
// meet wherever there's pressure and overlap nowhere.
fn fitting_approach(
  influence: Influence,
  pressures: [F64],
  fill_separations: fn(Size, edit [F64]),
) -> F64 {
  infinity = repeated<F64, 8>(F64.infinity())
  var seen = Extremes {
    lowest: infinity,
    highest_touching: -infinity,
    deflection: -infinity,
    strays: repeated<F64, 8>(0.0),
  }

  var separations = List.filled(influence.grid.rows, 0.0)
  influence.deflect_columns(pressures, (column, deflections) => {
    fill_separations(column, edit separations)
    seen = seen.with_column(pressures.chunk(column, separations.size), separations, deflections)
  })

  if not seen.strays.at.all(stray => stray == 0.0) { fail Flaw.gaps }
  approach = seen.lowest.at.min() else panic("a vector has lanes")
  highest_touching = seen.highest_touching.at.max() else panic("a vector has lanes")
  largest = seen.deflection.at.max() else panic("a vector has lanes")
  if highest_touching - approach > gap_tolerance * largest { fail Flaw.gaps }
  if approach.abs() > farthest_approach * largest { fail Flaw.too_slight }
  approach
}

// Accepts the proposed pressures if they solve the contact, and otherwise fails with a Flaw. It
// works the deflections out afresh, and trusts none of the solver's running totals.
// `fill_separations` gives how far apart the undeformed surfaces are, for one column.
pub fn check(
  influence: Influence,
  load: F64,
  take pressures: List<F64>,
  fill_separations: fn(Size, edit [F64]),
) -> Contact {
  require pressures.size == influence.grid.rows * influence.grid.half_columns

  claim if succeeds {
    identical(result.load, load) and identical(result.grid, influence.grid)
  }

  grid = influence.grid
  if not has_no_negative(pressures) { fail Flaw.bad_pressure }
  if not carries(pressures, grid.patch_area(), load) { fail Flaw.unbalanced }
  approach = fitting_approach(influence, pressures, fill_separations)
  Contact { grid, load, approach, pressures }
}

// Returns the highest of some pressures, or 0 if there are none.
pub fn highest(pressures: [F64]) -> Pressure {
  claim every pressure in pressures { not (pressure > result) }
  claim result == 0.0 or any pressure in pressures { pressure == result }

  var peak: Pressure = 0.0
  for pressure in pressures {
    if pressure > peak { peak = pressure }
  }

  peak
}

pub simd fn Contact.peak(self) -> Pressure {
  claim every pressure in @pressures { pressure <= result }
  claim result == 0.0 or any pressure in @pressures { pressure == result }

  var peaks = [0.0; 8], at: Size = 0
  while at + 8 <= @pressures.size {
    invariant every i in 0..at {
      any k in 0..8 { @pressures[i] <= peaks[k] }
    }

    invariant every k in 0..8 {
      peaks[k] == 0.0 or any pressure in @pressures { pressure == peaks[k] }
    }

    for k in 0..8 {
      peaks[k] = if @pressures[at + k] > peaks[k] { @pressures[at + k] } else { peaks[k] }
    }

    at += 8
  }

  (of_lanes, of_rest) = (highest(peaks), highest(@pressures[at..]))
  if of_lanes > of_rest { of_lanes } else { of_rest }
}

// Columns count from the center line outward.
pub fn Contact.column(self, column: Size) -> [F64] { @pressures.chunk(column, @grid.rows) }

// Returns the highest pressure in each row, among some of the columns.
pub simd fn Contact.row_peaks(self, first_column: Size, end_column: Size) -> List<F64> {
  var peaks = List.filled(@grid.rows, 0.0)
  for column in first_column..end_column {
    pressures = @column(column)
    for row in 0..peaks.size {
      peaks[row] = if pressures[row] > peaks[row] { pressures[row] } else { peaks[row] }
    }
  }

  peaks
}

// Returns how many of the whole grid's patches touch.
pub simd fn Contact.touching(self) -> Size {
  2 * @pressures.count(pressure => class_of(pressure) is :touching)
}

// No patch in the outermost column on either side has any pressure.
pub spec fn Contact.has_clear_sides(self) -> Bool {
  every i in (@grid.half_columns - 1) * @grid.rows..@pressures.size { @pressures[i] == 0.0 }
}

// Returns how many columns the contact reaches out from the center line, where it's widest.
pub simd fn Contact.reach(self) -> Size {
  claim result <= @grid.half_columns
  claim every pressure in @pressures[result * @grid.rows..] { pressure == 0.0 }
  claim result == 0 or any pressure in @column(result - 1) { pressure > 0.0 }

  for column in reverse 0..@grid.half_columns {
    invariant every i in column * @grid.rows..@pressures.size { @pressures[i] == 0.0 }

    if @column(column).any(pressure => class_of(pressure) is :touching) { return column + 1 }
  }

  0
}
