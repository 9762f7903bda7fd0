// A solved contact. The only way to get one is `check`, so whatever is ranked or drawn has passed
// it.
import math
import ./grid { Grid }
import ./influence { Influence }

// How far the carried load may be from the applied one, as a share of it.
const load_tolerance = 1e-9

// How much the surfaces may overlap, or part under pressure, as a share of the largest deflection.
const gap_tolerance = 1e-6

// In MPa.
pub type Pressure = F64 where it >= 0.0

pub type Class = touching | clear

// `pressures` and `classes` go row by row over the whole grid. `load` is in N, and `approach` is
// how far in mm the two bodies have moved together.
pub type Contact {
  pub readonly grid: Grid,
  pub readonly load: F64,
  pub readonly approach: F64,
  pub readonly pressures: List<F64>,
  pub readonly classes: List<Class>,
}
  // Pressure is never negative.
  claim every pressure in @pressures { pressure >= 0.0 }
  // It adds up to the applied load, within tolerance.
  claim carries(@pressures, @grid.patch_area(), @load)
  // Every patch has exactly one class, which is touching just where there's pressure.
  claim @pressures.size == @grid.rows * 2 * @grid.half_columns and @classes.size == @pressures.size
  claim every i in 0..@classes.size { (@classes[i] is :touching) == (@pressures[i] > 0.0) }

pub table Flaw | message: Str {
  bad_pressure | "a pressure is negative or not a number"
  unbalanced   | "the pressure doesn't add up to the load"
  gaps         | "the surfaces still overlap, or part under pressure"
}

fn carries(pressures: [F64], patch_area: F64, load: F64) -> Bool {
  (math.sum(pressures) * patch_area - load).abs() <= load_tolerance * load
}

// Returns how far the bodies have moved together, if the deformed surfaces meet wherever there's
// pressure and overlap nowhere. The lists are half grids.
fn approach_if_fitting(pressures: [F64], separations: [F64], deflections: [F64]) -> F64? {
  heights = List.filled_by(pressures.size, i => separations[i] + deflections[i])
  if not heights.all(height => height.is_finite()) { return none }
  approach = try heights.min()
  tolerance = gap_tolerance * (try deflections.max())
  for i, pressure in pressures {
    if pressure > 0.0 and heights[i] - approach > tolerance { return none }
  }

  approach
}

fn with_mirror_image(grid: Grid, half: [F64]) -> List<F64> {
  claim result.size == grid.rows * 2 * grid.half_columns

  List.filled_by(grid.patch_count(), patch => {
    outward = patch % grid.columns() - grid.half_columns
    column = if outward < 0 { -1 - outward } else { outward }
    half[column * grid.rows + patch / grid.columns()]
  })
}

// Accepts the proposed pressures if they solve the contact, and otherwise fails with a Flaw. It
// works the deflections out afresh, and trusts none of the solver's running totals.
pub fn check(influence: Influence, separations: [F64], load: F64, proposed: [F64]) -> Contact {
  claim if succeeds { identical(result.load, load) }

  grid = influence.grid
  pressures = with_mirror_image(grid, proposed)
  if not pressures.all(pressure => pressure >= 0.0) { fail Flaw.bad_pressure }
  if not carries(pressures, grid.patch_area(), load) { fail Flaw.unbalanced }

  var deflections = List.filled(proposed.size, 0.0)
  influence.deflect(proposed, edit deflections)
  approach = approach_if_fitting(proposed, separations, deflections) else fail Flaw.gaps
  classes = pressures.map(pressure => if pressure > 0.0 { Class.touching } else { Class.clear })
  Contact { grid, load, approach, pressures, classes }
}

// Returns the highest of some pressures, or 0 if there are none.
pub fn highest(pressures: [F64]) -> Pressure {
  claim every pressure in pressures { not (pressure > result) }
  claim result == 0.0 or any pressure in pressures { pressure == result }

  var peak: Pressure = 0.0
  for pressure in pressures {
    if pressure > peak { peak = pressure }
  }

  peak
}

pub fn Contact.peak(self) -> Pressure {
  claim every pressure in @pressures { pressure <= result }
  claim result == 0.0 or any pressure in @pressures { pressure == result }

  highest(@pressures)
}

pub fn Contact.row(self, row: Size) -> [F64] {
  @pressures[row * @grid.columns()..][..@grid.columns()]
}

pub fn Contact.count(self, class: Class) -> Size { @classes.count(each => each == class) }

// Returns the highest pressure in each row.
pub fn Contact.row_peaks(self) -> List<F64> {
  List.filled_by(@grid.rows, row => highest(@row(row)))
}

// Returns how many columns the contact reaches out from the center line, where it's widest.
pub fn Contact.reach(self) -> Size {
  var reach: Size = 0
  for row in @classes.chunks(@grid.columns()) {
    if row.find(:touching) is some(first) { reach = max(reach, @grid.half_columns - first) }
  }

  reach
}

// Returns how far the peak is from the middle of the roller, in mm.
pub fn Contact.peak_position(self) -> F64 {
  @grid.along(@row_peaks().find_max_by(peak => peak) else panic("a grid has at least one row"))
}

// Returns the contact's greatest width, in mm.
pub fn Contact.width(self) -> F64 { 2.0 * F64(@reach()) * @grid.patch_width() }
