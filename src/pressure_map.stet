// A contact's pressures, resampled to a picture's cells. A cell shows the highest pressure that it
// overlaps, since an average would hide the narrow peaks that a map is there to reveal.
import ./contact { Contact }

// A line is divided both into `cells` and into `patches`, and these two have some of it in common.
pub spec fn overlaps(cell: Int, cells: Int, patch: Int, patches: Int) -> Bool {
  patch * cells < (cell + 1) * patches and cell * patches < (patch + 1) * cells
}

// One of a picture's lines overlaps a half grid's column, on one side of the center line or the
// other.
pub spec fn crosses(line: Int, lines: Int, column: Int, half_columns: Int) -> Bool {
  overlaps(line, lines, half_columns + column, 2 * half_columns)
    or overlaps(line, lines, half_columns - 1 - column, 2 * half_columns)
}

// No patch falls between the cells, however few there are.
pub proof fn every_patch_has_a_cell(cells: Size, patch: Size, patches: Size) {
  require cells > 0, patch < patches

  claim any cell in 0..cells { overlaps(cell, cells, patch, patches) }

  prove overlaps(patch * cells / patches, cells, patch, patches)
}

pub proof fn mirrored_lines_cross_alike(line: Int, lines: Int, half_columns: Int) {
  claim every column in 0..half_columns {
    crosses(line, lines, column, half_columns)
      == crosses(lines - 1 - line, lines, column, half_columns)
  }
}

// Returns the first of the patches that a cell overlaps, and one past the last.
fn overlapped(cell: Size, cells: Size, patches: Size) -> (Int, Int) {
  require cell < cells

  // Those patches cover the whole of the cell, and there's always at least one.
  claim result.0 * cells <= cell * patches and (cell + 1) * patches <= result.1 * cells
  claim if patches > 0 { 0 <= result.0 < result.1 <= patches }
  claim every patch in 0..patches {
    overlaps(cell, cells, patch, patches) == (result.0 <= patch < result.1)
  }

  (cell * patches / cells, ((cell + 1) * patches).ceil_div(cells))
}

// Returns the half grid's columns that one of a picture's lines overlaps, in the same way. Lines
// run along the roller, and follow each other across the whole contact.
fn columns_under(line: Size, lines: Size, half_columns: Size) -> (Int, Int) {
  claim every column in 0..half_columns {
    crosses(line, lines, column, half_columns) == (result.0 <= column < result.1)
  }

  (first, end) = overlapped(line, lines, 2 * half_columns)
  (
    max(max(first - half_columns, half_columns - end), 0),
    max(end - half_columns, half_columns - first),
  )
}

type Unit = F64 where 0.0 < it < F64.infinity()

// The cells of one column, from the first that has pressure to the last.
data Strip { first_cell: Size, values: List<F32> }

spec fn Strip.at(self, cell: Int) -> F32 { @values.get(cell - @first_cell) else 0.0 }

// Each cell has at least the pressure of every patch that it overlaps, as an F32 rounds it.
spec fn Strip.covers(self, solved: Contact, column: Int, cells: Int, unit: Unit) -> Bool {
  every cell in 0..cells {
    every row in 0..solved.grid.rows {
      if overlaps(cell, cells, row, solved.grid.rows) {
        0.0 <= F32(solved.at(column, row) / unit) <= @at(cell)
      }
    }
  }
}

// A map that's only been resampled along the roller, since its height on the sheet isn't known
// until every case is solved. Values are in multiples of `unit`, a power of two that suits an F32's
// range.
pub type Strips {
  pub readonly cells: Size,
  unit: Unit,
  columns: List<Strip>,
  pub readonly source: ProofOnly<Contact>,
}
  claim every strip in @columns {
    every value in strip.values { 0.0 <= value <= 2.0 }
  }
  claim @cells == 0 or @columns.size == @source.grid.half_columns
  claim every column, strip in @columns { strip.covers(@source, column, @cells, @unit) }

// A patch's pressure, to the seven digits of the peak that a strip keeps.
pub spec fn Strips.rounded(self, column: Int, row: Int) -> F64 {
  F64(F32(@source.at(column, row) / @unit)) * @unit
}

// `pressure` is at least that of every patch under this cell of this line.
pub spec fn Strips.are_under(self, pressure: F64, line: Int, lines: Int, cell: Int) -> Bool {
  grid = @source.grid
  every column in 0..grid.half_columns {
    every row in 0..grid.rows {
      if crosses(line, lines, column, grid.half_columns)
          and overlaps(cell, @cells, row, grid.rows) {
        0.0 <= @rounded(column, row) <= pressure
      }
    }
  }
}

pub fn Strips.new(solved: Contact, peak: F64, cells: Size) -> Strips {
  proved require every pressure in solved.pressures { pressure <= peak }

  claim identical(result.source, solved) and result.cells == cells

  unit = unit_for(peak)
  if cells == 0 {
    return Strips { cells, unit, columns: [], source: proof_only(solved) }
  }

  spans = List.filled_by(cells, cell => overlapped(cell, cells, solved.grid.rows))
  prove every pressure in solved.pressures { 0.0 <= pressure / unit <= peak / unit }
  columns =
    List.filled_by(solved.grid.half_columns, column => strip_of(solved, column, spans, unit))
  Strips { cells, unit, columns, source: proof_only(solved) }
}

// Returns the highest power of two that isn't above the peak.
fn unit_for(peak: F64) -> Unit {
  claim 1.0 <= peak / result <= 2.0

  unit = (1.0).ldexp(peak.frexp().1 - 1)
  if 0.0 < unit < F64.infinity() and 1.0 <= peak / unit <= 2.0 { return unit }
  panic("a contact's peak is finite and above 0")
}

simd fn strip_of(solved: Contact, column: Size, spans: [(Int, Int)], unit: Unit) -> Strip {
  proved require every pressure in solved.pressures { pressure / unit <= 2.0 }
  proved require every cell, span in spans {
    every row in 0..solved.grid.rows {
      overlaps(cell, spans.size, row, solved.grid.rows) == (span.0 <= row < span.1)
    }
  }

  claim result.covers(solved, column, spans.size, unit)
  claim every value in result.values { 0.0 <= value <= 2.0 }

  pressures = solved.column(column)
  prove pressures.size == solved.grid.rows
  prove every row, pressure in pressures {
    identical(pressure, solved.at(column, row)) and pressure >= 0.0 and pressure / unit <= 2.0
  }

  prove every pressure in pressures { 0.0 <= F32(pressure / unit) }
  prove every pressure in pressures {
    if pressure == 0.0 { F32(pressure / unit) == 0.0 }
  } by {
    zero_stays_zero(pressure, unit)
  }

  first_row = pressures.find_where(pressure => pressure > 0.0)
    else return Strip { first_cell: 0, values: [] }
  last_row = pressures.find_last_where(pressure => pressure > 0.0) else first_row
  first_cell = first_row * spans.size / pressures.size
  end_cell = ((last_row + 1) * spans.size).ceil_div(pressures.size)
  prove every cell in 0..spans.size {
    every row in first_row..last_row + 1 {
      if overlaps(cell, spans.size, row, pressures.size) { first_cell <= cell < end_cell }
    }
  }

  values =
    spans[first_cell..end_cell].map(((first, end)) => cell_value(pressures, first, end, unit))
  prove every cell in first_cell..end_cell {
    every row in spans[cell].0..spans[cell].1 {
      F32(pressures[row] / unit) <= values[cell - first_cell]
    }
  }

  Strip { first_cell, values }
}

proof fn zero_stays_zero(pressure: F64, unit: Unit) {
  require pressure == 0.0

  claim F32(pressure / unit) == 0.0

  prove pressure / unit == 0.0
}

inline fn cell_value(pressures: [F64], first: Int, end: Int, unit: Unit) -> F32 {
  proved require every pressure in pressures { pressure >= 0.0 and pressure / unit <= 2.0 }

  claim 0.0 <= result <= 2.0
  claim every row in first..end { F32(pressures[row] / unit) <= result }

  highest = contact.highest(pressures[first..end])
  prove every row in first..end { pressures[row] / unit <= highest / unit }
  prove 0.0 <= highest / unit <= 2.0
  F32(highest / unit)
}

// Fills in the pressures of one of the map's lines, if it has `lines` of them.
pub simd fn Strips.fill_line(self, line: Size, lines: Size, edit pressures: [F64]) {
  require pressures.size == @cells

  claim every cell, pressure in pressures {
    pressure >= 0.0 and @are_under(pressure, line, lines, cell)
  }

  pressures.fill(0.0)
  (first, end) = columns_under(line, lines, @columns.size)
  for column in first..end {
    invariant every pressure in pressures { pressure >= 0.0 }
    invariant every done in first..column {
      every cell, pressure in pressures { F64(@columns[done].at(cell)) * @unit <= pressure }
    }

    @columns[column].raise(edit pressures, @unit)
  }

  prove every less: F32 {
    every more: F32 {
      if 0.0 <= less <= more <= 2.0 { 0.0 <= F64(less) * @unit <= F64(more) * @unit }
    }
  } by {
    widening_keeps_order(less, more, @unit)
  }

  prove every column in first..end {
    every cell, pressure in pressures {
      every row in 0..@source.grid.rows {
        if overlaps(cell, @cells, row, @source.grid.rows) {
          0.0 <= @rounded(column, row) <= pressure
        }
      }
    }
  }
}

proof fn widening_keeps_order(less: F32, more: F32, unit: Unit) {
  require 0.0 <= less <= more <= 2.0

  claim 0.0 <= F64(less) * unit <= F64(more) * unit

  prove 0.0 <= F64(less) <= F64(more)
}

// Raises each cell's pressure to the strip's, if that's higher.
inline fn Strip.raise(self, edit pressures: [F64], unit: Unit) {
  proved require every value in @values { 0.0 <= value <= 2.0 }
  proved require every pressure in pressures { pressure >= 0.0 }

  claim every cell, pressure in pressures {
    pressure >= (old pressures)[cell] and pressure >= F64(@at(cell)) * unit
  }

  edit part = pressures[@first_cell..][..@values.size]
  for i, value in @values {
    pressure = F64(value) * unit
    part[i] = if pressure > part[i] { pressure } else { part[i] }
  }
}

// Returns 0 for a clear cell, and otherwise which of `bands` equal steps up to `top` it's in. The
// last takes anything higher.
pub inline fn band(pressure: F64, top: F64, bands: Int) -> Int {
  step = (pressure / top * F64(bands)).ceil().to_int_clamped(1, bands)
  if pressure == 0.0 { 0 } else { step }
}

// More pressure is never paler, any pressure shows, and the top of the scale is the darkest.
pub proof fn bands_keep_order(less: F64, more: F64, top: F64, bands: Int) {
  require 0.0 <= less <= more, 0.0 < top < F64.infinity(), 1 <= bands <= 32

  claim band(less, top, bands) <= band(more, top, bands)
  claim (band(more, top, bands) == 0) == (more == 0.0)
  claim if more >= top { band(more, top, bands) == bands }

  prove 0.0 <= less / top <= more / top
  prove 1.0 <= F64(bands) <= 32.0
  prove less / top * F64(bands) <= more / top * F64(bands)
  prove (less / top * F64(bands)).ceil() <= (more / top * F64(bands)).ceil()
  prove top / top == 1.0
  prove if more >= top { more / top >= 1.0 and more / top * F64(bands) >= F64(bands) }
}

const shades = " .:-=+*#%@"

spec fn is_as_dark(shade: u8, pressure: F64, peak: F64) -> Bool {
  any level in 0..shades.size { shade == shades[level] and level >= band(pressure, peak, 9) }
}

// Each of a line's cells is at least as dark as every patch that it overlaps.
spec fn hides_nothing(drawn: Str, solved: Contact, peak: F64, line: Int, lines: Int) -> Bool {
  grid = solved.grid
  every column in 0..grid.half_columns {
    if crosses(line, lines, column, grid.half_columns) {
      every cell in 0..drawn.size {
        every row in 0..grid.rows {
          if overlaps(cell, drawn.size, row, grid.rows) {
            is_as_dark(drawn[cell], solved.at(column, row), peak)
          }
        }
      }
    }
  }
}

fn shade_of(row_peaks: [F64], peak: F64, cell: Size, cells: Size) -> u8 {
  claim result < 128
  claim if 0.0 < peak < F64.infinity() {
    every row, row_peak in row_peaks {
      every pressure: F64 {
        if overlaps(cell, cells, row, row_peaks.size) and 0.0 <= pressure <= row_peak {
          is_as_dark(result, pressure, peak)
        }
      }
    }
  }

  (first, end) = overlapped(cell, cells, row_peaks.size)
  highest = contact.highest(row_peaks[first..end])
  prove every pressure: F64 {
    if 0.0 < peak < F64.infinity() and 0.0 <= pressure <= highest {
      band(pressure, peak, 9) <= band(highest, peak, 9)
    }
  } by {
    bands_keep_order(pressure, highest, peak, 9)
  }

  shades[band(highest, peak, shades.size - 1)]
}

fn shaded_line(solved: Contact, peak: F64, line: Size, lines: Size, cells: Size) -> Text {
  claim result.size == cells
  claim if 0.0 < peak < F64.infinity() { hides_nothing(result, solved, peak, line, lines) }

  (first_column, end_column) = columns_under(line, lines, solved.grid.half_columns)
  row_peaks = solved.row_peaks(first_column, end_column)
  var drawn = ""
  for cell in 0..cells { drawn.push(shade_of(row_peaks, peak, cell, cells)) }
  drawn
}

fn shaded_lines(solved: Contact, peak: F64, lines: Size, cells: Size) -> List<Text> {
  claim result.size == lines and every drawn in result { drawn.size == cells }
  claim if 0.0 < peak < F64.infinity() {
    every line, drawn in result { hides_nothing(drawn, solved, peak, line, lines) }
  }

  // The lines past the middle mirror those before it.
  upper = List.filled_by(lines.ceil_div(2), line => shaded_line(solved, peak, line, lines, cells))
  List.filled_by(lines, line => {
    proof mirrored_lines_cross_alike(line, lines, solved.grid.half_columns)
    upper[min(line, lines - 1 - line)]
  })
}

// Draws the contact in characters, with the roller running from left to right.
pub fn text(solved: Contact, peak: F64, cells_along: Size = 76, cells_across: Size = 9) -> Text {
  border = "+{"-".repeat(cells_along)}+\n"
  var out = border
  for line in shaded_lines(solved, peak, cells_across, cells_along) { out.add("|{line}|\n") }
  out.add(border)
  size = "{solved.grid.length} mm long, {(2.0 * solved.grid.half_width).to_fixed(2)} mm across"
  out.add("{size}. Blank is clear, and {shades[1..]} rises to {peak.to_fixed(0)} MPa.\n")
  out
}
