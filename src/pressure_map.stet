// A contact's pressures, resampled to a picture's cells. A cell shows the highest pressure that it
// overlaps, since an average would hide the narrow peaks that a map is there to reveal.
import ./contact { Contact }

// A line is divided both into `cells` and into `patches`, and these two have some of it in common.
pub spec fn overlaps(cell: Int, cells: Int, patch: Int, patches: Int) -> Bool {
  patch * cells < (cell + 1) * patches and cell * patches < (patch + 1) * cells
}

// One of a picture's lines overlaps a half grid's column, on one side of the center line or the
// other.
pub spec fn crosses(line: Int, lines: Int, column: Int, half_columns: Int) -> Bool {
  overlaps(line, lines, half_columns + column, 2 * half_columns)
    or overlaps(line, lines, half_columns - 1 - column, 2 * half_columns)
}

// No patch falls between the cells, however few there are.
pub proof fn every_patch_has_a_cell(cells: Size, patch: Size, patches: Size) {
  require cells > 0, patch < patches

  claim any cell in 0..cells { overlaps(cell, cells, patch, patches) }

  prove overlaps(patch * cells / patches, cells, patch, patches)
}

pub proof fn mirrored_lines_cross_alike(line: Int, lines: Int, half_columns: Int) {
  claim every column in 0..half_columns {
    crosses(line, lines, column, half_columns)
      == crosses(lines - 1 - line, lines, column, half_columns)
  }
}

// Returns the first of the patches that a cell overlaps, and one past the last.
fn overlapped(cell: Size, cells: Size, patches: Size) -> (Int, Int) {
  require cell < cells

  // Those patches cover the whole of the cell, and there's always at least one.
  claim result.0 * cells <= cell * patches and (cell + 1) * patches <= result.1 * cells
  claim if patches > 0 { 0 <= result.0 < result.1 <= patches }
  claim every patch in 0..patches {
    overlaps(cell, cells, patch, patches) == (result.0 <= patch < result.1)
  }

  (cell * patches / cells, ((cell + 1) * patches).ceil_div(cells))
}

// Returns the half grid's columns that one of a picture's lines overlaps, in the same way. Lines
// run along the roller, and follow each other across the whole contact.
fn columns_under(line: Size, lines: Size, half_columns: Size) -> (Int, Int) {
  claim every column in 0..half_columns {
    crosses(line, lines, column, half_columns) == (result.0 <= column < result.1)
  }

  (first, end) = overlapped(line, lines, 2 * half_columns)
  (
    max(max(first - half_columns, half_columns - end), 0),
    max(end - half_columns, half_columns - first),
  )
}

// The cells of one column, from the first that has pressure to the last.
data Strip { first_cell: Size, values: List<F32> }

// A map that's only been resampled along the roller, since its height on the sheet isn't known
// until every case is solved. Values are in multiples of `unit`, a power of two that suits an F32's
// range.
pub type Strips { cells: Size, unit: F64, columns: List<Strip> }

pub fn Strips.new(solved: Contact, peak: F64, cells: Size) -> Strips {
  unit = (1.0).ldexp(peak.frexp().1 - 1)
  if cells == 0 { return Strips { cells, unit, columns: [] } }
  spans = List.filled_by(cells, cell => overlapped(cell, cells, solved.grid.rows))
  columns =
    List.filled_by(solved.grid.half_columns, column => strip_of(solved.column(column), spans, unit))
  Strips { cells, unit, columns }
}

simd fn strip_of(pressures: [F64], spans: [(Int, Int)], unit: F64) -> Strip {
  first_row = pressures.find_where(pressure => pressure > 0.0)
    else return Strip { first_cell: 0, values: [] }
  last_row = pressures.find_last_where(pressure => pressure > 0.0) else first_row
  first_cell = spans.partition_point(span => span.1 <= first_row)
  end_cell = spans.partition_point(span => span.0 <= last_row)
  values = spans[first_cell..end_cell].map(
    ((first, end)) => F32(contact.highest(pressures[first..end]) / unit)
  )
  Strip { first_cell, values }
}

// Fills in the pressures of one of the map's lines, if it has `lines` of them.
pub simd fn Strips.fill_line(self, line: Size, lines: Size, edit pressures: [F64]) {
  require pressures.size == @cells

  pressures.fill(0.0)
  (first, end) = columns_under(line, lines, @columns.size)
  for strip in @columns[first..end] {
    edit part = pressures[strip.first_cell..][..strip.values.size]
    for i, value in strip.values {
      pressure = F64(value) * @unit
      part[i] = if pressure > part[i] { pressure } else { part[i] }
    }
  }
}

// Returns 0 for a clear cell, and otherwise which of `bands` equal steps up to `top` it's in. The
// last takes anything higher.
pub inline fn band(pressure: F64, top: F64, bands: Int) -> Int {
  step = (pressure / top * F64(bands)).ceil().to_int_clamped(1, bands)
  if pressure == 0.0 { 0 } else { step }
}

// More pressure is never paler, any pressure shows, and the top of the scale is the darkest.
pub proof fn bands_keep_order(less: F64, more: F64, top: F64, bands: Int) {
  require 0.0 <= less <= more, 0.0 < top < F64.infinity(), 1 <= bands <= 32

  claim band(less, top, bands) <= band(more, top, bands)
  claim (band(more, top, bands) == 0) == (more == 0.0)
  claim if more >= top { band(more, top, bands) == bands }

  prove 0.0 <= less / top <= more / top
  prove 1.0 <= F64(bands) <= 32.0
  prove less / top * F64(bands) <= more / top * F64(bands)
  prove (less / top * F64(bands)).ceil() <= (more / top * F64(bands)).ceil()
  prove top / top == 1.0
  prove if more >= top { more / top >= 1.0 and more / top * F64(bands) >= F64(bands) }
}

const shades = " .:-=+*#%@"

spec fn is_as_dark(shade: u8, pressure: F64, peak: F64) -> Bool {
  any level in 0..shades.size { shade == shades[level] and level >= band(pressure, peak, 9) }
}

// Each of a line's cells is at least as dark as every patch that it overlaps.
spec fn hides_nothing(drawn: Str, solved: Contact, peak: F64, line: Int, lines: Int) -> Bool {
  grid = solved.grid
  every column in 0..grid.half_columns {
    if crosses(line, lines, column, grid.half_columns) {
      every cell in 0..drawn.size {
        every row in 0..grid.rows {
          if overlaps(cell, drawn.size, row, grid.rows) {
            is_as_dark(drawn[cell], solved.at(column, row), peak)
          }
        }
      }
    }
  }
}

fn shade_of(row_peaks: [F64], peak: F64, cell: Size, cells: Size) -> u8 {
  claim result < 128
  claim if 0.0 < peak < F64.infinity() {
    every row, row_peak in row_peaks {
      every pressure: F64 {
        if overlaps(cell, cells, row, row_peaks.size) and 0.0 <= pressure <= row_peak {
          is_as_dark(result, pressure, peak)
        }
      }
    }
  }

  (first, end) = overlapped(cell, cells, row_peaks.size)
  highest = contact.highest(row_peaks[first..end])
  prove every pressure: F64 {
    if 0.0 < peak < F64.infinity() and 0.0 <= pressure <= highest {
      band(pressure, peak, 9) <= band(highest, peak, 9)
    }
  } by {
    bands_keep_order(pressure, highest, peak, 9)
  }

  shades[band(highest, peak, shades.size - 1)]
}

fn shaded_line(solved: Contact, peak: F64, line: Size, lines: Size, cells: Size) -> Text {
  claim result.size == cells
  claim if 0.0 < peak < F64.infinity() { hides_nothing(result, solved, peak, line, lines) }

  (first_column, end_column) = columns_under(line, lines, solved.grid.half_columns)
  row_peaks = solved.row_peaks(first_column, end_column)
  var drawn = ""
  for cell in 0..cells { drawn.push(shade_of(row_peaks, peak, cell, cells)) }
  drawn
}

fn shaded_lines(solved: Contact, peak: F64, lines: Size, cells: Size) -> List<Text> {
  claim result.size == lines and every drawn in result { drawn.size == cells }
  claim if 0.0 < peak < F64.infinity() {
    every line, drawn in result { hides_nothing(drawn, solved, peak, line, lines) }
  }

  // The lines past the middle mirror those before it.
  upper = List.filled_by(lines.ceil_div(2), line => shaded_line(solved, peak, line, lines, cells))
  List.filled_by(lines, line => {
    proof mirrored_lines_cross_alike(line, lines, solved.grid.half_columns)
    upper[min(line, lines - 1 - line)]
  })
}

// Draws the contact in characters, with the roller running from left to right.
pub fn text(solved: Contact, peak: F64, cells_along: Size = 76, cells_across: Size = 9) -> Text {
  border = "+{"-".repeat(cells_along)}+\n"
  var out = border
  for line in shaded_lines(solved, peak, cells_across, cells_along) { out.add("|{line}|\n") }
  out.add(border)
  size = "{solved.grid.length} mm long, {(2.0 * solved.grid.half_width).to_fixed(2)} mm across"
  out.add("{size}. Blank is clear, and {shades[1..]} rises to {peak.to_fixed(0)} MPa.\n")
  out
}
