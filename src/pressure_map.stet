// A contact's pressures, resampled to a picture's cells. A cell shows the highest pressure that it
// overlaps, since an average would hide the narrow peaks that a map is there to reveal.
import ./contact { Contact }

// Returns the first of the patches that a cell overlaps, and one past the last.
fn overlapped(cell: Size, cells: Size, patches: Size) -> (Int, Int) {
  require cell < cells

  // Those patches cover the whole of the cell, and there's always at least one.
  claim result.0 * cells <= cell * patches and (cell + 1) * patches <= result.1 * cells
  claim if patches > 0 { 0 <= result.0 < result.1 <= patches }

  (cell * patches / cells, ((cell + 1) * patches).ceil_div(cells))
}

// Returns the half grid's columns that one of a picture's lines overlaps, in the same way. Lines
// run along the roller, and follow each other across the whole contact.
fn columns_under(line: Size, lines: Size, half_columns: Size) -> (Int, Int) {
  (first, end) = overlapped(line, lines, 2 * half_columns)
  (
    max(max(first - half_columns, half_columns - end), 0),
    max(end - half_columns, half_columns - first),
  )
}

// The cells of one column, from the first that has pressure to the last.
data Strip { first_cell: Size, values: List<F32> }

// A map that's only been resampled along the roller, since its height on the sheet isn't known
// until every case is solved. Values are in multiples of `unit`, a power of two that suits an F32's
// range.
pub type Strips { cells: Size, unit: F64, columns: List<Strip> }

pub fn Strips.new(solved: Contact, peak: F64, cells: Size) -> Strips {
  unit = (1.0).ldexp(peak.frexp().1 - 1)
  if cells == 0 { return Strips { cells, unit, columns: [] } }
  spans = List.filled_by(cells, cell => overlapped(cell, cells, solved.grid.rows))
  columns =
    List.filled_by(solved.grid.half_columns, column => strip_of(solved.column(column), spans, unit))
  Strips { cells, unit, columns }
}

simd fn strip_of(pressures: [F64], spans: [(Int, Int)], unit: F64) -> Strip {
  first_row = pressures.find_where(pressure => pressure > 0.0)
    else return Strip { first_cell: 0, values: [] }
  last_row = pressures.find_last_where(pressure => pressure > 0.0) else first_row
  first_cell = spans.partition_point(span => span.1 <= first_row)
  end_cell = spans.partition_point(span => span.0 <= last_row)
  values = spans[first_cell..end_cell].map(
    ((first, end)) => F32(contact.highest(pressures[first..end]) / unit)
  )
  Strip { first_cell, values }
}

// Fills in the pressures of one of the map's lines, if it has `lines` of them.
pub simd fn Strips.fill_line(self, line: Size, lines: Size, edit pressures: [F64]) {
  require pressures.size == @cells

  pressures.fill(0.0)
  (first, end) = columns_under(line, lines, @columns.size)
  for strip in @columns[first..end] {
    edit part = pressures[strip.first_cell..][..strip.values.size]
    for i, value in strip.values {
      pressure = F64(value) * @unit
      part[i] = if pressure > part[i] { pressure } else { part[i] }
    }
  }
}

// Returns 0 for a clear cell, and otherwise which of `bands` equal steps up to `top` it's in. The
// last takes anything higher.
pub inline fn band(pressure: F64, top: F64, bands: Int) -> Int {
  step = (pressure / top * F64(bands)).ceil().to_int_clamped(1, bands)
  if pressure == 0.0 { 0 } else { step }
}

const shades = " .:-=+*#%@"

// Draws the contact in characters, with the roller running from left to right.
pub fn text(solved: Contact, peak: F64, cells_along: Size = 76, cells_across: Size = 9) -> Text {
  // The lines past the middle mirror those before it.
  lines = List.filled_by(cells_across.ceil_div(2), line => {
    (first_column, end_column) = columns_under(line, cells_across, solved.grid.half_columns)
    row_peaks = solved.row_peaks(first_column, end_column)
    var drawn = "|"
    for cell in 0..cells_along {
      (first, end) = overlapped(cell, cells_along, row_peaks.size)
      drawn.push(shades[band(contact.highest(row_peaks[first..end]), peak, shades.size - 1)])
    }

    drawn + "|\n"
  })

  border = "+{"-".repeat(cells_along)}+\n"
  var out = border
  for line in 0..cells_across { out.add(lines[min(line, cells_across - 1 - line)]) }
  out.add(border)
  size = "{solved.grid.length} mm long, {(2.0 * solved.grid.half_width).to_fixed(2)} mm across"
  out.add("{size}. Blank is clear, and {shades[1..]} rises to {peak.to_fixed(0)} MPa.\n")
  out
}
