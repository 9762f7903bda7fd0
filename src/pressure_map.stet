// A contact's pressures, resampled to a picture's cells. A cell shows the highest pressure that it
// overlaps, since an average would hide the narrow peaks that a map is there to reveal.
import ./contact { Contact }

// `lines` run along the roller, and follow each other across the contact.
pub data PressureMap { lines: List<List<F64>> }

// Returns the first of the patches that a cell overlaps, and one past the last.
fn overlapped(cell: Size, cells: Size, patches: Size) -> (Int, Int) {
  require cell < cells

  // Those patches cover the whole of the cell, and there's always at least one.
  claim result.0 * cells <= cell * patches and (cell + 1) * patches <= result.1 * cells
  claim if patches > 0 { 0 <= result.0 < result.1 <= patches }

  (cell * patches / cells, ((cell + 1) * patches).ceil_div(cells))
}

pub fn PressureMap.new(solved: Contact, cells_along: Size, cells_across: Size) -> PressureMap {
  lines = List.filled_by(cells_across, line => {
    (first_column, end_column) = overlapped(line, cells_across, solved.grid.columns())
    List.filled_by(cells_along, cell => {
      (first_row, end_row) = overlapped(cell, cells_along, solved.grid.rows)
      var peak = 0.0
      for row in first_row..end_row {
        peak = max(peak, contact.highest(solved.row(row)[first_column..end_column]))
      }

      peak
    })
  })

  PressureMap { lines }
}

// Returns 0 for a clear cell, and otherwise which of `bands` equal steps up to `top` it's in. The
// last takes anything higher.
pub fn band(pressure: F64, top: F64, bands: Int) -> Int {
  if pressure == 0.0 { return 0 }
  (pressure / top * F64(bands)).ceil().to_int_clamped(1, bands)
}

const shades = " .:-=+*#%@"

// Draws the contact in characters, with the roller running from left to right.
pub fn text(solved: Contact, cells_along: Size = 76, cells_across: Size = 9) -> Text {
  peak = solved.peak()
  border = "+{"-".repeat(cells_along)}+\n"
  var out = border
  for line in PressureMap(solved, cells_along, cells_across).lines {
    out.push('|')
    for pressure in line { out.push(shades[band(pressure, peak, shades.size - 1)]) }
    out.add("|\n")
  }

  out.add(border)
  size = "{solved.grid.length} mm long, {(2.0 * solved.grid.half_width).to_fixed(2)} mm across"
  out.add("{size}. Blank is clear, and {shades[1..]} rises to {peak.to_fixed(0)} MPa.\n")
  out
}
