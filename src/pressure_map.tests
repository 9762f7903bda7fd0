import ./samples { contact_with }

type Few = Int where 1 <= it <= 9

// Whether part i of n and part j of m have some of the same stretch of a line.
fn overlap(i: Int, n: Int, j: Int, m: Int) -> Bool { i * m < (j + 1) * n and j * n < (i + 1) * m }

test "a spike on one patch shows at full height, in just the cells that overlap it" (
  rows: Few,
  half_columns: Few,
  cells_along: Few,
  cells_across: Few,
  position: u8,
) {
  var by_rows = List.filled(rows * half_columns, 1.0)
  spike = Int(position) % by_rows.size
  by_rows[spike] = 500.0
  (row, outward) = (spike / half_columns, spike % half_columns)
  columns = [half_columns + outward, half_columns - 1 - outward]
  solved = contact_with(by_rows, half_columns)
  strips = Strips(solved, 500.0, cells_along)
  var lines = List.filled(cells_across, List.filled(cells_along, -1.0))
  for across, edit line in lines { strips.fill_line(across, cells_across, edit line) }
  drawn = text(solved, 500.0, cells_along, cells_across).lines().map(line => copy line)
  expect lines.any(line => line.has(500.0))
  for across in 0..cells_across {
    for along in 0..cells_along {
      has_spike = overlap(row, rows, along, cells_along)
        and columns.any(column => overlap(column, 2 * half_columns, across, cells_across))
      expect lines[across][along] == if has_spike { 500.0 } else { 1.0 }
      expect drawn[across + 1][along + 1] == if has_spike { '@' } else { '.' }
    }
  }
}

test "only a clear cell is blank, and the peak has the darkest shade" {
  solved = contact_with([0.0, 0.0, 1e-9, 0.0, 450.0, 150.0, 900.0, 0.0], half_columns: 2)
  expect text(solved, 900.0, cells_along: 8, cells_across: 4) == """
    +--------+
    |    ::  |
    |  ..++@@|
    |  ..++@@|
    |    ::  |
    +--------+
    4 mm long, 4.00 mm across. Blank is clear, and .:-=+*#%@ rises to 900 MPa.

    """
}

test "any peak that a contact can have has a unit" {
  expect unit_for(1944.0) == 1024.0 and unit_for(1024.0) == 1024.0
  expect unit_for(5e-324) == 5e-324 and unit_for(1.5e-323) == 1e-323
  expect unit_for(F64.max_value()) == (1.0).ldexp(1023)
}
