import ./samples { check_on }
import ./solver

// Each patch is 1 mm square, so a half grid's pressures add up to half of the load.
const three_rows = Grid { rows: 3, half_columns: 2, length: 3.0, half_width: 2.0 }
const separations: List<F64> = [0.0, 0.0, 1.0, 0.001, 0.001, 1.0]

fn solved(load: F64) -> List<F64> {
  influence = Influence(three_rows, 100_000.0)
  solver.solve(influence, separations, load / 2.0, 100).pressures
}

fn checked(load: F64, proposed: [F64]) -> Contact {
  influence = Influence(three_rows, 100_000.0)
  check_on(influence, separations, load, proposed)
}

test "a solution is accepted and classed" {
  half = solved(2000.0)
  contact = checked(2000.0, half)
  expect contact.column(0) == half[..3] and contact.column(1) == half[3..]
  expect contact.pressures.map(pressure => class_of(pressure))
    == [:touching, :touching, :clear, :touching, :touching, :clear]
  expect contact.touching() == 8
  expect contact.row_peaks(0, 2) == [half[0], half[1], 0.0]
  expect contact.row_peaks(1, 2) == [half[3], half[4], 0.0]
}

test "a heavier load reaches more columns" {
  expect checked(20.0, solved(20.0)).reach() == 1
  expect checked(2000.0, solved(2000.0)).reach() == 2
}

test "a pressure that's negative or not a number is refused" {
  var half = solved(2000.0)
  half[5] = each(-1e-30, F64.nan())
  expect checked(2000.0, half) fails Flaw.bad_pressure
}

test "pressures that carry another load are refused" {
  expect checked(each(2000.00001, 1999.99999), solved(2000.0)) fails Flaw.unbalanced
  expect checked(2000.0, [F64.infinity(), 0.0, 0.0, 0.0, 0.0, 0.0]) fails Flaw.unbalanced
  expect checked(2000.0, List.filled(6, 0.0)) fails Flaw.unbalanced
  expect checked(F64.infinity(), solved(2000.0)) fails Flaw.unbalanced
}

test "pressure across a gap is refused" {
  var half = solved(2000.0)
  half[5] = 1e-12
  expect checked(2000.0, half) fails Flaw.gaps
}

test "surfaces that overlap are refused" {
  // These two patches are level with each other, but the ones beside them should be touching too.
  expect checked(2000.0, [500.0, 500.0, 0.0, 0.0, 0.0, 0.0]) fails Flaw.gaps
}

test "a nearly right answer is refused" {
  var half = solved(2000.0)
  half[0] += 0.01
  half[1] -= 0.01
  expect checked(2000.0, half) fails Flaw.gaps
}

test "a flaw at any one patch of a longer grid is found" {
  influence = Influence(Grid { ..three_rows, rows: 19 }, 100_000.0)
  half = List.filled(38, 1.0)
  var shaped = List.filled(38, 0.0)
  influence.deflect(half, edit shaped)
  for edit separation in shaped { separation = -separation }
  load = 76.0 * influence.grid.patch_area()
  expect check_on(influence, shaped, load, half).touching() == 76
  shaped[each(0..38)] += each(1e-9, -1e-9, F64.infinity(), F64.nan())
  expect check_on(influence, shaped, load, half) fails Flaw.gaps
}

test "surfaces so far apart that any pressures would seem to fit are refused" {
  influence = Influence(three_rows, 100_000.0)
  far = List.filled(6, each(1e18, -1e18))
  expect check_on(influence, far, 12.0, List.filled(6, 1.0)) fails Flaw.lost_in_rounding
}
