// Compares solved cases with what theory says of them: Hertz, Lundberg and symmetry.
import math { pi }
import ./problem { case_of, is_within, row_peaks_of }
import ./profile { Crown, Logarithmic }
import ./samples { steel_on_steel_mpa, through }

// Hertz's peak for the sample roller, if it were part of an endless cylinder.
fn line_peak(load_kn: F64) -> F64 {
  (load_kn * 1000.0 / 80.0 * steel_on_steel_mpa / (pi * 25.0)).sqrt()
}

test "a ball matches Hertz's peak, approach and area" {
  var ball = case_of(:crowned(Crown { radius_mm: 25.0 }), 5.0, along: 32, across: 32)
  ball.bearing.roller.length_mm = 2.5
  radius = (3.0 * 5000.0 * 25.0 / (4.0 * steel_on_steel_mpa)).cbrt()
  solved = ball.solve()
  expect is_within(solved.peak(), 0.3, 1.5 * 5000.0 / (pi * radius * radius))
  expect is_within(solved.approach, 0.3, radius * radius / 25.0)
  expect is_within(F64(solved.touching()) * solved.grid.patch_area(), 3.0, pi * radius * radius)
}

test "Lundberg's profile spreads its design load at Hertz's line pressure" {
  solved = case_of(:logarithmic(Logarithmic { design_load_kn: 80.0 }), 80.0).solve()
  for peak in row_peaks_of(solved)[1..31] { expect is_within(peak, 1.0, line_peak(80.0)) }
}

test "a straight roller peaks at both ends, and higher on a finer grid" {
  solved = case_of(:straight, 80.0).solve()
  peaks = row_peaks_of(solved)
  expect peaks[0] > 1.1 * peaks[16] and is_within(peaks[31], 0.001, peaks[0])
  expect case_of(:straight, 80.0, along: 64).solve().peak() > 1.05 * peaks[0]

  // The ends take load off the middle, which is a line contact under what's left.
  newtons_per_mm = 2.0 * math.sum(List.filled_by(8, column => solved.column(column)[16]))
    * solved.grid.patch_width()
  expect is_within(peaks[16], 0.5, line_peak(newtons_per_mm * 80.0 / 1000.0))
}

test "misalignment moves the load to one end, and the opposite one mirrors it" {
  peaks = row_peaks_of(case_of(:straight, 20.0, tilt: 1.0).solve())
  expect peaks[0] == 0.0 and peaks[31] == peaks.max()
  mirrored = row_peaks_of(case_of(:straight, 20.0, tilt: -1.0).solve()).reversed()
  for row, peak in peaks { expect mirrored[row].is_near(peak, 0.01) }
}

test "a misalignment is the same as a taper of that slope" {
  tapered = case_of(through([(-40.0, 40.0), (40.0, 0.0)]), 50.0).solve()
  expect tapered.peak().is_near(case_of(:straight, 50.0, tilt: 0.5).solve().peak(), 0.01)
}
