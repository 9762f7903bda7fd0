import ./samples { summary_with }

test "a summary has the peak and its place, and counts both sides of the center line" {
  found =
    summary_with([0.0, 0.0, 0.0, 4.0, 9.0, 0.0, 7.0, 0.0, 0.0, 9.0, 1.0, 0.0], half_columns: 3)
  expect found.peak == 9.0 and found.peak_position == -0.5
  expect found.touching == 10 and found.clear == 14 and found.width() == 4.0
  expect found.caveats == [:edge_peak, :spike, :coarse]
}
