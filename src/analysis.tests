import math { pi }
import ./caveat { Caveat }
import ./problem { Case, case_of, is_within, lowered, row_peaks_of }
import ./profile { Crown, Logarithmic, Measured, Point, Shape }
import ./samples {
  are_same_outcome, bearing_on, steel_on_steel_mpa, study_json, study_under, through,
}

// Hertz's peak for the sample roller, if it were part of an endless cylinder.
fn line_peak(load_kn: F64) -> F64 {
  (load_kn * 1000.0 / 80.0 * steel_on_steel_mpa / (pi * 25.0)).sqrt()
}

test "a ball matches Hertz's peak, approach and area" {
  var ball = case_of(:crowned(Crown { radius_mm: 25.0 }), 5.0, along: 32, across: 32)
  ball.bearing.roller.length_mm = 2.5
  radius = (3.0 * 5000.0 * 25.0 / (4.0 * steel_on_steel_mpa)).cbrt()
  solved = ball.solve()
  expect is_within(solved.peak(), 0.3, 1.5 * 5000.0 / (pi * radius * radius))
  expect is_within(solved.approach, 0.3, radius * radius / 25.0)
  expect is_within(F64(solved.touching()) * solved.grid.patch_area(), 3.0, pi * radius * radius)
}

test "Lundberg's profile spreads its design load at Hertz's line pressure" {
  solved = case_of(:logarithmic(Logarithmic { design_load_kn: 80.0 }), 80.0).solve()
  for peak in row_peaks_of(solved)[1..31] { expect is_within(peak, 1.0, line_peak(80.0)) }
}

test "a straight roller peaks at both ends, and higher on a finer grid" {
  solved = case_of(:straight, 80.0).solve()
  peaks = row_peaks_of(solved)
  expect peaks[0] > 1.1 * peaks[16] and is_within(peaks[31], 0.001, peaks[0])
  expect case_of(:straight, 80.0, along: 64).solve().peak() > 1.05 * peaks[0]

  // The ends take load off the middle, which is a line contact under what's left.
  newtons_per_mm = 2.0 * math.sum(List.filled_by(8, column => solved.column(column)[16]))
    * solved.grid.patch_width()
  expect is_within(peaks[16], 0.5, line_peak(newtons_per_mm * 80.0 / 1000.0))
}

test "misalignment moves the load to one end, and the opposite one mirrors it" {
  peaks = row_peaks_of(case_of(:straight, 20.0, tilt: 1.0).solve())
  expect peaks[0] == 0.0 and peaks[31] == peaks.max()
  mirrored = row_peaks_of(case_of(:straight, 20.0, tilt: -1.0).solve()).reversed()
  for row, peak in peaks { expect mirrored[row].is_near(peak, 0.01) }
}

test "a misalignment is the same as a taper of that slope" {
  points: List<Point> = [Point { at_mm: -40.0, drop_um: 40.0 }, Point { at_mm: 40.0, drop_um: 0.0 }]
  tapered = case_of(:measured(Measured { points }), 50.0).solve()
  expect tapered.peak().is_near(case_of(:straight, 50.0, tilt: 0.5).solve().peak(), 0.01)
}

test "moving a profile's zero leaves its peak as it was" {
  solved = case_of(lowered(each(-1e4, 1e10)), 80.0).solve()
  expect solved.peak().is_near(case_of(:straight, 80.0).solve().peak(), 0.01)
}

// Runs a study, and expects each case to end just as it would if it were the only one.
fn run_as_if_alone(given: Study) -> List<Trial> {
  trials = run(given, map_cells: 16)
  expect trials.size == given.profiles.size
  for p, trial in trials {
    expect trial.outcomes.size == given.load_cases.size
    for c, outcome in trial.outcomes {
      alone = Study { ..given, profiles: [given.profiles[p]], load_cases: [given.load_cases[c]] }
      expect are_same_outcome(outcome, run(alone, map_cells: 16)[0].outcomes[0])
    }
  }

  trials
}

test "every profile is tried under every load case, in order" {
  for trial in run_as_if_alone(study.parse(study_json)) {
    for c, outcome in trial.outcomes {
      expect outcome is :accepted(solved) and solved.load == [60_000.0, 90_000.0][c]
    }
  }
}

test "cases whose grids are equal, or nearly so, all converge as they would alone" {
  nearly = 60.0 + each(1e-12, 1e-5, 0.5)
  for trial in run_as_if_alone(study_under([(60.0, 0.0), (nearly, 0.0), (60.0, 0.01)])) {
    expect trial.outcomes.all(outcome => outcome is :accepted(_))
  }
}

test "cases that fail, or need more grids than the rest, keep their places" {
  for trial in run_as_if_alone(study_under([(5.0, 3.0), (1e6, 0.0), (60.0, 0.0)])) {
    expect trial.outcomes is [:accepted(_), :failed(:wider_than_roller, 32), :accepted(_)]
  }
}

// A crown of 9 m radius, measured at each millimeter. `extra` adds to each point's drop.
fn crown_points(extra: fn(F64) -> F64) -> List<(F64, F64)> {
  List.filled_by(81, i => F64(i - 40)).map(at => (at, at * at / 18.0 + extra(at)))
}

fn Case.caveats(self) -> List<Caveat> {
  :accepted(solved) = @outcome() else panic("the case converges")
  solved.caveats
}

test "a smooth profile has no caveat, even if it's measured" {
  shape = each(Shape.crowned(Crown { radius_mm: 9000.0 }), through(crown_points(_ => 0.0)))
  expect case_of(shape, 80.0, along: 128).caveats() == []
}

test "pressure that levels off into an end of the roller is an edge peak" {
  relieved: Shape = :crowned(Crown { radius_mm: 1825.0, flat_length_mm: 59.0 })
  expect case_of(relieved, 47.0, tilt: each(1.1, -1.1), along: 64).caveats() == [:edge_peak]
}

test "a corner is a spike, even if the middle is higher on this grid" {
  cornered = through(crown_points(at => 20.0 * max(at.abs() - 25.0, 0.0)))
  expect case_of(cornered, 80.0, along: 256).caveats() == [:spike]
}

test "a burr between two rows is a spike" {
  var points = crown_points(at => if at == 0.0 { -2.0 } else { 0.0 })
  points.insert(41, (0.05, 0.0))
  points.insert(40, (-0.05, 0.0))
  burred = through(points)
  expect case_of(burred, 80.0, along: 128).caveats() == [:spike]
}

test "a burr at an end is a spike only if it's high enough to touch" {
  (height_um, expected): (F64, List<Caveat>) = each((60.0, [:spike]), (10.0, []))
  var points = crown_points(at => if at == 40.0 { -height_um } else { 0.0 })
  points.insert(80, (39.9, 39.9 * 39.9 / 18.0))
  expect case_of(through(points), 80.0, along: 128).caveats() == expected
}

type Percent = Int where 0 <= it <= 100
type Rows = Int where 16 <= it <= 1024

// A smooth dip of `depth_um` in a crown's trace, or a burr if that's negative.
fn damaged_crown(center: F64, length: F64, depth_um: F64) -> Shape {
  sound = crown_points(_ => 0.0)
  base = through(sound)
  damage = List.filled_by(9, i => {
    share = F64(i - 4) / 8.0
    at = center + share * length
    (at, 1000.0 * base.drop(bearing_on(:flat), at) + depth_um * (pi * share).cos().powi(2))
  })

  rest = sound.filter(((at, _)) => (at - center).abs() > 0.51 * length)
  through((rest + damage).sorted_by(((at, _)) => at))
}

test "a scratch or a burr anywhere in the contact is a spike, on any rows" (
  is_burr: Bool,
  size: u8,
  length: u8,
  place: Percent,
  between_rows: Percent,
  load: u8,
  tilt: i8,
  along: Rows,
) {
  var case =
    case_of(through(crown_points(_ => 0.0)), 10.0 + F64(load) / 2.0, F64(tilt) / 200.0, along)
  sound = case.solve()
  peaks = row_peaks_of(sound)
  first = peaks.find_where(peak => peak > 0.0) else panic("some row touches")
  last = peaks.find_last_where(peak => peak > 0.0) else panic("some row touches")
  center = sound.grid.along(first + (last - first - 1) * place / 100)
    + F64(between_rows) / 100.0 * sound.grid.patch_length()

  // It's from 10 to 520 µm long, and from 0.1 to 2.6 µm deep or high, but at least a 2,000th of its
  // length.
  length_mm = 0.01 + F64(length) / 500.0
  size_um = max(0.1 + F64(size) / 100.0, length_mm / 2.0)
  case.shape = damaged_crown(center, length_mm, if is_burr { -size_um } else { size_um })
  expect case.caveats().has(:spike)
}

test "a clean trace of a crown has no caveat, however close its points are" (
  radius: u8,
  load: u8,
  closeness: Percent,
) {
  // The points are from 0.2 mm to 2 µm apart, and their drops are rounded to a nanometer.
  gaps = 40_000 / (100 - min(closeness, 99))
  crown: Shape = :crowned(Crown { radius_mm: 1000.0 + 30.0 * F64(radius) })
  points = List
    .filled_by(gaps + 1, i => 80.0 * F64(i) / F64(gaps) - 40.0)
    .map(at => (at, (1e6 * crown.drop(bearing_on(:flat), at)).round() / 1000.0))
  expect case_of(through(points), 20.0 + F64(load) / 4.0, along: 512).caveats() == []
}
