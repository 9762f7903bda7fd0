import math { pi }
import ./caveat { Caveat }
import ./plain
import ./profile { Crown, Logarithmic, Measured, Point, Shape }
import ./samples { bearing_on, steel_on_steel_mpa, study_json, through }

data Case { bearing: Bearing, shape: Shape, load_case: LoadCase, settings: Settings }

// The roller is 50 mm across and 80 mm long, on a flat raceway.
fn problem(shape: Shape, load_kn: F64, tilt: F64 = 0.0, along: Int = 32, across: Int = 16) -> Case {
  Case {
    bearing: bearing_on(:flat),
    shape,
    load_case: LoadCase { name: "case", load_kn, misalignment_mrad: tilt },
    settings: Settings { patches_along: along, patches_across: across },
  }
}

// Takes one case from grid to grid as `run` does, but keeps all of its pressures. With a
// `final_half_width`, it skips the scout and starts from a final grid of that width.
fn Case.solve(self, final_half_width: F64? = none) -> Contact {
  sampled = @shape.sampled(@bearing, @settings.patches_along)
  alone = Problem {
    bearing: @bearing,
    profile: sampled,
    load_case: @load_case,
    settings: @settings,
  }

  var plan = if final_half_width is some(half_width) {
    Plan {
      grid: alone.grid(@settings.patches_across / 2, half_width),
      is_scout: false,
      start: none,
    }
  } else {
    alone.first_plan()
  }

  loop {
    match alone.attempt(Tables(plan.grid, @bearing), plan) {
      :next(next) => plan = next
      :solved(solved) => return solved
    }
  }
}

fn Case.outcome(self) -> Outcome {
  run(Study {
    roller: @bearing.roller,
    raceway: @bearing.raceway,
    profiles: [Profile { name: "profile", shape: @shape }],
    load_cases: [@load_case],
    solver: @settings,
  })[0].outcomes[0]
}

fn Contact.all_row_peaks(self) -> List<F64> { @row_peaks(0, @grid.half_columns) }

fn is_within(value: F64, percent: F64, expected: F64) -> Bool {
  value.is_near(expected, expected * percent / 100.0)
}

// Hertz's peak for the sample roller, if it were part of an endless cylinder.
fn line_peak(load_kn: F64) -> F64 {
  (load_kn * 1000.0 / 80.0 * steel_on_steel_mpa / (pi * 25.0)).sqrt()
}

test "a ball matches Hertz's peak, approach and area" {
  var ball = problem(:crowned(Crown { radius_mm: 25.0 }), 5.0, along: 32, across: 32)
  ball.bearing.roller.length_mm = 2.5
  radius = (3.0 * 5000.0 * 25.0 / (4.0 * steel_on_steel_mpa)).cbrt()
  solved = ball.solve()
  expect is_within(solved.peak(), 0.3, 1.5 * 5000.0 / (pi * radius * radius))
  expect is_within(solved.approach, 0.3, radius * radius / 25.0)
  expect is_within(F64(solved.touching()) * solved.grid.patch_area(), 3.0, pi * radius * radius)
}

test "Lundberg's profile spreads its design load at Hertz's line pressure" {
  solved = problem(:logarithmic(Logarithmic { design_load_kn: 80.0 }), 80.0).solve()
  for peak in solved.all_row_peaks()[1..31] { expect is_within(peak, 1.0, line_peak(80.0)) }
}

test "a straight roller peaks at both ends, and higher on a finer grid" {
  solved = problem(:straight, 80.0).solve()
  peaks = solved.all_row_peaks()
  expect peaks[0] > 1.1 * peaks[16] and is_within(peaks[31], 0.001, peaks[0])
  expect problem(:straight, 80.0, along: 64).solve().peak() > 1.05 * peaks[0]

  // The ends take load off the middle, which is a line contact under what's left.
  newtons_per_mm = 2.0 * math.sum(List.filled_by(8, column => solved.column(column)[16]))
    * solved.grid.patch_width()
  expect is_within(peaks[16], 0.5, line_peak(newtons_per_mm * 80.0 / 1000.0))
}

test "misalignment moves the load to one end, and the opposite one mirrors it" {
  peaks = problem(:straight, 20.0, tilt: 1.0).solve().all_row_peaks()
  expect peaks[0] == 0.0 and peaks[31] == peaks.max()
  mirrored = problem(:straight, 20.0, tilt: -1.0).solve().all_row_peaks().reversed()
  for row, peak in peaks { expect mirrored[row].is_near(peak, 0.01) }
}

test "a misalignment is the same as a taper of that slope" {
  points: List<Point> = [Point { at_mm: -40.0, drop_um: 40.0 }, Point { at_mm: 40.0, drop_um: 0.0 }]
  tapered = problem(:measured(Measured { points }), 50.0).solve()
  expect tapered.peak().is_near(problem(:straight, 50.0, tilt: 0.5).solve().peak(), 0.01)
}

test "a final grid that cuts the contact off is widened until it doesn't" {
  case = problem(:crowned(Crown { radius_mm: 9000.0 }), 80.0, across: 32)
  fitted = case.solve()
  widened = case.solve(final_half_width: each(0.1, 0.5, 0.8) * fitted.grid.half_width)
  expect widened.grid.half_columns == 16 and 8 < widened.reach() < 16
  expect is_within(widened.peak(), 0.2, fitted.peak())
}

// A straight roller, measured from another zero.
fn lowered(drop_um: F64) -> Shape {
  :measured(Measured { points: [-40.0, 40.0].map(at_mm => Point { at_mm, drop_um }) })
}

test "moving a profile's zero leaves its peak as it was" {
  solved = problem(lowered(each(-1e4, 1e10)), 80.0).solve()
  expect solved.peak().is_near(problem(:straight, 80.0).solve().peak(), 0.01)
}

// This once converged, with a fifth of the true peak.
test "a case fails if its deflections are lost in rounding" {
  expect problem(lowered(1e18), 80.0).outcome() is :failed(:unsolved(:too_slight, _), 32)
}

test "a load that would flatten the roller fails" {
  expect problem(:straight, 1e6, along: 4).outcome() is :failed(:wider_than_roller, 4)
}

test "a case that runs out of iterations fails" {
  var hurried = problem(:straight, 80.0)
  hurried.settings.max_iterations = 3
  expect hurried.outcome() is :failed(:unsolved(:gaps, 3), 32)
}

fn Summary.sheet_lines(self) -> List<List<F64>> {
  var lines = List.filled(@grid.columns(), List.filled(@strips.cells, 0.0))
  for i, edit line in lines { @strips.fill_line(i, @grid.columns(), edit line) }
  lines
}

// A summary has a field that only proofs can read, and so has no `==`. This compares all the rest.
fn Outcome.is_same_as(self, other: Outcome) -> Bool {
  match (self, other) {
    (:failed(a, a_rows), :failed(b, b_rows)) => a == b and a_rows == b_rows
    (:accepted(a), :accepted(b)) => (a.grid, a.load, a.approach, a.peak)
        == (b.grid, b.load, b.approach, b.peak)
      and (a.peak_position, a.reach) == (b.peak_position, b.reach)
      and (a.touching, a.clear) == (b.touching, b.clear)
      and a.caveats == b.caveats
      and a.terminal_map == b.terminal_map
      and a.sheet_lines() == b.sheet_lines()
    (:unsettled(a, a_peaks), :unsettled(b, b_peaks)) =>
      a_peaks == b_peaks and Outcome.accepted(a).is_same_as(:accepted(b))
    else => false
  }
}

// Runs a study, and expects each case to end just as it would if it were the only one.
fn run_as_if_alone(given: Study) -> List<Trial> {
  trials = run(given, map_cells: 16)
  expect trials.size == given.profiles.size
  for p, trial in trials {
    expect trial.outcomes.size == given.load_cases.size
    for c, outcome in trial.outcomes {
      alone = Study { ..given, profiles: [given.profiles[p]], load_cases: [given.load_cases[c]] }
      expect outcome.is_same_as(run(alone, map_cells: 16)[0].outcomes[0])
    }
  }

  trials
}

test "every profile is tried under every load case, in order" {
  for trial in run_as_if_alone(study.parse(study_json)) {
    for c, outcome in trial.outcomes {
      expect outcome is :accepted(solved) and solved.load == [60_000.0, 90_000.0][c]
    }
  }
}

fn study_under(loads: [(F64, F64)]) -> Study {
  load_cases = loads.map(((load_kn, tilt)) => LoadCase {
    name: "{load_kn} kN",
    load_kn,
    misalignment_mrad: tilt,
  })

  Study { ..study.parse(study_json), load_cases }
}

test "cases whose grids are equal, or nearly so, all converge as they would alone" {
  nearly = 60.0 + each(1e-12, 1e-5, 0.5)
  for trial in run_as_if_alone(study_under([(60.0, 0.0), (nearly, 0.0), (60.0, 0.01)])) {
    expect trial.outcomes.all(outcome => outcome is :accepted(_))
  }
}

test "cases that fail, or need more grids than the rest, keep their places" {
  for trial in run_as_if_alone(study_under([(5.0, 3.0), (1e6, 0.0), (60.0, 0.0)])) {
    expect trial.outcomes is [:accepted(_), :failed(:wider_than_roller, 32), :accepted(_)]
  }
}

type Along = Int where 1 <= it <= 12
type HalfAcross = Int where 2 <= it <= 5

test "any realistic case converges, and fills its grid without reaching the sides" (
  drops: [u8; 5],
  load: u8,
  tilt: i8,
  along: Along,
  half_across: HalfAcross,
) {
  points = List.filled_by(5, i => Point { at_mm: 20.0 * F64(i - 2), drop_um: F64(drops[i]) / 4.0 })
  load_kn = 0.1 + F64(load)
  solved = problem(
    :measured(Measured { points }),
    load_kn,
    F64(tilt) / 50.0,
    along,
    2 * half_across,
  ).solve()
  expect half_across / 2 <= solved.reach() < half_across
  expect (2.0 * math.exact_sum(solved.pressures) * solved.grid.patch_area()).is_near(
    1000.0 * load_kn,
    1e-6,
  )

  // The surfaces' gaps, from the whole grid's pressures, one pair of patches at a time.
  grid = solved.grid
  pressures = plain.whole_grid(grid, solved.pressures)
  for patch, deflection in plain.deflections(grid, steel_on_steel_mpa, pressures) {
    (x, y) = (grid.across(patch % grid.columns()), grid.along(patch / grid.columns()))
    drop = Shape.measured(Measured { points }).drop(bearing_on(:flat), y)
    gap = x * x / 50.0 + drop - F64(tilt) / 50_000.0 * y + deflection - solved.approach
    expect gap > -1e-7 and (contact.class_of(pressures[patch]) is :clear or gap < 1e-7)
  }
}

test "absurd numbers end in an outcome, and never a panic or a hang" (
  bearing: Bearing,
  load_case: LoadCase,
) {
  settings = Settings { patches_along: 3, patches_across: 4, max_iterations: 30 }
  outcome = Case { bearing, shape: :straight, load_case, settings }.outcome()
  if outcome is :accepted(solved) { expect solved.peak.is_finite() and solved.peak > 0.0 }
}

// Fits the grid as `run` does, but with nothing except the plain solver, run to the end each time.
fn Case.solve_plainly(self) -> Contact {
  half_columns = @settings.patches_across / 2
  scout = @fit_plainly(8, 1.5 * @bearing.even_half_width(@load_case.load()))
  edge = (F64(scout.reach()) + 0.5) * scout.grid.patch_width()
  @fit_plainly(half_columns, edge * F64(half_columns) / F64(half_columns - 1))
}

fn Case.fit_plainly(self, half_columns: Count, half_width: F64) -> Contact {
  grid = Grid { rows: @settings.patches_along, half_columns, length: 80.0, half_width }
  separations = List.filled_by(grid.half_size(), i => {
    (x, y) = (grid.across(half_columns + i / grid.rows), grid.along(i % grid.rows))
    @shape.drop(@bearing, y) - @load_case.misalignment_mrad / 1000.0 * y + x * x / 50.0
  })

  (influence, load) = (Influence(grid, @bearing.modulus()), @load_case.load())
  proposal = solver.solve(influence, separations, load / 2.0 / grid.patch_area(), 2000)
  solved = samples.check_on(influence, separations, load, proposal.pressures)
  if solved.reach() < half_columns { solved } else { @fit_plainly(half_columns, 1.5 * half_width) }
}

fn expect_plain_answer(case: Case) {
  (quick, expected) = (case.solve(), case.solve_plainly())
  expect quick.grid == expected.grid
  expect quick.approach.is_near(expected.approach, 1e-7)
  for i, pressure in quick.pressures {
    expect pressure.is_near(expected.pressures[i], 1e-5 * expected.peak())
  }
}

test "each kind of profile gets the plain solver's grid and pressures" {
  chamfer = [(-40.0, 80.0), (-34.0, 0.0), (34.0, 0.0), (40.0, 80.0)]
  shape: Shape = each(
    :straight,
    :crowned(Crown { radius_mm: 1500.0, flat_length_mm: 50.0 }),
    :logarithmic(Logarithmic { design_load_kn: 150.0 }),
    :measured(Measured { points: chamfer.map(((at_mm, drop_um)) => Point { at_mm, drop_um }) }),
  )

  (load_kn, tilt) = each((15.0, -0.5), (260.0, 1.0))
  expect_plain_answer(problem(shape, load_kn, tilt, along: 100, across: 24))
}

type LongAlong = Int where 1 <= it <= 40

test "so does any measured profile" (
  drops: [u8; 9],
  load: u8,
  tilt: i8,
  along: LongAlong,
  half_across: HalfAcross,
) {
  points = List.filled_by(9, i => Point { at_mm: 10.0 * F64(i - 4), drop_um: F64(drops[i]) / 8.0 })
  expect_plain_answer(
    problem(
      :measured(Measured { points }),
      0.1 + F64(load),
      F64(tilt) / 50.0,
      along,
      2 * half_across,
    )
  )
}

test "a grid with no preconditioner is left to the plain solver" {
  case = problem(:straight, 80.0, along: 1, across: 260)
  expect Tables(case.solve().grid, case.bearing).steering is none
}

// Half of the shortest length rounds to 0, and at five times that, rows round past the ends.
test "a measured profile on an absurdly short roller is refused or fails" {
  least = F64.from_bits(1)
  (length, positions): (F64, List<F64>) =
    each((least, [0.0]), (5.0 * least, [-2.0 * least, 2.0 * least]))
  shape: Shape =
    :measured(Measured { points: positions.map(at_mm => Point { at_mm, drop_um: 0.0 }) })
  var short = problem(shape, 80.0, along: 9)
  short.bearing.roller.length_mm = length
  expect shape.misfit(length) is not none or short.outcome() is :failed(_, _)
}

// A crown of 9 m radius, measured at each millimeter. `extra` adds to each point's drop.
fn crown_points(extra: fn(F64) -> F64) -> List<(F64, F64)> {
  List.filled_by(81, i => F64(i - 40)).map(at => (at, at * at / 18.0 + extra(at)))
}

fn Case.caveats(self) -> List<Caveat> {
  :accepted(solved) = @outcome() else panic("the case converges")
  solved.caveats
}

test "a smooth profile has no caveat, even if it's measured" {
  shape = each(Shape.crowned(Crown { radius_mm: 9000.0 }), through(crown_points(_ => 0.0)))
  expect problem(shape, 80.0, along: 128).caveats() == []
}

test "pressure that levels off into an end of the roller is an edge peak" {
  relieved: Shape = :crowned(Crown { radius_mm: 1825.0, flat_length_mm: 59.0 })
  expect problem(relieved, 47.0, tilt: each(1.1, -1.1), along: 64).caveats() == [:edge_peak]
}

test "a corner is a spike, even if the middle is higher on this grid" {
  cornered = through(crown_points(at => 20.0 * max(at.abs() - 25.0, 0.0)))
  expect problem(cornered, 80.0, along: 256).caveats() == [:spike]
}

test "a burr between two rows is a spike" {
  var points = crown_points(at => if at == 0.0 { -2.0 } else { 0.0 })
  points.insert(41, (0.05, 0.0))
  points.insert(40, (-0.05, 0.0))
  burred = through(points)
  expect problem(burred, 80.0, along: 128).caveats() == [:spike]
}

test "a burr at an end is a spike only if it's high enough to touch" {
  (height_um, expected): (F64, List<Caveat>) = each((60.0, [:spike]), (10.0, []))
  var points = crown_points(at => if at == 40.0 { -height_um } else { 0.0 })
  points.insert(80, (39.9, 39.9 * 39.9 / 18.0))
  expect problem(through(points), 80.0, along: 128).caveats() == expected
}

// A study like this one is slow if the plain solver may halve a step without limit.
test "a case whose steps are all rounding fails promptly" {
  var long =
    problem(:logarithmic(Logarithmic { design_load_kn: 0.15 }), 2.8e-237, along: 3, across: 12)
  long.bearing.roller.length_mm = 3.29e34
  expect long.outcome() is :failed(_, _)
}

fn Study.with_rows(self, patches_along: Count, max_patches_along: MostRows? = none) -> Study {
  Study { ..self, solver: Settings { ..@solver, patches_along, max_patches_along } }
}

// Refines as an engineer would by hand, from the whole study's trials on every grid that's allowed.
fn refined_by_hand(by_grid: [List<Trial>], p: Size, c: Size) -> Outcome {
  var peaks = List<Pressure>(), steady_doublings = 0
  for i, trials in by_grid {
    outcome = trials[p].outcomes[c]
    :accepted(solved) = outcome else return outcome
    is_steady = peaks.last() is some(before) and before.is_near(solved.peak, solved.peak / 100.0)
    steady_doublings = if is_steady { steady_doublings + 1 } else { 0 }
    peaks.push(solved.peak)
    if solved.caveats == [] and steady_doublings >= 1 { return outcome }
    if i == by_grid.size - 1 {
      if solved.caveats == [:spike] and steady_doublings >= 2 { return outcome }
      return :unsettled(solved, peaks)
    }
  }

  panic("there's a last grid")
}

// Refines a study through these grids, and expects each case to end as it would by hand.
fn run_as_if_by_hand(given: Study, grids: [Count], most_rows: MostRows) -> List<Trial> {
  by_grid = grids.map(rows => run(given.with_rows(rows), map_cells: 16))
  trials = run(given.with_rows(grids[0], most_rows), map_cells: 16)
  for p in 0..given.profiles.size {
    for c in 0..given.load_cases.size {
      expect trials[p].outcomes[c].is_same_as(refined_by_hand(by_grid, p, c))
    }
  }

  trials
}

test "each case is refined until it settles, fails or has no finer grid within the maximum" {
  var given = study_under([(60.0, 0.0), (1e6, 0.0), (90.0, 0.1)])
  given.solver.patches_across = 16
  given.profiles[1].shape = :crowned(Crown { radius_mm: 6000.0 })
  trials = run_as_if_by_hand(given, [12, 24, 48, 96, 192], each(192, 383))
  expect trials[0].outcomes is [:unsettled(_, [_, _, _, _, _]), :failed(_, 12), :unsettled(_, _)]
  expect trials[1].outcomes is [:accepted(_), :failed(_, 12), :accepted(_)]
  expect trials[1].outcomes.map(outcome => outcome.rows()) == [48, 12, 24]
}

test "a case that only fails on a finer grid has failed there" {
  var given = study_under([(85.0, 5.0)])
  given.roller.material = bearing.Material { youngs_modulus_gpa: 0.05, poisson_ratio: 0.45 }
  given.solver.patches_across = 16
  expect run_as_if_by_hand(given, [4, 8, 16, 32, 64], 64)[0].outcomes
    is [:failed(:wider_than_roller, 16)]
}

test "any measured profile is refined as it would be by hand" (
  roughness: [u8; 9],
  load: u8,
  tilt: i8,
  along: Along,
) {
  var given = study_under([(0.1 + F64(load), F64(tilt) / 200.0)])
  points =
    List.filled_by(9, i => (10.0 * F64(i - 4), F64(8 * (i - 4).pow(2)) + F64(roughness[i]) / 64.0))
  given.profiles = [Profile { name: "measured", shape: through(points) }]
  given.solver.patches_across = 12
  _ = run_as_if_by_hand(given, [2, 4, 8, 16].map(times => times * along), 16 * along)
}

type Percent = Int where 0 <= it <= 100
type Rows = Int where 16 <= it <= 1024

// A smooth dip of `depth_um` in a crown's trace, or a burr if that's negative.
fn damaged_crown(center: F64, length: F64, depth_um: F64) -> Shape {
  sound = crown_points(_ => 0.0)
  base = through(sound)
  damage = List.filled_by(9, i => {
    share = F64(i - 4) / 8.0
    at = center + share * length
    (at, 1000.0 * base.drop(bearing_on(:flat), at) + depth_um * (pi * share).cos().powi(2))
  })

  rest = sound.filter(((at, _)) => (at - center).abs() > 0.51 * length)
  through((rest + damage).sorted_by(((at, _)) => at))
}

test "a scratch or a burr anywhere in the contact is a spike, on any rows" (
  is_burr: Bool,
  size: u8,
  length: u8,
  place: Percent,
  between_rows: Percent,
  load: u8,
  tilt: i8,
  along: Rows,
) {
  var case =
    problem(through(crown_points(_ => 0.0)), 10.0 + F64(load) / 2.0, F64(tilt) / 200.0, along)
  sound = case.solve()
  peaks = sound.all_row_peaks()
  first = peaks.find_where(peak => peak > 0.0) else panic("some row touches")
  last = peaks.find_last_where(peak => peak > 0.0) else panic("some row touches")
  center = sound.grid.along(first + (last - first - 1) * place / 100)
    + F64(between_rows) / 100.0 * sound.grid.patch_length()

  // It's from 10 to 520 µm long, and from 0.1 to 2.6 µm deep or high, but at least a 2,000th of its
  // length.
  length_mm = 0.01 + F64(length) / 500.0
  size_um = max(0.1 + F64(size) / 100.0, length_mm / 2.0)
  case.shape = damaged_crown(center, length_mm, if is_burr { -size_um } else { size_um })
  expect case.caveats().has(:spike)
}

test "a clean trace of a crown has no caveat, however close its points are" (
  radius: u8,
  load: u8,
  closeness: Percent,
) {
  // The points are from 0.2 mm to 2 µm apart, and their drops are rounded to a nanometer.
  gaps = 40_000 / (100 - min(closeness, 99))
  crown: Shape = :crowned(Crown { radius_mm: 1000.0 + 30.0 * F64(radius) })
  points = List
    .filled_by(gaps + 1, i => 80.0 * F64(i) / F64(gaps) - 40.0)
    .map(at => (at, (1e6 * crown.drop(bearing_on(:flat), at)).round() / 1000.0))
  expect problem(through(points), 20.0 + F64(load) / 4.0, along: 512).caveats() == []
}
