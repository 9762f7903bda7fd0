import math
import ./analysis
import ./plain
import ./profile { Crown, Logarithmic, Shape }
import ./samples { bearing_on, steel_on_steel_mpa, through }
import ./study { Profile, Study }

type Along = Int where 1 <= it <= 12
type LongAlong = Int where 1 <= it <= 40
type HalfAcross = Int where 2 <= it <= 5

pub data Case { bearing: Bearing, shape: Shape, load_case: LoadCase, settings: Settings }

// The roller is 50 mm across and 80 mm long, on a flat raceway.
pub fn case_of(
  shape: Shape,
  load_kn: F64,
  tilt: F64 = 0.0,
  along: Int = 32,
  across: Int = 16,
) -> Case {
  Case {
    bearing: bearing_on(:flat),
    shape,
    load_case: LoadCase { name: "case", load_kn, misalignment_mrad: tilt },
    settings: Settings { patches_along: along, patches_across: across },
  }
}

// Takes one case from grid to grid as `run` does, but keeps all of its pressures. With a
// `final_half_width`, it skips the scout and starts from a final grid of that width.
pub fn Case.solve(self, final_half_width: F64? = none) -> Contact {
  sampled = Sampled(@shape, @bearing, @settings.patches_along)
  alone = Problem {
    bearing: @bearing,
    profile: sampled,
    load_case: @load_case,
    settings: @settings,
  }

  var plan = if final_half_width is some(half_width) {
    Plan {
      grid: alone.grid(@settings.patches_across / 2, half_width),
      is_scout: false,
      start: none,
    }
  } else {
    alone.first_plan()
  }

  loop {
    match alone.attempt(Tables(plan.grid, @bearing), plan) {
      :next(next) => plan = next
      :solved(solved) => return solved
    }
  }
}

pub fn Case.outcome(self) -> Outcome {
  analysis.run(Study {
    roller: @bearing.roller,
    raceway: @bearing.raceway,
    profiles: [Profile { name: "profile", shape: @shape }],
    load_cases: [@load_case],
    solver: @settings,
  })[0].outcomes[0]
}

pub fn row_peaks_of(solved: Contact) -> List<F64> { solved.row_peaks(0, solved.grid.half_columns) }

pub fn is_within(value: F64, percent: F64, expected: F64) -> Bool {
  value.is_near(expected, expected * percent / 100.0)
}

// A straight roller, measured from another zero.
fn lowered(drop_um: F64) -> Shape { through([(-40.0, drop_um), (40.0, drop_um)]) }

// --- Fitting the grid

test "a final grid that cuts the contact off is widened until it doesn't" {
  case = case_of(:crowned(Crown { radius_mm: 9000.0 }), 80.0, across: 32)
  fitted = case.solve()
  widened = case.solve(final_half_width: each(0.1, 0.5, 0.8) * fitted.grid.half_width)
  expect widened.grid.half_columns == 16 and 8 < widened.reach() < 16
  expect is_within(widened.peak(), 0.2, fitted.peak())
}

test "any realistic case converges, and fills its grid without reaching the sides" (
  drops: [u8; 5],
  load: u8,
  tilt: i8,
  along: Along,
  half_across: HalfAcross,
) {
  shape = through(List.filled_by(5, i => (20.0 * F64(i - 2), F64(drops[i]) / 4.0)))
  load_kn = 0.1 + F64(load)
  solved = case_of(shape, load_kn, F64(tilt) / 50.0, along, 2 * half_across).solve()
  expect half_across / 2 <= solved.reach() < half_across
  expect (2.0 * math.exact_sum(solved.pressures) * solved.grid.patch_area()).is_near(
    1000.0 * load_kn,
    1e-6,
  )

  // The surfaces' gaps, from the whole grid's pressures, one pair of patches at a time.
  grid = solved.grid
  pressures = plain.whole_grid(grid, solved.pressures)
  for patch, deflection in plain.deflections(grid, steel_on_steel_mpa, pressures) {
    (x, y) = (grid.across(patch % grid.columns()), grid.along(patch / grid.columns()))
    drop = shape.drop(bearing_on(:flat), y)
    gap = x * x / 50.0 + drop - F64(tilt) / 50_000.0 * y + deflection - solved.approach
    expect gap > -1e-7 and (contact.class_of(pressures[patch]) is :clear or gap < 1e-7)
  }
}

// --- Rounding and failures

test "moving a profile's zero leaves its peak as it was" {
  solved = case_of(lowered(each(-1e4, 1e10)), 80.0).solve()
  expect solved.peak().is_near(case_of(:straight, 80.0).solve().peak(), 0.01)
}

// This once converged, with a fifth of the true peak.
test "a case fails if its deflections are lost in rounding" {
  expect case_of(lowered(1e18), 80.0).outcome() is :failed(:unsolved(:lost_in_rounding, _), 32)
}

test "a load that would flatten the roller fails" {
  expect case_of(:straight, 1e6, along: 4).outcome() is :failed(:wider_than_roller, 4)
}

test "a case that runs out of iterations fails" {
  var hurried = case_of(:straight, 80.0)
  hurried.settings.max_iterations = 3
  expect hurried.outcome() is :failed(:unsolved(:gaps, 3), 32)
}

// A study like this one is slow if the plain solver may halve a step without limit.
test "a case whose steps are all rounding fails promptly" {
  var long =
    case_of(:logarithmic(Logarithmic { design_load_kn: 0.15 }), 2.8e-237, along: 3, across: 12)
  long.bearing.roller.length_mm = 3.29e34
  expect long.outcome() is :failed(_, _)
}

// Half of the shortest length rounds to 0, and at five times that, rows round past the ends.
test "a measured profile on an absurdly short roller is refused or fails" {
  least = F64.from_bits(1)
  (length, positions): (F64, List<F64>) =
    each((least, [0.0]), (5.0 * least, [-2.0 * least, 2.0 * least]))
  shape = through(positions.map(at_mm => (at_mm, 0.0)))
  var short = case_of(shape, 80.0, along: 9)
  short.bearing.roller.length_mm = length
  expect shape.misfit(length) is not none or short.outcome() is :failed(_, _)
}

test "absurd numbers end in an outcome, and never a panic or a hang" (
  bearing: Bearing,
  load_case: LoadCase,
) {
  settings = Settings { patches_along: 3, patches_across: 4, max_iterations: 30 }
  outcome = Case { bearing, shape: :straight, load_case, settings }.outcome()
  if outcome is :accepted(solved) { expect solved.peak.is_finite() and solved.peak > 0.0 }
}

// --- The plain solver as a model

// Fits the grid as `run` does, but with nothing except the plain solver, run to the end each time.
fn Case.solve_plainly(self) -> Contact {
  half_columns = @settings.patches_across / 2
  scout = @fit_plainly(8, 1.5 * @bearing.even_half_width(@load_case.load()))
  edge = (F64(scout.reach()) + 0.5) * scout.grid.patch_width()
  @fit_plainly(half_columns, edge * F64(half_columns) / F64(half_columns - 1))
}

fn Case.fit_plainly(self, half_columns: Count, half_width: F64) -> Contact {
  grid = Grid { rows: @settings.patches_along, half_columns, length: 80.0, half_width }
  separations = List.filled_by(grid.half_size(), i => {
    (x, y) = (grid.across(half_columns + i / grid.rows), grid.along(i % grid.rows))
    @shape.drop(@bearing, y) - @load_case.misalignment_mrad / 1000.0 * y + x * x / 50.0
  })

  (influence, load) = (Influence(grid, @bearing.modulus()), @load_case.load())
  proposal = solver.solve(influence, separations, load / 2.0 / grid.patch_area(), 2000)
  solved = samples.check_on(influence, separations, load, proposal.pressures)
  if solved.reach() < half_columns { solved } else { @fit_plainly(half_columns, 1.5 * half_width) }
}

fn expect_plain_answer(case: Case) {
  (quick, expected) = (case.solve(), case.solve_plainly())
  expect quick.grid == expected.grid
  expect quick.approach.is_near(expected.approach, 1e-7)
  for i, pressure in quick.pressures {
    expect pressure.is_near(expected.pressures[i], 1e-5 * expected.peak())
  }
}

test "each kind of profile gets the plain solver's grid and pressures" {
  chamfer = [(-40.0, 80.0), (-34.0, 0.0), (34.0, 0.0), (40.0, 80.0)]
  shape: Shape = each(
    :straight,
    :crowned(Crown { radius_mm: 1500.0, flat_length_mm: 50.0 }),
    :logarithmic(Logarithmic { design_load_kn: 150.0 }),
    through(chamfer),
  )

  (load_kn, tilt) = each((15.0, -0.5), (260.0, 1.0))
  expect_plain_answer(case_of(shape, load_kn, tilt, along: 100, across: 24))
}

test "any measured profile gets the plain solver's grid and pressures" (
  drops: [u8; 9],
  load: u8,
  tilt: i8,
  along: LongAlong,
  half_across: HalfAcross,
) {
  shape = through(List.filled_by(9, i => (10.0 * F64(i - 4), F64(drops[i]) / 8.0)))
  expect_plain_answer(case_of(shape, 0.1 + F64(load), F64(tilt) / 50.0, along, 2 * half_across))
}

test "a grid with no preconditioner is left to the plain solver" {
  case = case_of(:straight, 80.0, along: 1, across: 260)
  expect Tables(case.solve().grid, case.bearing).steering is none
}
