import ./analysis
import ./bearing { Material }
import ./outcome { Trial }
import ./profile { Crown }
import ./samples { are_same_outcome, study_under, through }

type Along = Int where 1 <= it <= 12

fn Study.with_rows(self, patches_along: Count, max_patches_along: MostRows? = none) -> Study {
  Study { ..self, solver: Settings { ..@solver, patches_along, max_patches_along } }
}

// Refines as an engineer would by hand, from the whole study's trials on every grid that's allowed.
fn refined_by_hand(by_grid: [List<Trial>], p: Size, c: Size) -> Outcome {
  var peaks = List<Pressure>(), steady_doublings = 0
  for i, trials in by_grid {
    outcome = trials[p].outcomes[c]
    :accepted(solved) = outcome else return outcome
    is_steady = peaks.last() is some(before) and before.is_near(solved.peak, solved.peak / 100.0)
    steady_doublings = if is_steady { steady_doublings + 1 } else { 0 }
    peaks.push(solved.peak)
    if solved.caveats == [] and steady_doublings >= 1 { return outcome }
    if i == by_grid.size - 1 {
      if solved.caveats == [:spike] and steady_doublings >= 2 { return outcome }
      return :unsettled(solved, peaks)
    }
  }

  panic("there's a last grid")
}

// Refines a study through these grids, and expects each case to end as it would by hand.
fn run_as_if_by_hand(given: Study, grids: [Count], most_rows: MostRows) -> List<Trial> {
  by_grid = grids.map(rows => analysis.run(given.with_rows(rows), map_cells: 16))
  trials = analysis.run(given.with_rows(grids[0], most_rows), map_cells: 16)
  for p in 0..given.profiles.size {
    for c in 0..given.load_cases.size {
      expect are_same_outcome(trials[p].outcomes[c], refined_by_hand(by_grid, p, c))
    }
  }

  trials
}

test "each case is refined until it settles, fails or has no finer grid within the maximum" {
  var given = study_under([(60.0, 0.0), (1e6, 0.0), (90.0, 0.1)])
  given.solver.patches_across = 16
  given.profiles[1].shape = :crowned(Crown { radius_mm: 6000.0 })
  trials = run_as_if_by_hand(given, [12, 24, 48, 96, 192], each(192, 383))
  expect trials[0].outcomes is [:unsettled(_, [_, _, _, _, _]), :failed(_, 12), :unsettled(_, _)]
  expect trials[1].outcomes is [:accepted(_), :failed(_, 12), :accepted(_)]
  expect trials[1].outcomes.map(outcome => outcome.rows()) == [48, 12, 24]
}

test "a case that only fails on a finer grid has failed there" {
  var given = study_under([(85.0, 5.0)])
  given.roller.material = Material { youngs_modulus_gpa: 0.05, poisson_ratio: 0.45 }
  given.solver.patches_across = 16
  expect run_as_if_by_hand(given, [4, 8, 16, 32, 64], 64)[0].outcomes
    is [:failed(:wider_than_roller, 16)]
}

test "any measured profile is refined as it would be by hand" (
  roughness: [u8; 9],
  load: u8,
  tilt: i8,
  along: Along,
) {
  var given = study_under([(0.1 + F64(load), F64(tilt) / 200.0)])
  points =
    List.filled_by(9, i => (10.0 * F64(i - 4), F64(8 * (i - 4).pow(2)) + F64(roughness[i]) / 64.0))
  given.profiles = [Profile { name: "measured", shape: through(points) }]
  given.solver.patches_across = 12
  _ = run_as_if_by_hand(given, [2, 4, 8, 16].map(times => times * along), 16 * along)
}
