// Runs whole studies through the real main, and compares each report with a file in reports/.
import json
import server/scenarios { CommandResult, run_command }
import ./bearing { Material, Ring }
import ./main { with_tool }
import ./profile { Crown }
import ./samples {
  crown, emergency_stop, for_reference, gust, logarithmic, rated_wind, storm_gust, study_of,
  through,
}
import ./study { LoadCase, Profile, Settings, Study }

const reports = embed "reports/"

fn expect_report(given: Study, exit_code: u8, name: Str) {
  (_, bytes) = reports.first_where(((file, _)) => file == "{name}.txt")
    else panic("there's no report named {name}")
  with_tool(() => {
    expect run_command("-", input: json.encode(given))
      == CommandResult { exit_code, stdout: bytes.utf8_lossy() }
  })
}

const straight = Profile { name: "straight", shape: :straight }

fn relief(name: Str, radius_mm: F64, flat_length_mm: F64) -> Profile {
  Profile { name, shape: :crowned(Crown { radius_mm, flat_length_mm }) }
}

fn measured(name: Str, points: [(F64, F64)]) -> Profile { Profile { name, shape: through(points) } }

// A trace of a crown with a point every 0.5 mm, to four decimals. `detail` replaces a stretch of
// it.
fn traced(name: Str, radius_mm: F64, detail: [(F64, F64)] = []) -> Profile {
  regular = List
    .filled_by(161, i => F64(i - 80) / 2.0)
    .filter(at => not detail.any(((other, _)) => other == at))
    .map(at => (at, (5e6 * at * at / radius_mm).round() / 1e4))
  measured(name, (regular + detail).sorted_by(((at, _)) => at))
}

// --- Plain studies

test "a ceramic roller in an outer raceway is solved at tilts to either side" with scenarios {
  profiles = [
    relief("end relief", 1500.0, 30.0),
    Profile { ..logarithmic(250.0), name: "logarithmic" },
  ]

  load_cases = [
    LoadCase { name: "rated wind", load_kn: 50.0, misalignment_mrad: 0.3 },
    LoadCase { name: "gust", load_kn: 90.0, misalignment_mrad: -0.4 },
  ]

  var given = study_of(profiles, load_cases, Settings { patches_along: 32, patches_across: 16 })
  (given.roller.diameter_mm, given.roller.length_mm) = (40.0, 60.0)
  given.roller.material = Material { youngs_modulus_gpa: 310.0, poisson_ratio: 0.26 }
  given.raceway.shape = :outer(Ring { diameter_mm: 700.0 })
  expect_report(given, 0, "ceramic")
}

test "a tilted roller under a light load has a negative approach" with scenarios {
  profiles = [straight, Profile { ..crown(6000.0), name: "crown" }]
  parked = LoadCase { name: "parked", load_kn: 1.0, misalignment_mrad: 2.1 }
  var given = study_of(profiles, [parked], Settings { patches_along: 24, patches_across: 12 })
  given.raceway.shape = :flat
  expect_report(given, 0, "parked")
}

test "a case that's allowed one iteration fails, and the report says why" with scenarios {
  solver = Settings { patches_along: 32, patches_across: 16, max_iterations: 1 }
  given = study_of([Profile { ..crown(9000.0), name: "crown" }], [rated_wind], solver)
  expect_report(given, 1, "one-iteration")
}

// test/sheet.py measures this study's sheet.
test "long names are printed in full" with scenarios {
  profiles = [
    Profile { ..crown(9000.0), name: "Supplier B full crown, R 9000 mm (rev. C)" },
    measured("chamfered", [(-40.0, 80.0), (-34.0, 0.0), (34.0, 0.0), (40.0, 80.0)]),
  ]

  stop = LoadCase {
    ..emergency_stop,
    name: "emergency stop after a grid loss, with the brake applied",
  }

  expect_report(study_of(profiles, [for_reference(stop), storm_gust], Settings {}), 0, "long-names")
}

// --- Warnings

test "a crown whose pressure is still falling at its end has an edge peak" with scenarios {
  light_wind = LoadCase { name: "light wind", load_kn: 20.0, misalignment_mrad: 0.2 }
  given = study_of([relief("tight relief", 26.9, 79.1)], [light_wind], Settings {})
  expect_report(given, 0, "tight-relief")
}

test "a logarithmic profile has an edge peak at its design load, but not well under it"
    with scenarios {
  load_cases = [
    LoadCase { name: "part load", load_kn: 25.0, misalignment_mrad: 0.01 },
    LoadCase { name: "design load", load_kn: 35.0, misalignment_mrad: 0.001 },
  ]

  var given =
    study_of([Profile { ..logarithmic(35.0), name: "logarithmic" }], load_cases, Settings {})
  (given.roller.diameter_mm, given.roller.length_mm) = (20.0, 120.0)
  given.raceway.shape = :inner(Ring { diameter_mm: 120.0 })
  expect_report(given, 0, "design-load")
}

test "a small burr far from the peak is a spike, and a clean trace has none" with scenarios {
  drops = [34.6809, 34.6473, 34.5516, 34.4558, 34.4222, 34.4767, 34.5932, 34.7098, 34.7643]
  burr = List.filled_by(9, i => (F64(2_500_000 + 375 * (i - 4)) / 1e5, drops[i]))
  profiles = [traced("burred", 9000.0, burr), traced("clean", 8000.0)]
  load_case = LoadCase { ..rated_wind, misalignment_mrad: 0.1 }
  expect_report(study_of(profiles, [load_case], Settings { patches_across: 32 }), 0, "burred")
}

test "a trace of a few facets is a spike, and is still recommended" with scenarios {
  drops = [0.0, 3.56, 14.22, 32.0, 56.89, 88.89]
  faceted = measured("faceted", List.filled_by(11, i => (8.0 * F64(i - 5), drops[(i - 5).abs()])))
  profiles = [faceted, Profile { ..crown(7000.0), name: "crown" }]
  load_case = LoadCase { ..rated_wind, misalignment_mrad: 0.1 }
  solver = Settings { patches_along: 20, patches_across: 12 }
  expect_report(study_of(profiles, [load_case], solver), 0, "faceted")
}

// --- Refining

test "each smooth case stops on the first grid that settles it" with scenarios {
  log = Profile { ..logarithmic(200.0), name: "logarithmic" }
  rated = LoadCase { name: "rated", load_kn: 80.0, misalignment_mrad: 0.2 }
  solver = Settings { patches_across: 16, max_patches_along: 4096 }
  expect_report(study_of([crown(4500.0), log], [rated, gust], solver), 0, "smooth")
}

test "a crown that wins on the default grid loses once its edge peak is refined" with scenarios {
  var given = study_of([crown(11000.0), crown(9000.0)], [gust], Settings { patches_across: 32 })
  expect_report(given, 0, "unrefined")
  given.solver.max_patches_along = 4096
  expect_report(given, 0, "overtaken")
}

test "a crown that presses on its end doesn't settle before its edge peak shows" with scenarios {
  profiles = [
    relief("short relief", 760.0, 70.0),
    Profile { ..logarithmic(450.0), name: "logarithmic" },
  ]
  load_case = LoadCase { ..rated_wind, misalignment_mrad: 0.01 }
  solver = Settings { patches_along: 64, patches_across: 32, max_patches_along: 8192 }
  expect_report(study_of(profiles, [load_case], solver), 0, "short-relief")
}

test "a finer grid clears the edge peak of a contact that stops short of the end" with scenarios {
  solver = Settings { patches_along: 32, patches_across: 32, max_patches_along: 1024 }
  given = study_of([Profile { ..crown(9000.0), name: "full crown" }], [storm_gust], solver)
  expect_report(given, 0, "cleared-end")
}

test "a scratch between the rows keeps its roller from settling too low" with scenarios {
  drops = [1.0, 0.8538, 0.5005, 0.1472, 0.001]
  scratch = List.filled_by(9, i => (F64(875 * (i - 4)) / 1e5, drops[(i - 4).abs()]))
  profiles = [traced("scratched", 9000.0, scratch), Profile { ..crown(8000.0), name: "sound" }]
  load_case = LoadCase { ..rated_wind, misalignment_mrad: 0.1 }
  solver = Settings { patches_across: 32, max_patches_along: 8192 }
  expect_report(study_of(profiles, [load_case], solver), 0, "scratched")
}

test "a steady spike settles on the last grid, and is recommended with its warning" with scenarios {
  chamfered = measured("chamfered", [(-40.0, 70.0), (-34.5, 0.0), (34.5, 0.0), (40.0, 70.0)])
  drops = [0.0, 1.4, 5.6, 12.7, 22.5, 35.2, 50.6, 68.9, 90.0]
  faceted = measured("faceted", List.filled_by(17, i => (5.0 * F64(i - 8), drops[(i - 8).abs()])))
  solver = Settings { patches_along: 32, patches_across: 16, max_patches_along: 128 }
  expect_report(study_of([chamfered, faceted, crown(6000.0)], [gust], solver), 0, "corners")
}

test "an unsettled case counts against its profile, though it isn't the worst" with scenarios {
  load_cases = [
    LoadCase { name: "skid", load_kn: 30.0, misalignment_mrad: -2.07 },
    LoadCase { name: "heavy", load_kn: 140.0, misalignment_mrad: 0.1 },
  ]

  solver = Settings { patches_along: 128, patches_across: 16, max_patches_along: 1000 }
  expect_report(study_of([crown(10000.0), crown(9000.0)], load_cases, solver), 0, "lesser-case")
}

test "if nothing settles, nothing is recommended and the exit code is 1" with scenarios {
  tilted = LoadCase { ..gust, misalignment_mrad: 0.54 }
  solver = Settings { patches_along: 128, patches_across: 16, max_patches_along: 512 }
  expect_report(study_of([straight, crown(10000.0)], [tilted], solver), 1, "none-settled")
}

test "a case that fails on a finer grid is reported with that grid's rows" with scenarios {
  crush = LoadCase { name: "crush", load_kn: 85.0, misalignment_mrad: 5.0 }
  solver = Settings { patches_along: 4, patches_across: 16, max_patches_along: 64 }
  var given = study_of([straight], [crush], solver)
  given.roller.material = Material { youngs_modulus_gpa: 0.05, poisson_ratio: 0.45 }
  expect_report(given, 1, "crushed")
}

// --- Reference cases

test "an emergency stop takes over the choice, unless it's for reference" with scenarios {
  var given = study_of(
    [logarithmic(800.0), logarithmic(450.0)],
    [rated_wind, storm_gust, emergency_stop],
    Settings { patches_across: 32 },
  )
  expect_report(given, 0, "stop-compared")
  given.load_cases[2].reference = true
  expect_report(given, 0, "stop-for-reference")
}

test "reference cases may come first and last" with scenarios {
  profiles = [logarithmic(1000.0), Profile { ..crown(5000.0), name: "crown" }, logarithmic(600.0)]
  load_cases = [
    LoadCase { name: "grid loss", load_kn: 220.0, misalignment_mrad: -1.0, reference: true },
    LoadCase { name: "idling", load_kn: 15.0, misalignment_mrad: -0.4 },
    rated_wind,
    for_reference(storm_gust),
  ]

  solver = Settings { patches_along: 256, patches_across: 32 }
  expect_report(study_of(profiles, load_cases, solver), 0, "two-references")
}

test "a reference case is refined like any other" with scenarios {
  profiles = [logarithmic(800.0), logarithmic(600.0)]
  load_cases = [storm_gust, for_reference(emergency_stop), rated_wind]
  solver = Settings { patches_along: 256, patches_across: 32, max_patches_along: 4096 }
  expect_report(study_of(profiles, load_cases, solver), 0, "refined-reference")
}

test "a case that follows a reference case still has to settle" with scenarios {
  profiles = [
    Profile { ..crown(11000.0), name: "flat crown" },
    Profile { ..crown(9000.0), name: "full crown" },
  ]

  idling = LoadCase { name: "idling", load_kn: 15.0, misalignment_mrad: -0.2, reference: true }
  solver = Settings { patches_across: 32, max_patches_along: 4096 }
  expect_report(study_of(profiles, [idling, storm_gust], solver), 0, "unsettled-beside-reference")
}

test "a reference case that doesn't settle hands the choice to another profile" with scenarios {
  profiles = [
    Profile { ..crown(9000.0), name: "full crown" },
    Profile { ..crown(3000.0), name: "deep crown" },
  ]

  load_cases = [rated_wind, for_reference(emergency_stop)]
  solver = Settings { patches_along: 128, patches_across: 16, max_patches_along: 1024 }
  expect_report(study_of(profiles, load_cases, solver), 0, "unsettled-reference")
}
