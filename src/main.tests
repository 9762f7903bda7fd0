// These tests run the real main on a simulated machine.
import json
import server/scenarios { CommandResult, read_file, run_command, start_command }
import ./bearing { Material, Ring }
import ./profile { Crown, Logarithmic, Measured, Point }
import ./samples { bearing_on, study_json }
import ./study { LoadCase, Profile, Settings }

fn with_tool(scene: fn()) {
  scenarios.run(main, autostart: false, files: [("study.json", study_json)], scene)
}

test "a study from a file or from standard input gets a recommendation" with scenarios {
  with_tool(() => {
    result = run_command("study.json")
    expect result.exit_code == 0 and result.stderr == ""
    expect result.stdout.contains("\nRecommended: log, with a worst-case peak of ")
    expect run_command("-", input: study_json) == result
  })
}

test "if nothing converges, nothing is recommended and the exit code is 1" with scenarios {
  with_tool(() => {
    result = run_command(
      "-",
      input: study_json.replace(`"patches_along"`, `"max_iterations": 2, "patches_along"`),
    )
    expect result.exit_code == 1 and not result.stdout.contains("Recommended")
    expect result.stdout.contains("no convergence after 2 iterations")
  })
}

test "a profile that fails under one load is passed over, and the exit code is 0" with scenarios {
  with_tool(() => {
    // This roller rests on a ridge, so the gust would spread its contact as wide as the roller.
    points =
      `[{"at_mm": -40, "drop_um": 1e6}, {"at_mm": 0, "drop_um": 0}, {"at_mm": 40, "drop_um": 1e6}]`
    pointed = study_json
      .replace(`{"type": "straight"}`, `{"type": "measured", "points": ` + points + "}")
      .replace(`"load_kn": 90`, `"load_kn": 50000`)
    result = run_command("- --svg maps.svg", input: pointed)
    expect result.exit_code == 0 and result.stdout.count("no convergence") == 1
    expect result.stdout.contains("\nRecommended: log, with a worst-case peak of ")
    expect read_file("maps.svg") is some(sheet)
      and sheet.count("(recommended)") == 1
      and sheet.contains(">log (recommended)<")
  })
}

test "bad input is explained, and the exit code is 2" with scenarios {
  with_tool(() => {
    expect run_command("x")
      == CommandResult { exit_code: 2, stderr: "roller: \"x\": no such file or folder\n" }
    expect run_command("-", input: study_json.replace(`"length_mm": 80`, `"length_mm": 0`))
      == CommandResult {
        exit_code: 2,
        stderr: "roller: \"roller.length_mm\": must be a finite number above 0\n",
      }

    expect run_command("").exit_code == 2
    expect run_command("--help").stdout.contains("usage")
  })
}

test "a reader that goes away ends the tool with 141" with scenarios {
  with_tool(() => {
    process = start_command("study.json")
    process.close_output()
    expect process.wait_for_exit(1m) == 141
  })
}

test "--svg saves the maps, and leaves the report as it was" with scenarios {
  with_tool(() => {
    expect run_command("study.json --svg maps.svg") == run_command("study.json")
    expect read_file("maps.svg") is some(sheet) and sheet.contains("log (recommended)")
  })
}

test "an output never replaces the study, however either is given" with scenarios {
  with_tool(() => {
    source = each("study.json", "./study.json", "-")
    output = each("study.json", "./study.json")
    expect run_command("{source} --svg {output}", input: study_json).exit_code == 2
    expect read_file("study.json") == study_json
  })
}

test "an output replaces any other file, even one of the study's size" with scenarios {
  with_tool(() => {
    scenarios.write_file("maps.svg", each("", "old", "x".repeat(study_json.size)))
    expect run_command("{each("study.json", "-")} --svg maps.svg", input: study_json).exit_code == 0
    expect read_file("maps.svg") is some(sheet) and sheet.starts_with("<svg")
  })
}

test "an output that can't be written is reported, and the exit code is 3" with scenarios {
  with_tool(() => {
    result = run_command("study.json --svg missing/maps.svg")
    expect result.exit_code == 3 and result.stderr.contains("missing/maps.svg")
  })
}

fn crown(radius_mm: F64) -> Profile {
  Profile { name: "crown {radius_mm}", shape: :crowned(Crown { radius_mm }) }
}

fn measured(name: Str, points: [(F64, F64)]) -> Profile {
  shape = Measured { points: points.map(((at_mm, drop_um)) => Point { at_mm, drop_um }) }
  Profile { name, shape: :measured(shape) }
}

const straight = Profile { name: "straight", shape: :straight }
const gust = LoadCase { name: "gust", load_kn: 140.0, misalignment_mrad: 0.5 }

// A study of the example's bearing.
fn study_of(profiles: List<Profile>, load_cases: List<LoadCase>, solver: Settings) -> Study {
  example = bearing_on(:inner(Ring { diameter_mm: 600.0 }))
  Study { roller: example.roller, raceway: example.raceway, profiles, load_cases, solver }
}

fn expect_report(given: Study, exit_code: u8, expected: Str) {
  with_tool(() => {
    expect run_command("-", input: json.encode(given))
      == CommandResult { exit_code, stdout: expected }
  })
}

const overtaken_report: Str = embed "reports/overtaken.txt"
const unrefined_report: Str = embed "reports/unrefined.txt"

test "a crown that wins on the default grid loses once its edge peak is refined" with scenarios {
  var given = study_of([crown(11000.0), crown(9000.0)], [gust], Settings { patches_across: 32 })
  expect_report(given, 0, unrefined_report)
  given.solver.max_patches_along = 4096
  expect_report(given, 0, overtaken_report)
}

const smooth_report: Str = embed "reports/smooth.txt"

test "each smooth case stops on the first grid that settles it" with scenarios {
  log = Profile { name: "logarithmic", shape: :logarithmic(Logarithmic { design_load_kn: 200.0 }) }
  rated = LoadCase { name: "rated", load_kn: 80.0, misalignment_mrad: 0.2 }
  solver = Settings { patches_across: 16, max_patches_along: 4096 }
  expect_report(study_of([crown(4500.0), log], [rated, gust], solver), 0, smooth_report)
}

const lesser_case_report: Str = embed "reports/lesser-case.txt"

test "an unsettled case counts against its profile, though it isn't the worst" with scenarios {
  load_cases = [
    LoadCase { name: "skid", load_kn: 30.0, misalignment_mrad: -2.07 },
    LoadCase { name: "heavy", load_kn: 140.0, misalignment_mrad: 0.1 },
  ]

  solver = Settings { patches_along: 128, patches_across: 16, max_patches_along: 1000 }
  expect_report(
    study_of([crown(10000.0), crown(9000.0)], load_cases, solver),
    0,
    lesser_case_report,
  )
}

const none_settled_report: Str = embed "reports/none-settled.txt"

test "if nothing settles, nothing is recommended and the exit code is 1" with scenarios {
  tilted = LoadCase { ..gust, misalignment_mrad: 0.54 }
  solver = Settings { patches_along: 128, patches_across: 16, max_patches_along: 512 }
  expect_report(study_of([straight, crown(10000.0)], [tilted], solver), 1, none_settled_report)
}

const corners_report: Str = embed "reports/corners.txt"

test "a steady spike settles on the last grid, and is recommended with its warning" with scenarios {
  chamfered = measured("chamfered", [(-40.0, 70.0), (-34.5, 0.0), (34.5, 0.0), (40.0, 70.0)])
  drops = [0.0, 1.4, 5.6, 12.7, 22.5, 35.2, 50.6, 68.9, 90.0]
  faceted = measured("faceted", List.filled_by(17, i => (5.0 * F64(i - 8), drops[(i - 8).abs()])))
  solver = Settings { patches_along: 32, patches_across: 16, max_patches_along: 128 }
  expect_report(study_of([chamfered, faceted, crown(6000.0)], [gust], solver), 0, corners_report)
}

const crushed_report: Str = embed "reports/crushed.txt"

test "a case that fails on a finer grid is reported with that grid's rows" with scenarios {
  crush = LoadCase { name: "crush", load_kn: 85.0, misalignment_mrad: 5.0 }
  solver = Settings { patches_along: 4, patches_across: 16, max_patches_along: 64 }
  var given = study_of([straight], [crush], solver)
  given.roller.material = Material { youngs_modulus_gpa: 0.05, poisson_ratio: 0.45 }
  expect_report(given, 1, crushed_report)
}

test "a maximum with no room for two doublings is bad input" with scenarios {
  given = study_of([crown(11000.0), crown(9000.0)], [gust], Settings { max_patches_along: 2047 })
  with_tool(() => {
    expect run_command("-", input: json.encode(given)) == CommandResult {
      exit_code: 2,
      stderr: "roller: solver: max_patches_along must be at least four times patches_along\n",
    }
  })
}

fn logarithmic(design_load_kn: F64) -> Profile {
  Profile { name: "log {design_load_kn}", shape: :logarithmic(Logarithmic { design_load_kn }) }
}

fn for_reference(load_case: LoadCase) -> LoadCase { LoadCase { ..load_case, reference: true } }

const rated_wind = LoadCase { name: "rated wind", load_kn: 80.0, misalignment_mrad: 0.2 }
const storm_gust = LoadCase { ..gust, name: "storm gust" }
const emergency_stop = LoadCase { name: "emergency stop", load_kn: 260.0, misalignment_mrad: 1.0 }

const stop_compared_report: Str = embed "reports/stop-compared.txt"
const stop_for_reference_report: Str = embed "reports/stop-for-reference.txt"

test "an emergency stop takes over the choice, unless it's for reference" with scenarios {
  var given = study_of(
    [logarithmic(800.0), logarithmic(450.0)],
    [rated_wind, storm_gust, emergency_stop],
    Settings { patches_across: 32 },
  )
  expect_report(given, 0, stop_compared_report)
  given.load_cases[2].reference = true
  expect_report(given, 0, stop_for_reference_report)
}

const two_references_report: Str = embed "reports/two-references.txt"

test "reference cases may come first and last" with scenarios {
  profiles = [logarithmic(1000.0), Profile { ..crown(5000.0), name: "crown" }, logarithmic(600.0)]
  load_cases = [
    LoadCase { name: "grid loss", load_kn: 220.0, misalignment_mrad: -1.0, reference: true },
    LoadCase { name: "idling", load_kn: 15.0, misalignment_mrad: -0.4 },
    rated_wind,
    for_reference(storm_gust),
  ]

  solver = Settings { patches_along: 256, patches_across: 32 }
  expect_report(study_of(profiles, load_cases, solver), 0, two_references_report)
}

const refined_reference_report: Str = embed "reports/refined-reference.txt"

test "a reference case is refined like any other" with scenarios {
  profiles = [logarithmic(800.0), logarithmic(600.0)]
  load_cases = [storm_gust, for_reference(emergency_stop), rated_wind]
  solver = Settings { patches_along: 256, patches_across: 32, max_patches_along: 4096 }
  expect_report(study_of(profiles, load_cases, solver), 0, refined_reference_report)
}

const unsettled_beside_reference_report: Str = embed "reports/unsettled-beside-reference.txt"

test "a case that follows a reference case still has to settle" with scenarios {
  profiles = [
    Profile { ..crown(11000.0), name: "flat crown" },
    Profile { ..crown(9000.0), name: "full crown" },
  ]

  idling = LoadCase { name: "idling", load_kn: 15.0, misalignment_mrad: -0.2, reference: true }
  solver = Settings { patches_across: 32, max_patches_along: 4096 }
  expect_report(
    study_of(profiles, [idling, storm_gust], solver),
    0,
    unsettled_beside_reference_report,
  )
}

test "a study of only reference cases, or another value of reference, is bad input" with scenarios {
  load_cases = [storm_gust, emergency_stop].map(for_reference)
  var given = study_of([logarithmic(450.0)], load_cases, Settings { patches_across: 32 })
  with_tool(() => {
    expect run_command("-", input: json.encode(given)) == CommandResult {
      exit_code: 2,
      stderr: "roller: load_cases: needs at least one that isn't for reference\n",
    }

    given.load_cases[0].reference = false
    result = run_command("-", input: json.encode(given).replace("true", `"yes"`))
    expect result.exit_code == 2 and result.stdout == ""
    expect result.stderr.starts_with(`roller: "load_cases[1].reference": `)
  })
}

test "a profile whose reference case fails isn't recommended, and the exit code is 1"
    with scenarios {
  crush = LoadCase { name: "crush", load_kn: 1e6, reference: true }
  solver = Settings { patches_along: 32, patches_across: 8 }
  with_tool(() => {
    result = run_command("-", input: json.encode(study_of([crown(9000.0)], [gust, crush], solver)))
    expect result.exit_code == 1 and not result.stdout.contains("Recommended")
  })
}

fn relief(name: Str, radius_mm: F64, flat_length_mm: F64) -> Profile {
  Profile { name, shape: :crowned(Crown { radius_mm, flat_length_mm }) }
}

const short_relief_report: Str = embed "reports/short-relief.txt"

test "a crown that presses on its end doesn't settle before its edge peak shows" with scenarios {
  profiles = [
    relief("short relief", 760.0, 70.0),
    Profile { ..logarithmic(450.0), name: "logarithmic" },
  ]
  load_case = LoadCase { ..rated_wind, misalignment_mrad: 0.01 }
  solver = Settings { patches_along: 64, patches_across: 32, max_patches_along: 8192 }
  expect_report(study_of(profiles, [load_case], solver), 0, short_relief_report)
}

const tight_relief_report: Str = embed "reports/tight-relief.txt"

test "a crown whose pressure is still falling at its end has an edge peak" with scenarios {
  light_wind = LoadCase { name: "light wind", load_kn: 20.0, misalignment_mrad: 0.2 }
  given = study_of([relief("tight relief", 26.9, 79.1)], [light_wind], Settings {})
  expect_report(given, 0, tight_relief_report)
}

const cleared_end_report: Str = embed "reports/cleared-end.txt"

test "a finer grid clears the edge peak of a contact that stops short of the end" with scenarios {
  solver = Settings { patches_along: 32, patches_across: 32, max_patches_along: 1024 }
  given = study_of([Profile { ..crown(9000.0), name: "full crown" }], [storm_gust], solver)
  expect_report(given, 0, cleared_end_report)
}

// A trace of a crown with a point every 0.5 mm, to four decimals. `detail` replaces a stretch of
// it.
fn traced(name: Str, radius_mm: F64, detail: [(F64, F64)] = []) -> Profile {
  regular = List
    .filled_by(161, i => F64(i - 80) / 2.0)
    .filter(at => not detail.any(((other, _)) => other == at))
    .map(at => (at, (5e6 * at * at / radius_mm).round() / 1e4))
  measured(name, (regular + detail).sorted_by(((at, _)) => at))
}

const scratched_report: Str = embed "reports/scratched.txt"

test "a scratch between the rows keeps its roller from settling too low" with scenarios {
  drops = [1.0, 0.8538, 0.5005, 0.1472, 0.001]
  scratch = List.filled_by(9, i => (F64(875 * (i - 4)) / 1e5, drops[(i - 4).abs()]))
  profiles = [traced("scratched", 9000.0, scratch), Profile { ..crown(8000.0), name: "sound" }]
  load_case = LoadCase { ..rated_wind, misalignment_mrad: 0.1 }
  solver = Settings { patches_across: 32, max_patches_along: 8192 }
  expect_report(study_of(profiles, [load_case], solver), 0, scratched_report)
}

const burred_report: Str = embed "reports/burred.txt"

test "a small burr far from the peak is a spike, and a clean trace has none" with scenarios {
  drops = [34.6809, 34.6473, 34.5516, 34.4558, 34.4222, 34.4767, 34.5932, 34.7098, 34.7643]
  burr = List.filled_by(9, i => (F64(2_500_000 + 375 * (i - 4)) / 1e5, drops[i]))
  profiles = [traced("burred", 9000.0, burr), traced("clean", 8000.0)]
  load_case = LoadCase { ..rated_wind, misalignment_mrad: 0.1 }
  expect_report(study_of(profiles, [load_case], Settings { patches_across: 32 }), 0, burred_report)
}

const design_load_report: Str = embed "reports/design-load.txt"

test "a logarithmic profile has an edge peak at its design load, but not well under it"
    with scenarios {
  load_cases = [
    LoadCase { name: "part load", load_kn: 25.0, misalignment_mrad: 0.01 },
    LoadCase { name: "design load", load_kn: 35.0, misalignment_mrad: 0.001 },
  ]

  var given =
    study_of([Profile { ..logarithmic(35.0), name: "logarithmic" }], load_cases, Settings {})
  (given.roller.diameter_mm, given.roller.length_mm) = (20.0, 120.0)
  given.raceway.shape = :inner(Ring { diameter_mm: 120.0 })
  expect_report(given, 0, design_load_report)
}

const long_names_report: Str = embed "reports/long-names.txt"

// test/sheet.py measures this study's sheet.
test "long names are printed in full" with scenarios {
  profiles = [
    Profile { ..crown(9000.0), name: "Supplier B full crown, R 9000 mm (rev. C)" },
    measured("chamfered", [(-40.0, 80.0), (-34.0, 0.0), (34.0, 0.0), (40.0, 80.0)]),
  ]

  stop = LoadCase {
    ..emergency_stop,
    name: "emergency stop after a grid loss, with the brake applied",
  }

  expect_report(
    study_of(profiles, [for_reference(stop), storm_gust], Settings {}),
    0,
    long_names_report,
  )
}
