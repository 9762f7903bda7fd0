// Runs the real main on a simulated machine, to test its exit codes and what it does with files.
// reports.tests compares whole reports.
import json
import server/scenarios { CommandResult, read_file, run_command, start_command }
import ./samples {
  crown, emergency_stop, for_reference, gust, logarithmic, rated_wind, storm_gust, study_json,
  study_of,
}
import ./study { LoadCase, Settings }

const crown_json = json.encode(study_of([crown(9000.0)], [rated_wind], Settings {
  patches_along: 32,
  patches_across: 16,
}))

pub fn with_tool(scene: fn()) {
  scenarios.run(main, autostart: false, files: [("study.json", study_json)], scene)
}

// --- The recommendation and the exit code

test "a study from a file or from standard input gets a recommendation" with scenarios {
  with_tool(() => {
    result = run_command("study.json")
    expect result.exit_code == 0 and result.stderr == ""
    expect result.stdout.contains("\nRecommended: log, with a worst-case peak of ")
    expect run_command("-", input: study_json) == result
  })
}

test "if nothing converges, nothing is recommended and the exit code is 1" with scenarios {
  with_tool(() => {
    result = run_command(
      "-",
      input: study_json.replace(`"patches_along"`, `"max_iterations": 2, "patches_along"`),
    )
    expect result.exit_code == 1 and not result.stdout.contains("Recommended")
    expect result.stdout.contains("no convergence after 2 iterations")
  })
}

test "a profile that fails under one load is passed over, and the exit code is 0" with scenarios {
  with_tool(() => {
    // This roller rests on a ridge, so the gust would spread its contact as wide as the roller.
    points =
      `[{"at_mm": -40, "drop_um": 1e6}, {"at_mm": 0, "drop_um": 0}, {"at_mm": 40, "drop_um": 1e6}]`
    pointed = study_json
      .replace(`{"type": "straight"}`, `{"type": "measured", "points": ` + points + "}")
      .replace(`"load_kn": 90`, `"load_kn": 50000`)
    result = run_command("- --svg maps.svg", input: pointed)
    expect result.exit_code == 0 and result.stdout.count("no convergence") == 1
    expect result.stdout.contains("\nRecommended: log, with a worst-case peak of ")
    expect read_file("maps.svg") is some(sheet)
      and sheet.count("(recommended)") == 1
      and sheet.contains(">log (recommended)<")
  })
}

test "a profile whose reference case fails isn't recommended, and the exit code is 1"
    with scenarios {
  crush = LoadCase { name: "crush", load_kn: 1e6, reference: true }
  solver = Settings { patches_along: 32, patches_across: 8 }
  with_tool(() => {
    result = run_command("-", input: json.encode(study_of([crown(9000.0)], [gust, crush], solver)))
    expect result.exit_code == 1 and not result.stdout.contains("Recommended")
  })
}

test "a reader that goes away ends the tool with 141" with scenarios {
  with_tool(() => {
    process = start_command("study.json")
    process.close_output()
    expect process.wait_for_exit(1m) == 141
  })
}

// --- Bad input

test "bad input is explained, and the exit code is 2" with scenarios {
  with_tool(() => {
    expect run_command("x")
      == CommandResult { exit_code: 2, stderr: "roller: \"x\": no such file or folder\n" }
    expect run_command("-", input: study_json.replace(`"length_mm": 80`, `"length_mm": 0`))
      == CommandResult {
        exit_code: 2,
        stderr: "roller: \"roller.length_mm\": must be a finite number above 0\n",
      }

    expect run_command("").exit_code == 2
    expect run_command("--help").stdout.contains("usage")
  })
}

test "a misspelled field is named, and no report is printed" with scenarios {
  with_tool(() => {
    scenarios.write_file("study.json", crown_json.replace("misalignment_mrad", "misalignment"))
    result = run_command("study.json")
    expect result.exit_code == 2 and result.stdout == "" and result.stderr.contains("misalignment")
  })
}

test "a maximum with no room for two doublings is bad input" with scenarios {
  given = study_of([crown(11000.0), crown(9000.0)], [gust], Settings { max_patches_along: 2047 })
  with_tool(() => {
    expect run_command("-", input: json.encode(given)) == CommandResult {
      exit_code: 2,
      stderr: "roller: solver: max_patches_along must be at least four times patches_along\n",
    }
  })
}

test "a study of only reference cases, or another value of reference, is bad input" with scenarios {
  load_cases = [storm_gust, emergency_stop].map(for_reference)
  var given = study_of([logarithmic(450.0)], load_cases, Settings { patches_across: 32 })
  with_tool(() => {
    expect run_command("-", input: json.encode(given)) == CommandResult {
      exit_code: 2,
      stderr: "roller: load_cases: needs at least one that isn't for reference\n",
    }

    given.load_cases[0].reference = false
    result = run_command("-", input: json.encode(given).replace("true", `"yes"`))
    expect result.exit_code == 2 and result.stdout == ""
    expect result.stderr.starts_with(`roller: "load_cases[1].reference": `)
  })
}

// --- The sheet's file

test "--svg saves the maps, and leaves the report as it was" with scenarios {
  with_tool(() => {
    expect run_command("study.json --svg maps.svg") == run_command("study.json")
    expect read_file("maps.svg") is some(sheet) and sheet.contains("log (recommended)")
  })
}

test "an output never replaces the study, however either is given" with scenarios {
  with_tool(() => {
    source = each("study.json", "./study.json", "-")
    output = each("study.json", "./study.json")
    expect run_command("{source} --svg {output}", input: study_json).exit_code == 2
    expect read_file("study.json") == study_json
  })
}

test "a sheet that would replace the study is explained, and no report is printed" with scenarios {
  with_tool(() => {
    scenarios.write_file("study.json", crown_json)
    expect run_command("study.json --svg study.json") == CommandResult {
      exit_code: 2,
      stderr: "roller: study.json is the study, so it can't be an output\n",
    }

    expect read_file("study.json") == crown_json
  })
}

test "an output replaces any other file, even one of the study's size" with scenarios {
  with_tool(() => {
    scenarios.write_file("maps.svg", each("", "old", "x".repeat(study_json.size)))
    expect run_command("{each("study.json", "-")} --svg maps.svg", input: study_json).exit_code == 0
    expect read_file("maps.svg") is some(sheet) and sheet.starts_with("<svg")
  })
}

test "an output that can't be written is reported, and the exit code is 3" with scenarios {
  with_tool(() => {
    result = run_command("study.json --svg missing/maps.svg")
    expect result.exit_code == 3 and result.stderr.contains("missing/maps.svg")
  })
}

test "a sheet in a missing folder leaves no file, and no report is printed" with scenarios {
  with_tool(() => {
    scenarios.write_file("study.json", crown_json)
    result = run_command("study.json --svg missing/sheet.svg")
    expect result.exit_code == 3 and result.stdout == "" and result.stderr.contains("missing")
    expect read_file("missing/sheet.svg") is none and read_file("sheet.svg") is none
  })
}
