import ./samples { study_json }

// Returns what's wrong with the sample, once one piece of it is replaced.
fn complaint(piece: Str, replacement: Str) -> Text {
  _ = parse(study_json.replace(piece, replacement)) catch e { return e.message }
  "accepted"
}

test "a study is read, with defaults for what it leaves out" {
  study = parse(study_json)
  expect study.profiles.map(profile => profile.name) == ["straight", "log"]
  expect study.load_cases[0] == LoadCase { name: "rated", load_kn: 60.0, misalignment_mrad: 0.0 }
  expect study.load_cases[1].load() == 90_000.0
  expect study.solver == Settings { patches_along: 32, patches_across: 8, max_iterations: 2000 }
}

test "a number that's out of range is refused by its name" {
  expect complaint(`"load_kn": 60`, each(`"load_kn": 0`, `"load_kn": -1`))
    == `"load_cases[0].load_kn": must be a finite number above 0`
  expect complaint("0.29", "0.6")
    == `"raceway.material.poisson_ratio": must be above -1 and at most 0.5`
  expect complaint(`across": 8`, each(`across": 9`, `across": 2`))
    == `"solver.patches_across": must be an even number from 4 to 16777216`
  expect complaint(`along": 32`, `along": 0`) == `"solver.patches_along": must be 1 to 16777216`
  expect complaint("0.4", each("1e999", `"NaN"`)).starts_with(`"load_cases[1].misalignment_mrad"`)
}

test "a misspelled field is refused, and not taken for a missing one" {
  expect complaint("misalignment_mrad", "misalignment").contains("misalignment")
}

test "names are printable, and differ" {
  expect complaint(`"log"`, `"straight"`) == `profiles: two are named "straight"`
  expect complaint(`"gust"`, `"rated"`) == `load_cases: two are named "rated"`
  expect complaint(`"log"`, each(`" "`, `"a\nb"`, `"a\tb"`, `"\u001b[2J"`))
    == `"profiles[1].name": must be one line of printable text`
}

test "a study needs a profile and a load case" {
  study = parse(study_json)
  expect parse(json.encode(Study { ..study, profiles: [] })) fails Invalid {
    message: "profiles: needs at least one",
  }

  expect parse(json.encode(Study { ..study, load_cases: [] })) fails Invalid {
    message: "load_cases: needs at least one",
  }
}

test "the parts have to fit together" {
  expect complaint(`"inner", "diameter_mm": 600`, `"outer", "diameter_mm": 50`)
    == "raceway: an outer raceway must be larger than the roller"
  expect complaint(`"type": "straight"`, `"type": "measured", "points": []`)
    == `profile "straight": its points must reach both ends of the roller, measuring from the middle`
}

test "a damaged study is read or refused, and never panics" (position: u16, new_byte: u8?) {
  var source = copy study_json.bytes
  at = Int(position) % source.size
  if new_byte is some(byte) { source[at] = byte } else { source.truncate(at) }
  _ = parse(source) catch e { expect not e.message.is_empty() }
}

fn complaint_about_maximum(value: Str) -> Text {
  complaint(`along": 32`, `along": 32, "max_patches_along": ` + value)
}

test "max_patches_along is a whole number from four times patches_along to 2^24" {
  expect complaint_about_maximum(each("128", "129", "16777216")) == "accepted"
  expect complaint_about_maximum(each("127", "32"))
    == "solver: max_patches_along must be at least four times patches_along"
  expect complaint_about_maximum(each("0", "-128", "16777217"))
    == `"solver.max_patches_along": must be from four times patches_along to 16777216`
  expect complaint_about_maximum(each("128.5", "1e99", `"128"`, "null", "true", "[128]"))
    .starts_with(`"solver.max_patches_along": `)
}

test "max_patches_along is at least 2,048 for the default patches_along" {
  expect complaint(`"patches_along": 32`, `"max_patches_along": 2048`) == "accepted"
  expect complaint(`"patches_along": 32`, `"max_patches_along": 2047`).contains("max_patches_along")
}

fn with_reference(value: Str) -> Text { `"gust", "reference": ` + value }

test "a load case is only for reference if it says so" {
  is_reference = each(true, false)
  study = parse(study_json.replace(`"gust"`, with_reference("{is_reference}")))
  expect study.load_cases.map(load_case => load_case.reference) == [false, is_reference]
}

test "any other value of reference is refused by its name" {
  value = each(`"yes"`, `"true"`, "1", "0", "null", "[true]", "\{}")
  expect complaint(`"gust"`, with_reference(value)).starts_with(`"load_cases[1].reference": `)
}

test "a study needs a load case that isn't for reference" {
  expect complaint(`"load_kn"`, `"reference": true, "load_kn"`)
    == "load_cases: needs at least one that isn't for reference"
}
