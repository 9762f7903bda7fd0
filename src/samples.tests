// Values that several modules' tests use.
import math
import ./bearing { Bearing, Material, Raceway, RacewayShape, Ring, Roller }
import ./caveat { Clues }
import ./contact { Contact, Pressure }
import ./damage { Squeeze, undamaged }
import ./grid { Grid }
import ./influence { Influence }
import ./layout
import ./outcome { Outcome }
import ./profile { Crown, Logarithmic, Measured, Point, Shape }
import ./study { LoadCase, Profile, Settings, Study }
import ./summary { Summary }

// --- Bearings and profiles

pub const steel = Material { youngs_modulus_gpa: 210.0, poisson_ratio: 0.3 }
pub const steel_on_steel_mpa = 210_000.0 / (2.0 * 0.91)

// A steel roller that's 50 mm across and 80 mm long.
pub fn bearing_on(shape: RacewayShape) -> Bearing {
  Bearing {
    roller: Roller { diameter_mm: 50.0, length_mm: 80.0, material: steel },
    raceway: Raceway { shape, material: steel },
  }
}

// A measured shape through these points, each a position in mm and a drop in µm.
pub fn through(points: [(F64, F64)]) -> Shape {
  :measured(Measured { points: points.map(((at_mm, drop_um)) => Point { at_mm, drop_um }) })
}

pub fn crown(radius_mm: F64) -> Profile {
  Profile { name: "crown {radius_mm}", shape: :crowned(Crown { radius_mm }) }
}

pub fn logarithmic(design_load_kn: F64) -> Profile {
  Profile { name: "log {design_load_kn}", shape: :logarithmic(Logarithmic { design_load_kn }) }
}

// --- Load cases

pub const rated_wind = LoadCase { name: "rated wind", load_kn: 80.0, misalignment_mrad: 0.2 }
pub const gust = LoadCase { name: "gust", load_kn: 140.0, misalignment_mrad: 0.5 }
pub const storm_gust = LoadCase { ..gust, name: "storm gust" }

pub const emergency_stop = LoadCase {
  name: "emergency stop",
  load_kn: 260.0,
  misalignment_mrad: 1.0,
}

pub fn for_reference(load_case: LoadCase) -> LoadCase { LoadCase { ..load_case, reference: true } }

// --- Studies

// A study of the example's bearing.
pub fn study_of(profiles: List<Profile>, load_cases: List<LoadCase>, solver: Settings) -> Study {
  example = bearing_on(:inner(Ring { diameter_mm: 600.0 }))
  Study { roller: example.roller, raceway: example.raceway, profiles, load_cases, solver }
}

// A study whose grid is coarse enough for quick tests.
pub const study_json = """
  \{
    "roller": \{
      "diameter_mm": 50, "length_mm": 80,
      "material": \{"youngs_modulus_gpa": 210, "poisson_ratio": 0.3}
    },
    "raceway": \{
      "shape": \{"type": "inner", "diameter_mm": 600},
      "material": \{"youngs_modulus_gpa": 205, "poisson_ratio": 0.29}
    },
    "profiles": [
      \{"name": "straight", "shape": \{"type": "straight"}},
      \{"name": "log", "shape": \{"type": "logarithmic", "design_load_kn": 150}}
    ],
    "load_cases": [
      \{"name": "rated", "load_kn": 60},
      \{"name": "gust", "load_kn": 90, "misalignment_mrad": 0.4}
    ],
    "solver": \{"patches_along": 32, "patches_across": 8}
  }
  """

pub const refined_study_json =
  study_json.replace(`"patches_along"`, `"max_patches_along": 128, "patches_along"`)

// Makes one of a study's load cases a reference case.
pub fn with_reference_case(source: Str, name: Str) -> Text {
  source.replace("\"{name}\"", "\"{name}\", \"reference\": true")
}

// The same study under other load cases, each a load in kN and a tilt in mrad.
pub fn study_under(loads: [(F64, F64)]) -> Study {
  load_cases = loads.map(((load_kn, tilt)) => LoadCase {
    name: "{load_kn} kN",
    load_kn,
    misalignment_mrad: tilt,
  })

  Study { ..study.parse(study_json), load_cases }
}

// --- Results

// Checks pressures against any separations. Both are half grids.
pub fn check_on(influence: Influence, separations: [F64], load: F64, half: [F64]) -> Contact {
  contact.check(
    influence,
    load,
    half,
    (column, row) => separations[column * influence.grid.rows + row],
  )
}

// Makes a contact with exactly these pressures, row by row from the center line outward, by
// shaping the surfaces to suit them. Each patch is 1 mm square.
pub fn contact_with(by_rows: [F64], half_columns: Int = 1) -> Contact {
  rows = by_rows.size / half_columns
  half = List.filled_by(by_rows.size, i => by_rows[i % rows * half_columns + i / rows])
  grid = Grid { rows, half_columns, length: F64(rows), half_width: F64(half_columns) }
  influence = Influence(grid, steel_on_steel_mpa)
  var deflections = List.filled(half.size, 0.0)
  influence.deflect(half, edit deflections)
  separations = deflections.map(deflection => -deflection)
  check_on(influence, separations, 2.0 * math.sum(half), half) catch flaw {
    panic("the sample contact isn't valid: {flaw}")
  }
}

// The summary of that contact, if its profile is straight.
pub fn summary_with(by_rows: [F64], half_columns: Int = 1) -> Summary {
  solved = contact_with(by_rows, half_columns)
  squeeze = Squeeze {
    separations: List.filled(solved.grid.rows, 0.0),
    approach: solved.approach,
    modulus: steel_on_steel_mpa,
    patch_length: solved.grid.patch_length(),
  }

  Summary(solved, layout.panel_width, Clues { shape: :straight, damage: undamaged, squeeze })
}

// An unsettled case with these peaks, which ended on a grid of one row.
pub fn unsettled_with(peaks: List<Pressure>) -> Outcome {
  :unsettled(summary_with([peaks[peaks.size - 1]]), peaks)
}

fn Summary.sheet_lines(self) -> List<List<F64>> {
  var lines = List.filled(@grid.columns(), List.filled(@strips.cells, 0.0))
  for i, edit line in lines { @strips.fill_line(i, @grid.columns(), edit line) }
  lines
}

// A summary has a field that only proofs can read, and so has no `==`. This compares all the rest.
pub fn are_same_outcome(one: Outcome, other: Outcome) -> Bool {
  match (one, other) {
    (:failed(a, a_rows), :failed(b, b_rows)) => a == b and a_rows == b_rows
    (:accepted(a), :accepted(b)) => (a.grid, a.load, a.approach, a.peak)
        == (b.grid, b.load, b.approach, b.peak)
      and (a.peak_position, a.reach) == (b.peak_position, b.reach)
      and (a.touching, a.clear) == (b.touching, b.clear)
      and a.caveats == b.caveats
      and a.terminal_map == b.terminal_map
      and a.sheet_lines() == b.sheet_lines()
    (:unsettled(a, a_peaks), :unsettled(b, b_peaks)) =>
      a_peaks == b_peaks and are_same_outcome(:accepted(a), :accepted(b))
    else => false
  }
}
