// What the engineer supplies: one bearing, the profiles to compare, and the loads to try them
// under.
import json { Json }
import ./bearing { Bearing, Finite, Positive, Raceway, Roller }
import ./grid { Count }
import ./profile { Shape }

fn is_name(text: Str) -> Bool {
  not text.is_blank()
    and not text.char_list().any(char => char.is_unsafe_to_print() or char is '\t' | '\n')
}

pub type Name = Text where is_name(it), "must be one line of printable text"

pub data Profile is Json { name: Name, shape: Shape }

pub data LoadCase is Json {
  name: Name,
  load_kn: Positive,
  // A positive one presses harder on the end where positions are positive.
  misalignment_mrad: Finite = 0.0,
  // A reference case is solved and shown, but is never a profile's worst case.
  reference: Bool = false,
}

// The grid is symmetric, and its outermost column on each side has to stay clear.
pub type Columns = Int
  where 4 <= it <= 1 << 24 and it % 2 == 0, "must be an even number from 4 to 16777216"

pub type Iterations = Int where 1 <= it <= 1 << 56

// `parse` checks that it leaves room for two doublings of `patches_along`.
pub type MostRows = Int
  where 4 <= it <= 1 << 24, "must be from four times patches_along to 16777216"

pub data Settings {
  patches_along: Count = 512,
  patches_across: Columns = 64,
  max_iterations: Iterations = 2000,
  max_patches_along: MostRows? = none,
}

pub Settings is Json { null_is_none = false }

pub data Study is Json {
  roller: Roller,
  raceway: Raceway,
  profiles: List<Profile>,
  load_cases: List<LoadCase>,
  solver: Settings = Settings {},
}

pub data Invalid { message: Text }

pub fn Study.bearing(self) -> Bearing { Bearing { roller: @roller, raceway: @raceway } }

pub fn Study.is_refined(self) -> Bool { @solver.max_patches_along is not none }

// In N.
pub fn LoadCase.load(self) -> F64 { 1000.0 * @load_kn }

// What the case is called in the tables and in the sheet's captions.
pub fn LoadCase.label(self) -> Text {
  if @reference { "{@name} (reference)" } else { @name }
}

fn check_names(field: Str, names: [Name]) {
  if names.is_empty() { fail Invalid { message: "{field}: needs at least one" } }
  var seen = Set<Text>()
  for name in names {
    if seen.has(name) {
      fail Invalid { message: "{field}: two are named \"{name}\"" }
    }

    seen.add(name)
  }
}

// Reads a study from JSON, or fails with Invalid.
pub fn parse(source: [u8]) -> Study {
  // There's always a load case to rank the profiles on.
  claim if succeeds {
    any load_case in result.load_cases { not load_case.reference }
  }

  study = json.decode_strict<Study>(source) catch e { fail Invalid { message: "{e}" } }
  check_names("profiles", study.profiles.map(profile => profile.name))
  check_names("load_cases", study.load_cases.map(load_case => load_case.name))
  if study.load_cases.all(load_case => load_case.reference) {
    fail Invalid { message: "load_cases: needs at least one that isn't for reference" }
  }

  if study.raceway.shape is :outer(ring) and ring.diameter_mm <= study.roller.diameter_mm {
    fail Invalid { message: "raceway: an outer raceway must be larger than the roller" }
  }

  if study.solver.max_patches_along is some(most) and most < 4 * study.solver.patches_along {
    fail Invalid { message: "solver: max_patches_along must be at least four times patches_along" }
  }

  for profile in study.profiles {
    if profile.shape.misfit(study.roller.length_mm) is some(misfit) {
      fail Invalid { message: "profile \"{profile.name}\": {misfit.message}" }
    }
  }

  study
}
