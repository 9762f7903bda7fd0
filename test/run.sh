#!/bin/sh
# Tests the output and exit codes of the built program, $PROGRAM. It runs in an empty folder.
set -eu

# Runs a command, saves what it prints in the files out and err, and checks its exit code.
expect_exit() {
  expected_code=$1
  shift
  code=0
  "$@" > out 2> err || code=$?
  if [ "$code" != "$expected_code" ]; then
    echo "$*: expected exit code $expected_code, but got $code: $(cat err)"
    exit 1
  fi
}

expect_text() {
  grep -qF -- "$2" "$1" || { echo "expected '$2' in $1, but got: $(cat "$1")"; exit 1; }
}

# Runs a command with its standard output in the file that's named first.
reporting_to() {
  report=$1
  shift
  "$@" > "$report"
}

example="$(dirname "$0")/../examples/wind-turbine.json"
expect_exit 0 "$PROGRAM" "$example"
expect_text out 'Recommended: logarithmic'

sed 's/"profiles"/"solver": {"max_patches_along": 8192}, &/' "$example" > refined.json
expect_exit 0 "$PROGRAM" refined.json --svg refined.svg
expect_text out 'Recommended: logarithmic'
expect_text refined.svg '8192 rows, unsettled'

expect_exit 2 "$PROGRAM" missing
expect_text err 'no such file or folder'

cp "$example" study.json
expect_exit 2 "$PROGRAM" - --svg study.json < study.json
cmp study.json "$example"

expect_exit 2 reporting_to both.txt "$PROGRAM" "$example" --svg both.txt
expect_text err 'is where the report is going'
[ ! -s both.txt ]

expect_exit 0 "$PROGRAM" --help
expect_text out usage

# The quick search stalls on this burr, so it's up to the plain solver.
steel='"material": {"youngs_modulus_gpa": 210, "poisson_ratio": 0.3}'
cat > burr.json <<END
{
  "roller": {"diameter_mm": 50, "length_mm": 80, $steel},
  "raceway": {"shape": {"type": "inner", "diameter_mm": 600}, $steel},
  "profiles": [{"name": "burr", "shape": {"type": "measured", "points": [
    {"at_mm": -40, "drop_um": 0}, {"at_mm": -0.05, "drop_um": 0}, {"at_mm": 0, "drop_um": -50},
    {"at_mm": 0.05, "drop_um": 0}, {"at_mm": 40, "drop_um": 0}
  ]}}],
  "load_cases": [{"name": "light", "load_kn": 2}],
  "solver": {"patches_along": 4096, "patches_across": 16}
}
END
expect_exit 0 "$PROGRAM" burr.json
