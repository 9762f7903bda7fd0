# Bearing roller contact pressure

A roller in a wind turbine's bearing can fail early when pressure gathers at its ends. This command
helps an engineer choose the roller's *profile*, which is its shape along its length. It calculates
the pressure between the roller and its raceway for each profile under each load, draws pressure
maps, and recommends the profile with the lowest worst-case peak.

## Running a study
A *study* is a JSON file that describes one bearing, the profiles to compare, and the *load cases* to
try them under. A load case is one load with one misalignment. From the project's top folder, build
the command and run [the example study](examples/wind-turbine.json), which has five profiles and three
load cases:

    stet build -o tmp/roller
    tmp/roller examples/wind-turbine.json --svg tmp/maps.svg

That prints a report. Each profile gets a table with a line for each load case, and a map of its worst
one. This is one of the tables:

    == logarithmic ==
    load case   load  tilt  peak     at  width  approach  touching    clear
                  kN  mrad   MPa     mm     mm        µm   patches  patches
    idling        15  -0.2   795  -10.4   0.63      11.9     16346    16422
    rated wind    80     0  1443   -0.1   1.15      41.9     24888     7880
    storm gust   140   0.5  1944   26.3   1.57      64.2     25234     7534

Each line is a *case*: one profile under one load case. To solve it, the command divides the contact
into a *grid* of small patches, in *rows* that follow each other along the roller and *columns* that
lie side by side across it. `peak` is the highest pressure on any patch, and `at` is how far that is
from the roller's middle. `width` is the contact's greatest width, and `approach` is how far the two
bodies have moved together. The last two numbers count the patches that touch and those that don't.

The report ends with the ranking and the recommendation:

    == Ranking ==
    profile      worst peak  load case
    logarithmic    1944 MPa  storm gust
    end relief     2168 MPa  storm gust
    full crown     2189 MPa  storm gust
    chamfered      3185 MPa  storm gust  spike
    straight       7200 MPa  storm gust  edge peak

    edge peak: pressure climbs into an end of the roller, and will be higher there on a finer grid.
    spike: a peak is too narrow for the grid, as at a corner or a burr in the profile.

    Recommended: logarithmic, with a worst-case peak of 1944 MPa.

`spike` and `edge peak` are [warnings](#warnings) that a peak may be too low. If no pressures can be
found that solve a case, it has *failed to converge*, and its profile is ruled out.

`--svg` is optional, and draws every case's map on one *sheet*. It won't replace the study or the file
that the report is going to, so `--svg out > out` is refused, and nothing is written.
`--svg /dev/stdout` prints the sheet and then the report. A study named `-` is read from standard input.

| Exit code | What it means |
|-|-|
| 0 | A profile is recommended. |
| 1 | No profile can be recommended. |
| 2 | The input is bad, or the sheet's file was refused. |
| 3 | The report or the sheet couldn't be written. |
| 102 | Memory ran out. |
| 141 | The report's reader closed its pipe early, as with any command. |

## Writing a study
Start from a copy of the example. A field's name ends in its unit, if it has one, and positions are measured
along the roller from its middle. A value in parentheses is the default.

| Field | What it holds |
|-|-|
| `roller` | `diameter_mm`, `length_mm` (the part that can touch) and a `material` |
| `raceway` | A `material`, and a `shape` whose `type` is `flat`, or `inner` or `outer` with a `diameter_mm` |
| `material` | `youngs_modulus_gpa` and `poisson_ratio` |
| `profiles` | Each has a `name` and a `shape`, from the next table |
| `load_cases` | Each has a `name`, the `load_kn` on this roller, `misalignment_mrad` (0) and [`reference`](#a-load-case-for-reference-only) (`false`). A positive misalignment loads the positive end |
| `solver` | Optional: the grid's rows as `patches_along` (512) and its columns as `patches_across` (64, and even), `max_iterations` (2000) and [`max_patches_along`](#refining-the-grid) (none) |

| A profile's `type` | Its shape |
|-|-|
| `straight` | A plain cylinder |
| `crowned` | Arcs of `radius_mm`, tangent to a flat middle of `flat_length_mm` (0) |
| `logarithmic` | Lundberg's profile, which spreads `design_load_kn` evenly when aligned |
| `measured` | Straight lines through `points`, each with `at_mm` and `drop_um`, in order from end to end |

## Warnings
**A peak with a warning depends on the grid, and may be too low.** At a sharp end or a corner the
elastic peak is infinite. On a grid of 8,192 by 256 patches, the example's straight roller goes from
7,200 to 27,905 MPa, while its three smooth profiles move by 1 MPa at most.

- **`edge peak`** means that the first or last row has pressure on it. A finer grid clears the warning
  if the contact stops just short of the end. A `logarithmic` profile has no sharp end, so a little
  pressure there is allowed. It gets the warning if an end row's highest pressure is over 90% of the
  case's peak, as happens near its design load, or if the pressure climbs into an end.
- **`spike`** means that a peak is too narrow for the grid, as at a corner or at a burr that falls
  between two rows. A `measured` profile also gets it if its trace is *hollow* anywhere in the contact:
  over 0.02 µm below the straight line between the places 0.1 mm to either side. A scratch is hollow,
  and so are the feet of a burr, while a clean crown or chamfer never is. That rule reads the trace's
  own points, so it finds the same damage on every grid.
- **`coarse`** means that under 8 rows or columns touch.

A profile's line in the ranking has the warnings of all its cases. A peak with a warning is ranked as
it was calculated, so its profile can still be recommended, and the last line then repeats the
warning. **If it does, refine the grid,** since the ranking may change.

## Refining the grid
To solve each case on more and more rows until its peak *settles*, give `max_patches_along`, from four
times `patches_along` to 16,777,216. Add this line to the example, just above `"profiles"`:

    "solver": { "max_patches_along": 8192 },

Its smooth profiles then settle on 1,024 rows, and the other two never do:

    profile      worst peak  load case
    logarithmic    1944 MPa  storm gust
    end relief     2168 MPa  storm gust
    full crown     2189 MPa  storm gust
    chamfered      3862 MPa  storm gust  spike, unsettled
    straight      27900 MPa  storm gust  edge peak, unsettled

Each case is solved on `patches_along` rows, then on twice as many, and so on, never beyond the
maximum. A doubling is steady if the peak changes by at most 1% of its new value.
- A case settles, and stops, on the first grid that has no warning and follows a steady doubling.
- On the last grid allowed, it also settles if `spike` is its only warning and the last two doublings
  were steady. It keeps that warning.
- A case that doesn't converge on some grid stops there, and has failed.
- Any other case is `unsettled`, and a line under its table gives its peak on every grid.

A case's numbers and maps are those of the grid that it ended on, whose rows are in the column `along`
and in its caption on the sheet. **A profile with an unsettled case is never recommended,** even if
that case isn't its worst. It's ranked after those that settled, and before any that failed.

## A load case for reference only
To see a rare event without choosing the profile for it, mark its load case. Add this line at the top
of the example's `load_cases`:

    { "name": "emergency stop", "load_kn": 260, "misalignment_mrad": 1, "reference": true },

It's solved, refined and drawn like any other, and is called `emergency stop (reference)` in the
tables and on the sheet. The logarithmic profile has 3,053 MPa under it, but is still recommended for
its 1,944 MPa in the storm gust. A profile's worst case is the highest of those that aren't for
reference, so a study needs at least one of those. The sheet's scales take in every case.

**A reference case still has to converge and settle,** or its profile can't be recommended. Its
warnings are still shown in the ranking and the last line, so a warning there may not be the worst
case's. The profile's table says whose it is.

## How it works
The command works out how the pressure on every patch deflects every other (Love's solution), by a
SIMD Fourier transform along the roller and a SIMD cosine transform across it. A *quick search*, by
preconditioned conjugate gradients, adjusts which patches touch, usually in under ten steps. It runs
mostly in single precision, and each answer is then checked in double precision. A slower *plain
solver* takes over any case that the search can't solve.

On four cores with AVX-512, the example's 15 cases of 32,768 patches take under 0.01 s, or about 0.15 s
when they're refined as above. A sweep of 480 cases of 65,536 patches takes about 0.15 s and 37 MB with
its sheet. Fifteen cases of half a million patches take about 0.06 s and 80 MB, or of two million 0.5 s
and 300 MB. With only AVX2 they take about twice as long.

## Limits
**Of the results**
- Both bodies are frictionless elastic half-spaces, so there's no yielding, oil film, skew or softening
  at the roller's end faces.
- The warnings are estimates. The rule for a hollow errs toward warning, and also marks roughness,
  noise or rounding of 0.02 µm. It can still miss:
  - a scratch under 0.02 µm deep or a burr under 0.04 µm high, though a very short one can add hundreds
    of MPa
  - a long, gentle one, such as a burr 0.1 µm high and 0.5 mm long, which the grid has to find
  - one on a corner or a very tight crown, if that bulges by more than the damage is hollow
  - a ripple that repeats exactly every 0.1 mm, and anything between the trace's points
- A burr that's narrower than the last grid's patches can still settle too low. The full crown with a
  burr 2 µm high and 8 µm long settles at 1,817 MPa under the rated wind, with a `spike` warning, if the
  maximum is 4,096. On 32,768 rows it has over 20,000 MPa.
- A rough trace may never settle, since each grid finds more of its roughness. A scratched or burred
  one keeps its `spike`, so it can only settle on the last grid.
- Rounding can decide between two profiles whose peaks should be equal, such as one trace measured
  from two different zeros. The first is only sure to win if the peaks tie to the last digit.

**Of time and memory**
- Grids with thousands of patches across are far slower than the timings above suggest. The example
  takes about 30 s on 1,024 by 2,048 patches, and nearly three minutes on 512 by 4,096, though both
  have two million.
- On many rows the quick search can stall, and a case then takes from seconds to minutes. The size at
  which that begins depends on the case. A logarithmic profile for 140 kN, under the example's storm
  gust, takes 0.03 s on 8,192 rows, but 2 s on 16,384 and 6 s on 32,768.
- A case that doesn't settle goes all the way to `max_patches_along`, and nothing is printed meanwhile,
  so raise that a little at a time. The example takes 0.5 s up to 16,384 rows, 5 s up to 32,768, and
  25 s and 760 MB up to 65,536.
- A grid that's allowed may not fit in memory. On 65,536 by 65,536 patches, the command stops with "The
  program ran out of memory" and exit code 102.

**Of the sheet**
- A study that's edited on its way through a pipe isn't protected from `--svg`, since a piped study is
  only known by its bytes. `sed s/140/141/ a.json | tmp/roller - --svg a.json` replaces a.json with the
  sheet. Nor is a report's file protected if it's beyond a pipe, as in `--svg out | tee out`.
- The sheet's heading, legend, titles and captions are each written in full on one line, and the sheet
  widens to fit, so a very long name makes a very wide sheet.
- A caption's letter is allowed 5, 8 or 12 pixels if it's ASCII and otherwise 24, and a heading's half
  as much again. That's enough for every letter in DejaVu Sans. A viewer that uses a wider font, or
  takes a wider letter from another, may still run text together, and so may a tall stack of accents.

## What's proved, checked and tested
The proofs are about runs that end without a panic, and about the computer's own arithmetic. They're
also about the pressures on a grid. **Nothing proves that a peak is close to the real roller's, even
if it has settled and has no warning.**

### Proved
- Each profile has one result for each load case.
- A case that converged, settled or not, passed the first three checks below, for the profile, load
  and tilt that it's listed under. Its grid is the size that the study asked for, or has more rows up
  to `max_patches_along`. Its outermost columns have no pressure, so the grid doesn't cut it off.
- Its peak is its highest patch pressure. Every patch is counted exactly once: as touching if it has
  pressure, and otherwise as clear.
- If it has pressure on an end row, it has `edge peak`, unless its profile is logarithmic. Then it
  has one if that pressure is over 90% of its peak.
- A settled peak is within 1% of the peak on half as many rows, in a solution that passed the same
  checks. It has no warning, or just `spike` on the last grid allowed.
- A case is only unsettled on that last grid, and never without `max_patches_along`.
- A profile's worst case has the highest peak of its cases that aren't for reference, and is never a
  reference case. A study with nothing but reference cases is refused.
- A profile is never recommended if any of its cases failed to converge or is unsettled, even a
  reference case. Of the other profiles, the one with the lowest worst-case peak is recommended, or
  the first if they tie.
- The ranking has one line for each profile, and starts with any recommended one. Those that could be
  recommended lead, and those with an unsettled case follow, each from the lowest worst-case peak up.
  Those with a failed case are last.
- The report's last line names the recommended profile and its worst-case peak, or says that there's
  none. If any of that profile's cases has a warning, the line says that the peak may be too low.
- Apart from `--help`, an exit code of 0 or 1 means that the whole report was written for the study
  that was read, and 0 that it recommends a profile. The sheet is drawn from the same results.
- A map's cells don't hide a peak. Every patch is under some cell, and each cell is shaded for at least
  the pressure of every patch under it (on the sheet, to about seven digits). More pressure never gets
  a lower shade, and the top of the scale gets the highest. The choice of that scale, the colors and
  writing the maps out are only tested.

### Checked on every case as it runs
A case that fails one of these checks hasn't converged. It's proved that no result can skip the first
three, and the fourth is only tested.
- No pressure is negative.
- The pressure adds up to the case's load, within one part in a billion.
- The surfaces meet wherever there's pressure and overlap at no patch, within a millionth of the
  largest deflection, and that margin isn't lost in rounding. The proof trusts the deflections that
  the transforms give.
- Those deflections agree with a direct sum over every patch, which uses no transform, at two places:
  the center line's peak and the corner that's farthest from it. Both start from the same values of
  Love's solution.

### Only tested
- The transforms agree with a plain sum of Love's solution: over every pair of patches on small grids,
  and from a few loaded patches to all the rest on full-sized ones.
- The solvers converge, and agree with Hertz for a ball, an ellipse and a line, and with Lundberg. A
  program in which every case failed would meet all the proofs.
- The quick search comes to the same grid and pressures as the plain solver, so the grid isn't left
  too wide for the contact.
- No step of the plain solver raises the energy, so it doesn't circle.
- A case ends the same way in a study as it does alone, and a failure is listed under its own case.
- Marking a case as reference changes no number in any profile's table.
- A refined case stops on the first grid that settles or fails it, and a spike needs two steady
  doublings. Its results are just those of a study with that `patches_along`.
- The study is read correctly, and the profiles' shapes, the bearing's stiffness and radius, and the
  patches' sizes and places are right. The proofs use these as they are.
- A scratch or burr on a crown gets `spike` wherever it falls in the contact and among the rows, if
  it's 10 µm to 0.5 mm long, and at least 0.1 µm and a 2,000th of that in size. A clean trace of a
  crown has no warning.
- Other doubtful peaks get a warning. `slow/refine.sh` tries 5,200 cases with crowns, corners,
  roughness, burrs, and logarithmic profiles near their design loads. Among those, a peak with no
  warning on the default grid rises by at most 5% on 16 times as many rows. That doesn't hold for
  every profile.
- `--svg` doesn't replace a file that holds the study, even if that was piped in unchanged, or the
  file that standard output is redirected to. It's proved that nothing is saved until both have been
  checked.
- The rest of the report is right: the tables of cases, the warnings there and in the ranking, which
  warnings the last line names, the lines for unsettled cases, which case a terminal map shows, and
  how the columns line up.
- No text on the sheet is shortened, leaves it, or lies over other text or a panel. `test/sheet.py`
  measures that in DejaVu Sans, and is skipped where that font isn't installed.
- The sheet's charts and captions are right, and each panel is in its place.

## Working on the program
`stet prove --thorough` checks the proofs, and `stet test --thorough --scripts` runs the tests.
`bench/time.py tmp/roller tmp/bench` times a build. [NOTES.md](NOTES.md) has the rules that must always
hold, and the finer points of the program's behavior.

The code is in src/, and each file begins by saying what it's for. `main` reads a `study` and passes
it to `analysis`, which solves each `problem`, in `batches` or by `refinement`. `search` or `solver`
proposes a case's pressures, `contact` checks them, and `caveat` adds the warnings. Then `ranking`,
`report` and `drawing` read each case's `outcome`.
