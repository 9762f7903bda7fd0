# Bearing roller contact pressure

A command that calculates the pressure between a bearing's roller and its raceway. It tries each
roller profile under each load case, draws pressure maps, and recommends the profile with the lowest
worst-case peak.

    stet build -o tmp/roller
    tmp/roller examples/wind-turbine.json --svg tmp/maps.svg

That prints a table and a map for each profile, and then the ranking:

    profile      worst peak  load case
    logarithmic    1944 MPa  storm gust
    end relief     2168 MPa  storm gust
    full crown     2189 MPa  storm gust
    chamfered      3185 MPa  storm gust  spike
    straight       7200 MPa  storm gust  edge peak

`--svg` is optional, and draws every case on one sheet. A study named `-` is read from standard
input. The exit code is 0 if a profile is recommended, 1 if none can be, 2 for bad input, and 3 if
output couldn't be written. A reader that closes its pipe early gives 141, as with any command. It's bad
input, and nothing is written, if `--svg` would replace the study or the file that the report is going
to, as in `--svg out > out`. `--svg /dev/stdout` prints the sheet and then the report.

The sheet's heading, legend, titles and captions are each written in full on one line, and the sheet
and its columns widen to fit, so a very long name makes a very wide sheet. A caption's letter is
allowed 5, 8 or 12 pixels if it's ASCII and otherwise 24, and a heading's half as much again. That's
enough for every letter in DejaVu Sans. A viewer that uses a wider font, or takes a wider letter from
another, may still run text together, and so may a tall stack of accents.

## A study
Start from [the example](examples/wind-turbine.json). Each field's name ends in its unit, and
positions are measured along the roller from its middle.

| Field | What it holds |
|-|-|
| `roller` | `diameter_mm`, `length_mm` (the part that can touch) and a `material` |
| `raceway` | A `material`, and a `shape` whose `type` is `flat`, or `inner` or `outer` with a `diameter_mm` |
| `material` | `youngs_modulus_gpa` and `poisson_ratio` |
| `profiles` | Each has a `name` and a `shape`, from the next table |
| `load_cases` | Each has a `name`, the `load_kn` on this roller, `misalignment_mrad` (0) and `reference` (`false`), which is described below. A positive misalignment loads the positive end |
| `solver` | Optional: `patches_along` (512), `patches_across` (64, and even), `max_iterations` (2000) and `max_patches_along` (none), which is described below |

| A profile's `type` | Its shape |
|-|-|
| `straight` | A plain cylinder |
| `crowned` | Arcs of `radius_mm`, tangent to a flat middle of `flat_length_mm` (0) |
| `logarithmic` | Lundberg's profile, which spreads `design_load_kn` evenly when aligned |
| `measured` | Straight lines through `points`, each with `at_mm` and `drop_um`, in order from end to end |

## A load case for reference only
To see a rare event without choosing the profile for it, mark its load case. Add this to the
example's `load_cases`:

    { "name": "emergency stop", "load_kn": 260, "misalignment_mrad": 1, "reference": true }

It's solved, refined and drawn like any other, and is called `emergency stop (reference)` in the
tables and on the sheet. The logarithmic profile has 3,053 MPa under it, but is still recommended for
its 1,944 MPa in the storm gust. A profile's worst case is the highest of those that aren't for
reference, so a study needs at least one of those. The sheet's scales take in every case.

**A reference case still has to converge and settle,** or its profile can't be recommended. Its
warnings are still shown in the ranking and the last line, so a mark there may not be the worst
case's. The profile's table says whose it is.

## Refining the grid
A peak can depend on the grid, and so can the recommendation. To refine each case until its peak
settles, give `max_patches_along`, from four times `patches_along` to 16,777,216. Add this to the
example:

    "solver": { "max_patches_along": 8192 },

That takes about 0.15 s. Its smooth profiles settle on 1,024 rows, and the other two never do:

    profile      worst peak  load case
    logarithmic    1944 MPa  storm gust
    end relief     2168 MPa  storm gust
    full crown     2189 MPa  storm gust
    chamfered      3862 MPa  storm gust  spike, unsettled
    straight      27900 MPa  storm gust  edge peak, unsettled

Each case is solved on `patches_along` rows, then on twice as many, and so on, never beyond the
maximum. A doubling is steady if the peak changes by at most 1% of its new value.
- A case settles, and stops, on the first grid that has no warning and follows a steady doubling.
- On the last grid allowed, it also settles if `spike` is its only warning and the last two doublings
  were steady. It keeps that warning.
- A case that doesn't converge on some grid stops there, and has failed.
- Any other case is `unsettled`, and a line under its table gives its peak on every grid.

A case's numbers and maps are those of the grid that it ended on, whose rows are in the column `along`
and in its caption on the sheet. **A profile with an unsettled case is never recommended,** even if
that case isn't its worst. It's ranked after those that settled, and before any that failed.

Refining has limits:
- **A burr that's narrower than the last grid's patches can still settle too low.** The full crown
  with a burr 2 µm high and 8 µm long settles at 1,817 MPa under the rated wind, with a `spike`
  warning, if the maximum is 4,096. On 32,768 rows it has over 20,000 MPa.
- **A rough trace may never settle,** since each grid finds more of its roughness. A scratched or
  burred one keeps its `spike`, so it can only settle on the last grid.
- A case that doesn't settle goes all the way to the maximum, so raise that a little at a time. The
  example takes 0.5 s up to 16,384 rows, 5 s up to 32,768, and 25 s and 760 MB up to 65,536.

## How it works, and how far to trust it
Both bodies are frictionless elastic half-spaces, so there's no yielding, oil film, skew or softening
at the roller's end faces. The influence of every patch on every other (Love's solution) is applied
by a SIMD Fourier transform along the roller and a SIMD cosine transform across it. Preconditioned
conjugate gradients adjust which patches touch, usually in under ten steps. Those run mostly in single
precision, and each answer is then checked in double precision. A plainer, slower solver takes over
any case that they don't settle.

**A peak marked `edge peak`, `spike` or `coarse` depends on the grid, and may be too low.** At a sharp
end or a corner the elastic peak is infinite. On a grid of 8,192 by 256 patches, the example's
straight roller goes from 7,200 to 27,905 MPa, while its three smooth profiles move by 1 MPa at most.
The marks are estimates, and include a measured burr that falls between the grid's rows. **If the
recommended profile has one, refine the grid with `max_patches_along`:** the ranking may change.

Unless its profile is `logarithmic`, a case has `edge peak` whenever an end row has any pressure. A
finer grid clears that mark if the contact stops just short of the end. A logarithmic profile's case
has it when an end row's highest pressure is over 90% of the case's peak, as near its design load.

A `measured` profile has `spike` if its trace is hollow anywhere in the contact: **over 0.02 µm below
the straight line between the places 0.1 mm to either side.** A scratch is hollow, and so are the feet
of a burr, while a clean crown or chamfer never is. The rule reads the trace's own points, so it finds
the same damage on every grid, and refining never clears it. It errs toward warning, and also marks
roughness, noise or rounding of that size. It can still miss:
- a scratch under 0.02 µm deep or a burr under 0.04 µm high, though a very short one can add hundreds
  of MPa
- a long, gentle one, such as a burr 0.1 µm high and 0.5 mm long, which the grid has to find
- one on a corner or a very tight crown, if that bulges by more than the damage is hollow
- a ripple that repeats exactly every 0.1 mm, and anything between the trace's points

On four cores with AVX-512, the example's 15 cases of 32,768 patches take under 0.01 s. A sweep of
480 cases of 65,536 patches takes about 0.15 s and 37 MB with its sheet. Fifteen cases of half a
million patches take about 0.06 s and 80 MB, or of two million 0.5 s and 300 MB. With only AVX2 they
take about twice as long. `bench/time.py tmp/roller tmp/bench` times a build.

On fine grids the quick search can stall, and a case then takes from seconds to minutes. The size at
which that begins depends on the case. A logarithmic profile for 140 kN, under the example's storm
gust, takes 0.03 s on 8,192 rows, but 2 s on 16,384 and 6 s on 32,768.

## What's proved, checked and tested
The proofs are about runs that end without a panic, and about the computer's own arithmetic. They're
also about the pressures on a grid. **Nothing proves that a peak is close to the real roller's, even
if it has settled and has no warning.**

**Proved**
- Each profile has one result for each load case.
- A case that converged, settled or not, passed the first three checks below, for the profile, load
  and tilt that it's listed under. Its grid is the size that the study asked for, or has more rows up
  to `max_patches_along`. Its outermost columns have no pressure, so the grid doesn't cut it off.
- Its peak is its highest patch pressure. Every patch is counted exactly once: as touching if it has
  pressure, and otherwise as clear.
- If it has pressure on an end row, it has `edge peak`, unless its profile is logarithmic. Then it
  has one if that pressure is over 90% of its peak.
- A settled peak is within 1% of the peak on half as many rows, in a solution that passed the same
  checks. It has no warning, or just `spike` on the last grid allowed.
- A case is only unsettled on that last grid, and never without `max_patches_along`.
- A profile's worst case has the highest peak of its cases that aren't for reference, and is never a
  reference case. A study with nothing but reference cases is refused.
- A profile is never recommended if any of its cases failed to converge or is unsettled, even a
  reference case. Of the other profiles, the one with the lowest worst-case peak is recommended, or
  the first if they tie.
- The ranking has one row for each profile, and starts with any recommended one. Those that could be
  recommended lead, and those with an unsettled case follow, each from the lowest worst-case peak up.
  Those with a failed case are last.
- The report's last line names the recommended profile and its worst-case peak, or says that there's
  none. If any of that profile's cases has a warning, the line says that the peak may be too low.
- Apart from `--help`, an exit code of 0 or 1 means that the whole report was written for the study
  that was read, and 0 that it recommends a profile. The sheet is drawn from the same results.
- A map's cells don't hide a peak. Every patch is under some cell, and each cell is shaded for at least
  the pressure of every patch under it (on the sheet, to about seven digits). More pressure never gets
  a lower shade, and the top of the scale gets the highest. The choice of that scale, the colors and
  writing the maps out are only tested.

**Checked on every case as it runs.** A case that fails one of these hasn't converged. It's proved
that no result can skip the first three, and the fourth is only tested.
- No pressure is negative.
- The pressure adds up to the case's load, within one part in a billion.
- The surfaces meet wherever there's pressure and overlap at no patch, within a millionth of the
  largest deflection, and that margin isn't lost in rounding. The proof trusts the deflections that
  the transforms give.
- Those deflections agree with a direct sum over every patch, which uses no transform, at two places:
  the center line's peak and the corner that's farthest from it. Both start from the same values of
  Love's solution.

**Only tested**
- The transforms agree with a plain sum of Love's solution: over every pair of patches on small grids,
  and from a few loaded patches to all the rest on full-sized ones.
- The solvers converge, and agree with Hertz for a ball, an ellipse and a line, and with Lundberg. A
  program in which every case failed would meet all the proofs.
- The quick search comes to the same grid and pressures as the plain solver, so the grid isn't left
  too wide for the contact.
- A case ends the same way in a study as it does alone, and a failure is listed under its own case.
- Marking a case as reference changes no number in any profile's table.
- A refined case stops on the first grid that settles or fails it, and a spike needs two steady
  doublings. Its results are just those of a study with that `patches_along`.
- Reading a study, the profiles' shapes, the bearing's stiffness and radius, and the patches' sizes
  and places. The proofs use these as they are.
- A scratch or burr on a crown gets `spike` wherever it falls in the contact and among the rows, if
  it's 10 µm to 0.5 mm long, and at least 0.1 µm and a 2,000th of that in size. A clean trace of a
  crown has no warning.
- Which other peaks get a warning. `slow/refine.sh` tries 5,200 cases with crowns, corners, roughness,
  burrs, and logarithmic profiles near their design loads. Among those, a peak with no warning on the
  default grid rises by at most 5% on 16 times as many rows. That doesn't hold for every profile.
- No step of the plain solver raises the energy, so it doesn't circle.
- `--svg` doesn't replace a file that holds the study, even if that was piped in, or the file that
  standard output is redirected to (but not one beyond a pipe). It's proved that nothing is saved
  until both have been checked.
- The rest of the report: the tables of cases, the marks there and in the ranking, which warnings the
  last line names, the lines for unsettled cases, which case a terminal map shows, and how the columns
  line up.
- No text on the sheet is shortened, leaves it, or lies over other text or a panel. `test/sheet.py`
  measures that in DejaVu Sans, and is skipped where that font isn't installed.
- The rest of the sheet: its charts and captions, and where each panel goes.
