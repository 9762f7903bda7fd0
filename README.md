# Bearing roller contact pressure

A command that calculates the pressure between a bearing's roller and its raceway. It tries each
roller profile under each load case, draws pressure maps, and recommends the profile with the lowest
worst-case peak.

    stet build -o tmp/roller
    tmp/roller examples/wind-turbine.json --svg tmp/maps.svg

That prints a table and a map for each profile, and then the ranking:

    profile      worst peak  load case
    logarithmic    1944 MPa  storm gust
    end relief     2168 MPa  storm gust
    full crown     2189 MPa  storm gust
    chamfered      3185 MPa  storm gust  spike
    straight       7200 MPa  storm gust  edge peak

`--svg` is optional, and draws every case on one sheet. A study named `-` is read from standard
input. The exit code is 0 if a profile is recommended, 1 if none can be, 2 for bad input, and 3 if
output couldn't be written.

## A study
Start from [the example](examples/wind-turbine.json). Each field's name ends in its unit, and
positions are measured along the roller from its middle.

| Field | What it holds |
|-|-|
| `roller` | `diameter_mm`, `length_mm` (the part that can touch) and a `material` |
| `raceway` | A `material`, and a `shape` whose `type` is `flat`, or `inner` or `outer` with a `diameter_mm` |
| `material` | `youngs_modulus_gpa` and `poisson_ratio` |
| `profiles` | Each has a `name` and a `shape`, from the next table |
| `load_cases` | Each has a `name`, the `load_kn` on this roller, and `misalignment_mrad` (0). A positive one loads the positive end |
| `solver` | Optional: `patches_along` (512), `patches_across` (64, and even) and `max_iterations` (2000) |

| A profile's `type` | Its shape |
|-|-|
| `straight` | A plain cylinder |
| `crowned` | Arcs of `radius_mm`, tangent to a flat middle of `flat_length_mm` (0) |
| `logarithmic` | Lundberg's profile, which spreads `design_load_kn` evenly when aligned |
| `measured` | Straight lines through `points`, each with `at_mm` and `drop_um`, in order from end to end |

## How it works, and how far to trust it
Both bodies are frictionless elastic half-spaces, so there's no yielding, oil film, skew or softening
at the roller's end faces. The influence of every patch on every other (Love's solution) is applied
by a SIMD Fourier transform along the roller and a SIMD cosine transform across it. Preconditioned
conjugate gradients adjust which patches touch, usually in under ten steps. Those run mostly in single
precision, and each answer is then checked in double precision. A plainer, slower solver takes over
any case that they don't settle.

**A peak marked `edge peak`, `spike` or `coarse` depends on the grid, and may be too low.** At a sharp
end or a corner the elastic peak is infinite. On a grid of 8,192 by 256 patches, the example's
straight roller goes from 7,200 to 27,905 MPa, while its three smooth profiles move by 1 MPa at most.

On four cores with AVX-512, the example's 15 cases of 32,768 patches take under 0.01 s. A sweep of
480 cases of 65,536 patches takes about 0.15 s and 35 MB with its sheet. Fifteen cases of half a
million patches take about 0.06 s and 75 MB, or of two million 0.5 s and 270 MB. With only AVX2 they
take about twice as long. `bench/time.py tmp/roller tmp/bench` times a build.

## What's proved, checked and tested
**Proved**
- A profile with a load case that failed to converge is never recommended, and if any profile has no
  such case, one is recommended.
- Among those profiles, it's the one whose highest patch pressure over all load cases is lowest, and
  the first if they tie.
- Every patch of a converged case is counted exactly once: as touching if it has pressure, and
  otherwise as clear.

**Checked on every case as it runs.** A case that fails one of these hasn't converged. It's proved
that no result gets past the first two, and the third is only tested.
- No pressure is negative.
- The pressure adds up to the case's load, within one part in a billion.
- The surfaces meet wherever there's pressure and overlap at no patch, within a millionth of the
  largest deflection.

**Only tested**
- The SIMD code agrees with a plain sum of Love's solution over every pair of patches.
- The solvers converge, and agree with Hertz for a ball, an ellipse and a line, and with Lundberg.
- The quick search comes to the same grid and pressures as the plain solver.
- Each result is listed under its own profile and load case.
- Reading a study, the profiles' shapes, the patches' sizes, and fitting the grid to the contact.
- The report, its warnings and the maps, including that a map never hides a peak.
