# Reviews

## 2027-01-09, at 2e3060e

### What was tried
- 7,306 drawn studies, with every kind of profile and raceway, rough and offset traces, and grids from
  1 by 4 patches up. None panicked, and the only failures were contacts as wide as the roller.
- 23,033 studies with numbers from 5e-324 to 1.7e308. None panicked or printed a NaN.
- 2,723 studies with and without reference cases, refined or not. The tables, worst cases, terminal
  maps' captions, recommendation, exit code, and the sheet's heading and color scale all follow the
  ticket. A ball on each of those bearings has Hertz's peak within 0.03%.
- 4,881 peaks with no warning, against 4,096 rows. One moved by over 4%, which led to bug 3. Then
  scratches and burrs that are shorter than a patch, which led to bugs 1 and 2.
- A study that's empty, cut short, doubled, or has a repeated or stray field. Names with markup, emoji
  and other scripts. `--svg` through links, onto the study, a folder, a pipe and a full disk, and the
  program piped into itself. All were handled well.
- Not tried: a grid too large for memory. The sheet was parsed, but not looked at.

### Bugs
Bugs 1 and 2 use this script, saved as `marked.py` and run from the project's top. It traces the
example's 9,000 mm crown with one smooth mark on it, and compares that with a sound 8,000 mm crown,
which has 1,858 MPa on every grid below.

    import json, math, sys
    at, length, depth = map(float, sys.argv[1:4])  # mm, mm, µm
    study = json.load(open("examples/wind-turbine.json"))
    dip = lambda x: depth * math.cos(math.pi * (x - at) / length) ** 2 * (abs(x - at) < length / 2)
    points = [{"at_mm": i / 500, "drop_um": (i / 500) ** 2 / 18 + dip(i / 500)} for i in range(-20000, 20001)]
    study["profiles"] = [{"name": "marked", "shape": {"type": "measured", "points": points}},
                         {"name": "sound", "shape": {"type": "crowned", "radius_mm": 8000}}]
    study["load_cases"] = [{"name": "rated wind", "load_kn": 80}]
    study["solver"] = json.loads(sys.argv[4])
    print(json.dumps(study))

**1. A scratched roller is recommended with no warning, at under 60% of its peak, even when refined.**
- Input: a scratch 70 µm long and 1 µm deep, at the middle.

      python3 marked.py 0 0.07 1 '{}' | tmp/roller -
      python3 marked.py 0 0.07 1 '{"max_patches_along": 32768}' | tmp/roller -

- Right answer: `sound` is recommended, or at least `marked` has a warning. The scratch's shoulders
  carry about 3,200 MPa: with `patches_along` of 4,096, 8,192, 16,384 and 32,768, the program itself
  gives 2,843, 3,042, 3,240 and 3,179 MPa, and recommends `sound`. README.md only tells the user to
  refine if there's a mark, and only warns of a burr that's narrower than the *last* grid's patches.
  This scratch spans 28 of those.
- What it did: both runs end `Recommended: marked, with a worst-case peak of 1817 MPa.`, with no mark
  anywhere, and exit 0. The refined one settles on 1,024 rows. The middle isn't special: on the default
  grid, 23 of 40 random places within 5 mm of it gave that same line.

**2. So is a roller with a small burr away from its peak.**
- Input: a burr 30 µm long and 0.3 µm high, 25 mm from the middle.

      python3 marked.py 25 0.03 -0.3 '{}' | tmp/roller -
      python3 marked.py 25 0.03 -0.3 '{"max_patches_along": 32768}' | tmp/roller -

- Right answer: `sound`, or at least a `spike` on `marked`. The burr carries 2,191 MPa on 8,192 rows,
  2,847 on 16,384 and 2,959 on 32,768, where it spans 12 patches. README.md says that the marks
  "include a measured burr that falls between the grid's rows", and NOTES.md that the estimate "errs
  toward warning".
- What it did: the same last line as in bug 1, with no mark, and settled on 1,024 rows. A burr 40 µm
  long and 0.4 µm high is also unmarked on the default grid, and has 2,592 MPa on 8,192 rows.

**3. A slight logarithmic profile near its design load can be 12% too low with no warning (minor).**
- Input: the example's bearing on the default grid, with a logarithmic profile for 3 kN, under 3 kN
  and aligned.
- Right answer: about 277 MPa, as on 8,192 rows, or a mark. The same case at 5 kN has `spike`, and the
  project's own test allows an unmarked peak to rise by 5%.
- What it did: 248 MPa with no mark, in the table and the last line. Refining does catch it.

### Known gaps that could hurt a user, for the owner to decide
- **A reference case can still take over the choice** (first in NOTES.md). On the example's bearing,
  take crowns of 9,000 and 3,000 mm, under 80 kN and a reference case of 260 kN at 1 mrad. Unrefined,
  the first is recommended at 1,817 MPa, "which may be too low (edge peak)", though only the reference
  case has that mark. README.md then says to refine. Up to 8,192 rows, the second is recommended at
  2,246 MPa, because the first's reference case is unsettled. The ticket says that profiles are
  "ranked and recommended on their other load cases", SPEC.md only rules out a case that failed to
  converge, and none of the ticket's cases has an unsettled reference case.
- **A large `max_patches_along` runs for minutes, and prints nothing meanwhile.** The example took 56 s
  up to 65,536 rows. Up to 131,072 it was stopped after 250 s, at 2 GB. The field accepts 16,777,216.
  One logarithmic case for 140 kN, under the storm gust, took 0.07 s on 8,192 rows and 44 s on 65,536.
- **A study that's changed on its way in isn't protected from `--svg`.**
  `sed s/140/141/ a.json | tmp/roller - --svg a.json` replaces a.json with the sheet. That's as
  NOTES.md says, since only a file with the same bytes is refused.
