# Reviews
Bugs 1 to 5 below have since been fixed, and the owner has settled that a reference case may take
over the choice. Bug 6 and the other two known gaps still stand.

## 2027-01-09, at 2e3060e

### What was tried
- 7,306 drawn studies, with every kind of profile and raceway, rough and offset traces, and grids from
  1 by 4 patches up. None panicked, and the only failures were contacts as wide as the roller.
- 23,033 studies with numbers from 5e-324 to 1.7e308. None panicked or printed a NaN.
- 2,723 studies with and without reference cases, refined or not. The tables, worst cases, terminal
  maps' captions, recommendation, exit code, and the sheet's heading and color scale all follow the
  ticket. A ball on each of those bearings has Hertz's peak within 0.03%.
- 4,881 peaks with no warning, against 4,096 rows. One moved by over 4%, which led to bug 3. Then
  scratches and burrs that are shorter than a patch, which led to bugs 1 and 2.
- A study that's empty, cut short, doubled, or has a repeated or stray field. Names with markup, emoji
  and other scripts. `--svg` through links, onto the study, a folder, a pipe and a full disk, and the
  program piped into itself. All were handled well.
- Not tried: a grid too large for memory. The sheet was parsed, but not looked at.

### Bugs
Bugs 1 and 2 use this script, saved as `marked.py` and run from the project's top. It traces the
example's 9,000 mm crown with one smooth mark on it, and compares that with a sound 8,000 mm crown,
which has 1,858 MPa on every grid below.

    import json, math, sys
    at, length, depth = map(float, sys.argv[1:4])  # mm, mm, µm
    study = json.load(open("examples/wind-turbine.json"))
    dip = lambda x: depth * math.cos(math.pi * (x - at) / length) ** 2 * (abs(x - at) < length / 2)
    points = [{"at_mm": i / 500, "drop_um": (i / 500) ** 2 / 18 + dip(i / 500)} for i in range(-20000, 20001)]
    study["profiles"] = [{"name": "marked", "shape": {"type": "measured", "points": points}},
                         {"name": "sound", "shape": {"type": "crowned", "radius_mm": 8000}}]
    study["load_cases"] = [{"name": "rated wind", "load_kn": 80}]
    study["solver"] = json.loads(sys.argv[4])
    print(json.dumps(study))

**1. A scratched roller is recommended with no warning, at under 60% of its peak, even when refined.**
- Input: a scratch 70 µm long and 1 µm deep, at the middle.

      python3 marked.py 0 0.07 1 '{}' | tmp/roller -
      python3 marked.py 0 0.07 1 '{"max_patches_along": 32768}' | tmp/roller -

- Right answer: `sound` is recommended, or at least `marked` has a warning. The scratch's shoulders
  carry about 3,200 MPa: with `patches_along` of 4,096, 8,192, 16,384 and 32,768, the program itself
  gives 2,843, 3,042, 3,240 and 3,179 MPa, and recommends `sound`. README.md only tells the user to
  refine if there's a mark, and only warns of a burr that's narrower than the *last* grid's patches.
  This scratch spans 28 of those.
- What it did: both runs end `Recommended: marked, with a worst-case peak of 1817 MPa.`, with no mark
  anywhere, and exit 0. The refined one settles on 1,024 rows. The middle isn't special: on the default
  grid, 23 of 40 random places within 5 mm of it gave that same line.

**2. So is a roller with a small burr away from its peak.**
- Input: a burr 30 µm long and 0.3 µm high, 25 mm from the middle.

      python3 marked.py 25 0.03 -0.3 '{}' | tmp/roller -
      python3 marked.py 25 0.03 -0.3 '{"max_patches_along": 32768}' | tmp/roller -

- Right answer: `sound`, or at least a `spike` on `marked`. The burr carries 2,191 MPa on 8,192 rows,
  2,847 on 16,384 and 2,959 on 32,768, where it spans 12 patches. README.md says that the marks
  "include a measured burr that falls between the grid's rows", and NOTES.md that the estimate "errs
  toward warning".
- What it did: the same last line as in bug 1, with no mark, and settled on 1,024 rows. A burr 40 µm
  long and 0.4 µm high is also unmarked on the default grid, and has 2,592 MPa on 8,192 rows.

**3. A slight logarithmic profile near its design load can be 12% too low with no warning (minor).**
- Input: the example's bearing on the default grid, with a logarithmic profile for 3 kN, under 3 kN
  and aligned.
- Right answer: about 277 MPa, as on 8,192 rows, or a mark. The same case at 5 kN has `spike`, and the
  project's own test allows an unmarked peak to rise by 5%.
- What it did: 248 MPa with no mark, in the table and the last line. Refining does catch it.

### Known gaps that could hurt a user, for the owner to decide
- **A reference case can still take over the choice** (first in NOTES.md). On the example's bearing,
  take crowns of 9,000 and 3,000 mm, under 80 kN and a reference case of 260 kN at 1 mrad. Unrefined,
  the first is recommended at 1,817 MPa, "which may be too low (edge peak)", though only the reference
  case has that mark. README.md then says to refine. Up to 8,192 rows, the second is recommended at
  2,246 MPa, because the first's reference case is unsettled. The ticket says that profiles are
  "ranked and recommended on their other load cases", SPEC.md only rules out a case that failed to
  converge, and none of the ticket's cases has an unsettled reference case.
- **A large `max_patches_along` runs for minutes, and prints nothing meanwhile.** The example took 56 s
  up to 65,536 rows. Up to 131,072 it was stopped after 250 s, at 2 GB. The field accepts 16,777,216.
  One logarithmic case for 140 kN, under the storm gust, took 0.07 s on 8,192 rows and 44 s on 65,536.
- **A study that's changed on its way in isn't protected from `--svg`.**
  `sed s/140/141/ a.json | tmp/roller - --svg a.json` replaces a.json with the sheet. That's as
  NOTES.md says, since only a file with the same bytes is refused.

## 2027-01-09, a second review, at d30d197
The code is the same as above, so bugs 1 to 3 and the known gaps still stand.

### What was tried
- 200 drawn cases, with every kind of profile and raceway, against a solver written afresh in C. Peaks
  agree within 0.07%, and their places and the approach to the printed digit.
- 1,029 studies of crowned and logarithmic profiles, each refined from six starting grids, against
  8,192 rows. Then crowns whose contact only just reaches the roller's end. That led to bug 4.
- 11,029 unmarked peaks on rollers from 5 to 120 mm across. Sixteen rise by over 5% on 8,192 rows. So
  bug 3 isn't only at slight loads: a steel roller of 20 by 120 mm on an inner raceway of 120 mm, with a
  logarithmic profile for 35 kN and under 35 kN, has 1,140 MPa unmarked against 1,266.
- The sheet, rendered by librsvg. The maps, charts and legend look right, but see bug 5.
- From 4 to 4,096 patches across, which led to bug 6. From 10 up, the example's peaks move by about 1%.
- Grids too large for memory. 65,536 by 65,536 stops with "The program ran out of memory", a trace and
  exit code 102, which README.md doesn't list. The largest allowed grid was stopped by hand at 8 GB.
- Rough, stepped and offset traces of up to 160,001 points, a byte order mark, UTF-16, invisible
  characters in names, wrong values of `reference`, and one, two or four cores. All were handled well.

### Bugs
**4. A plain crown with an edge peak settles too early, and is recommended with no warning.**
- Input: this script, saved as `relief.py` and run from the project's top. It compares a short end
  relief with one of the example's profiles, on the example's bearing.

      import json, sys
      radius, flat, kn, mrad = map(float, sys.argv[1:5])
      study = json.load(open("examples/wind-turbine.json"))
      short = {"name": "short", "shape": {"type": "crowned", "radius_mm": radius, "flat_length_mm": flat}}
      study["profiles"] = [short, study["profiles"][int(sys.argv[5])]]
      study["load_cases"] = [{"name": "case", "load_kn": kn, "misalignment_mrad": mrad}]
      study["solver"] = json.loads(sys.argv[6])
      print(json.dumps(study))

  The runs are:

      python3 relief.py 760 70 80 0 3 '{"patches_along": 64, "max_patches_along": 8192}' | tmp/roller -
      python3 relief.py 275 74.2 80 0 2 '{"patches_along": 128, "max_patches_along": 8192}' | tmp/roller -
      python3 relief.py 15.5 79.55 20 0 1 '{"max_patches_along": 8192}' | tmp/roller -

- Right answer: `short` has `edge peak`, is unsettled, and isn't recommended. Its contact reaches the
  roller's sharp end, so its peak grows with every finer grid, as below. The solver in C finds the same
  edge peaks on 4,096 rows. Revealing them is what SPEC.md asks for, and README.md's limits on refining
  give no least number of rows to start from. The owner's cases start from as few as 4, 32 and 128.
- What it did: each run recommends `short` with no mark anywhere, and exits 0. Without a `solver`, all
  three say "may be too low (edge peak)", so refining, as README.md advises, takes a true warning away.

  | Run | Settled on | Its peak | On 8,192 rows | On 32,768 | The profile that lost |
  |-|-|-|-|-|-|
  | 1 | 128 rows | 1,421 MPa | 3,245 | 6,403 | logarithmic, 1,443 |
  | 2 | 256 rows | 1,506 MPa | 2,309 | 4,501 | end relief, 1,517 |
  | 3 | 1,024 rows | 1,117 MPa | 1,918 | 3,565 | full crown, 1,144 |

- How often: of about 14,000 drawn cases that settled from each start, those that rise by over 5% on
  8,192 rows were 441 from 32 rows, 137 from 64, 35 from 128, 5 from 256 and none from 512. Run 3 took a
  search to find. So did `relief.py 26.9 79.1 20 0.2 1 '{}'`, which is unmarked at 1,447 MPa on the
  default grid, and has 3,427 on 8,192 rows.

**5. The sheet cuts off warnings, and prints captions over each other.**
- Input: the example with both of README.md's additions, the emergency stop and `"max_patches_along":
  8192`, and `--svg`. It was seen with DejaVu Sans as the sans-serif font.
- Right answer: every caption and the heading can be read in full, since they carry the warnings.
- What it did: four of the five emergency stop captions run off the sheet's right edge. The chamfered
  one ends at `8192 rows,` and so loses `unsettled`. With the stop listed first, that caption is printed
  over its neighbor's name and peak, and neither can be read.
- The heading is cut too. Keep just the storm gust and the stop, don't refine, and keep the chamfered
  profile and the full crown, named `Supplier B full crown, R 9000 mm (rev. C)`. The heading shows
  `… with a worst-case peak of 2189 MPa, wh`, and loses `which may be too low (edge peak)`.

**6. A grid with many patches across takes minutes (minor).**
- Input: the example with `"solver": {"patches_along": 512, "patches_across": 4096}`.
- Right answer: a few seconds at most. README.md gives 0.5 s for fifteen cases of two million patches,
  which is this size. Here 8,192 by 256 took 1.2 s, and 2,048 by 1,024 took 2 s.
- What it did: the right recommendation, after 167 s on four cores. 1,024 by 2,048 took 30 s.
