# Notes

## Open questions about the spec
None.

## Rules that must always hold
1. Pressure is never negative, and it adds up to the applied load within one part in a billion.
2. Every patch is classed exactly once, as touching or clear.
3. A case only counts as converged if the surfaces meet wherever there's pressure, and pass through
   each other nowhere.
4. Every profile and load case has one outcome, in its own place. One that converged is on the grid
   size that the study asked for, or has its rows doubled to no more than `max_patches_along`, and it
   doesn't reach that grid's sides. Refined or not, it passes the same checks, and has the numbers,
   warnings and maps of a study whose `patches_along` is the rows that it ended on.
5. A settled case's peak differs from its peak on half as many rows by at most 1% of the settled one.
6. A profile is never recommended if any of its cases failed to converge or is unsettled, even a
   reference case. Of the others, the one with the lowest worst case is recommended. That's the highest
   peak of its cases that aren't for reference. The ranking has the profiles that could be recommended,
   then those with an unsettled case, each from the lowest worst case up, and then those with a failed
   case. The printed name, the sheet's heading, mark and colors, and the exit code all follow the
   recommendation.
7. Marking a case as reference changes no number in any profile's table.
8. A case with pressure on an end row has `edge peak`, unless its profile is logarithmic. Then it has
   one if an end row's highest pressure is over 90% of the case's peak.
9. A scratch or burr that makes a trace hollow inside the contact gets `spike`, on any grid. A clean
   trace of a crown is never hollow.
10. A warning on any of the recommended profile's cases, even a reference case, is repeated in the
    recommendation.
11. A map never hides a peak, however few cells it has to draw it in.
12. Every warning on the sheet can be read in full. In DejaVu Sans, no heading, legend, title or
    caption is shortened, leaves the sheet, or lies over other text or a panel.
13. The sheet never replaces the study, or the file that the report is going to. `--svg` refuses the
    study that's named, any file with the same bytes as the study, and the report's file or a hard
    link to it. A symbolic link to the report's file gets the sheet and then the report, as
    `/dev/stdout` does. Any other file is replaced, and a pipe is written to. README.md's limits
    say what a pipe can hide from these checks.

## Other rules that a user would notice
**A study**
- Unknown fields are refused, and neither `reference` nor `max_patches_along` can be `null`.
- Names are one line of printable text, and no two profiles or two load cases share one.
- A grid may have 1 to 2^24 patches along, and 4 to 2^24 across.
- `max_patches_along` needn't be one of the grids: from 128 rows, a maximum of 1,000 makes 512 the
  last.

**Solving a case**
- The grid covers the roller's whole length. Its width is fitted to each case, so counts of touching
  patches can't be compared between cases.
- A case is first solved 16 patches across, to find that width. That solution stops once its error is
  too small to change the width. The case fails if it can neither get that far nor converge.
- On each grid, the quick search gets `max_iterations` steps, or 200 if that's fewer. If it finds
  nothing that passes the checks, the plain solver gets `max_iterations` of its own, and a failure
  reports those.
- A contact as wide as the roller counts as a failure to converge, as do numbers so extreme that the
  arithmetic overflows. So does an approach of over a billion times the largest deflection, since
  rounding would then hide a gap.
- A profile is sampled at the patches' centers, so a feature shorter than a patch adds nothing to the
  pressures. It can only cause a warning.

**Warnings**
- A logarithmic profile's pressure climbs into an end if the end row's is above the next row's, or its
  fall slows over the last three rows. A `measured` trace never counts as logarithmic, whatever its
  shape.
- Besides a hollow, `spike` means that the peak is over 1% above the mean of the rows beside it, or
  that any row is over 1% above both of its neighbors, or that a measured bump between rows is
  estimated to carry 1% more than the peak. That estimate errs toward warning, so a smooth trace may be
  marked.
- For a hollow, the contact runs from its first touching row to its last, with any clear rows between.
  A hollow counts if its line comes within a patch of those rows' centers. Near an end of the roller,
  the line stops at that end.

**The report and the sheet**
- `approach` is measured at the roller's middle, from where a plain, aligned cylinder would just
  touch. It can be negative for a tilted roller under a light load.
- Where two rows' peaks, or two load cases', are equal to about seven digits, rounding decides which
  is named. So an aligned, symmetric roller's peak may be reported on either side of the middle.
- In the ranking, profiles that tie, and those that are ruled out, stay in the study's order.
- A profile that's ruled out has no worst case or terminal map, even if only a reference case failed.
  If it also has an unsettled case, that's still marked, listed under its table and explained, but
  doesn't change the report's last line.
- ` (reference)` follows a case's name in its row of a table and in its captions, even if it failed,
  but not in the line that says it didn't settle.
- With `max_patches_along`, every caption on the sheet gives its case's rows, even a failed one's.
- A terminal map is shaded up to its own peak. The sheet's maps share one scale, whose colors end at
  1.25 times the recommended profile's highest peak, or at the sheet's highest if that's lower. Both
  take in the reference cases.
