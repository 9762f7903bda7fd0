# Notes

## Open questions about the spec
None.

## Rules that must always hold
1. Pressure is never negative.
2. The pressure adds up to the applied load, within one part in a billion.
3. Every patch is classed exactly once, as touching or clear.
4. A profile is never recommended if any of its load cases failed to converge or is unsettled, even a
   reference case.
5. Of the other profiles, the recommended one has the lowest worst-case peak. That's the highest peak
   of its load cases that aren't for reference.
6. A load case only counts as converged if the surfaces meet wherever there's pressure, and pass
   through each other nowhere.
7. A map never hides a peak, however few cells it has to draw it in.
8. Every profile and load case has one outcome, in its own place. One that converged is on the grid
   size that the study asked for, or has its rows doubled to no more than `max_patches_along`. It
   doesn't reach that grid's sides.
9. The ranking has the profiles that could be recommended, then those with an unsettled case, each
   from the lowest worst-case peak up, and then those with a failed case. The printed name, the
   sheet's heading, mark and colors, and the exit code all follow the recommendation.
10. A warning on any of the recommended profile's cases, even a reference case, is repeated in the
    recommendation.
11. The sheet never replaces the study, or the file that the report is going to.
12. A settled case's peak differs from its peak on half as many rows by at most 1% of the settled one.
13. A refined case passes every check that any other does. Its numbers, warnings and maps are those
    of a study whose `patches_along` is the rows that it ended on.
14. A reference case is never a profile's worst case.
15. Marking a case as reference changes no number in any profile's table.
16. A case with pressure on an end row has `edge peak`, unless its profile is logarithmic. Then it
    has one if an end row's highest pressure is over 90% of the case's peak.
17. A scratch or burr that makes a trace hollow inside the contact gets `spike`, on any grid. A clean
    trace of a crown is never hollow.
18. Every warning on the sheet can be read in full. In DejaVu Sans, no heading, legend, title or
    caption is shortened, leaves the sheet, or lies over other text or a panel.

## Other rules that a user would notice
- A load case is one load with one misalignment. To cross them, list each pair.
- `reference` can't be `null`, and at least one load case must not be for reference.
- ` (reference)` follows a case's name in its row of a table and in its captions, even if it failed.
  The line under a table that says it didn't settle has just its name.
- A profile that's ruled out has no worst case or terminal map, even if only a reference case failed.
  The marks on a profile's row of the ranking are those of all its cases.
- Without `max_patches_along`, no case is unsettled. A sharp end or any other peak with a warning is
  ranked as it's calculated, and may be recommended with its warning.
- `max_patches_along` can't be `null`. It needn't be one of the grids: from 128 rows, a maximum of
  1,000 makes 512 the last.
- A profile with both a failed case and an unsettled one is ruled out. Its unsettled case is still
  marked, listed under its table and explained, but doesn't change the report's last line.
- With `max_patches_along`, every caption on the sheet gives its case's rows, even a failed one's.
- The grid covers the roller's whole length. Its width is fitted to each case, so that the outermost
  columns are clear, and so counts of touching patches can't be compared between cases.
- A case is first solved 16 patches across, to find that width. That solution stops once its error is
  too small to change the width. The case fails if one can neither get that far nor converge.
- On each grid, the quick search gets `max_iterations` steps, or 200 if that's fewer. If it finds
  nothing that passes the checks, the plain solver gets `max_iterations` of its own, and a failure
  reports those.
- Where two rows' peaks, or two load cases', are equal to about seven digits, rounding decides which
  is named. So an aligned, symmetric roller's peak may be reported on either side of the middle.
- A contact as wide as the roller counts as a failure to converge, as do numbers so extreme that
  the arithmetic overflows. So does an approach of over a billion times the largest deflection,
  since rounding would then hide a gap.
- A case also fails if the transforms and a direct sum disagree about a deflection, which would be a
  fault in the program.
- In the ranking, profiles that tie, and those that are ruled out, stay in the study's order.
- A profile is sampled at the patches' centers, so a feature shorter than a patch adds nothing to the
  pressures. It can only cause a warning.
- A grid may have 1 to 2^24 patches along and 4 to 2^24 across, and is otherwise limited by memory.
- `approach` is measured at the roller's middle, from where a plain, aligned cylinder would just
  touch. It can be negative for a tilted roller under a light load.
- Any profile has `edge peak` if an end row's pressure is above the next row's, or its fall slows over
  the last three rows. A `measured` trace never counts as logarithmic, whatever its shape.
- `spike` means that the peak is over 1% above the mean of the rows beside it, or that any row is
  over 1% above both of its neighbors, or that a measured high spot between rows is estimated to
  carry 1% more than the peak. That estimate errs toward warning, so a smooth trace may be marked.
- README.md's rule for a hollow gives `spike` too. The contact runs from its first touching row to its
  last, with any clear rows between, and a hollow counts if its line comes within a patch of those
  rows' centers. Near an end of the roller, the line stops at that end.
- `coarse` means that under 8 rows or columns touch. A warning only changes the ranking by keeping a
  case from settling.
- A terminal map is shaded up to its own peak. The SVG's maps share one scale, whose colors end at
  1.25 times the recommended profile's highest peak, or at the sheet's highest if that's lower. Both
  take in the reference cases.
- Unknown fields in a study are refused. Names are one line of printable text, and no two profiles
  or two load cases share one.
- `--svg` replaces its file or writes to a pipe. It refuses the study that's named, and any file that
  holds the same bytes as the study, since one from standard input has no name.
- `--svg` also refuses a hard link to the report's file. A symbolic link to it gets the sheet and then
  the report, as `/dev/stdout` does. A file beyond a pipe, as with `| tee out`, can't be checked.
