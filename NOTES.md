# Notes

## Open questions about the spec
- **Is every load tried at every misalignment?** Here a load case is one load with one
  misalignment, since a heavy load and a large tilt may never come together. To cross them, list
  each pair.
- **What is the peak at a sharp end?** In elastic theory it's infinite, so the calculated one grows
  as the grid is refined. Such a profile is still ranked by its calculated peak, as the spec asks,
  and the report warns of it.
- **Should a profile be recommended while its peak has a warning?** Here it is, with the warning
  beside it. A burr narrower than a patch adds nothing to the calculated peak, so a burred roller can
  rank above a clean one until the grid is refined. The alternatives are to refine such cases
  automatically, which is slower and has no end at a sharp corner, or to rank them last.
- **How wide is "within tolerance"?** The spec gives no number. It's one part in a billion of the
  load.

## Rules that must always hold
1. Pressure is never negative.
2. The pressure adds up to the applied load, within tolerance.
3. Every patch is classed exactly once, as touching or clear.
4. A profile is never recommended if any of its load cases failed to converge.
5. Of the other profiles, the recommended one has the lowest worst-case peak.
6. A load case only counts as converged if the surfaces meet wherever there's pressure, and pass
   through each other nowhere.
7. A map never hides a peak, however few cells it has to draw it in.
8. Every profile and load case has one outcome, in its own place. One that converged is on the grid
   size that the study asked for, and doesn't reach that grid's sides.
9. The ranking runs from the lowest worst-case peak up. The printed name, the sheet's mark and the
   exit code all follow the recommendation.
10. A warning on any of the recommended profile's cases is repeated in the recommendation.
11. The sheet never replaces the study.

## Other rules that a user would notice
- The grid covers the roller's whole length. Its width is fitted to each case, so that the outermost
  columns are clear, and so counts of touching patches can't be compared between cases.
- A case is first solved 16 patches across, to find that width. That solution stops once its error is
  too small to change the width. The case fails if one can neither get that far nor converge.
- On each grid, the quick search gets `max_iterations` steps, or 200 if that's fewer. If it finds
  nothing that passes the checks, the plain solver gets `max_iterations` of its own, and a failure
  reports those.
- Where two rows' peaks, or two load cases', are equal to about seven digits, rounding decides which
  is named. So an aligned, symmetric roller's peak may be reported on either side of the middle.
- A contact as wide as the roller counts as a failure to converge, as do numbers so extreme that
  the arithmetic overflows. So does an approach of over a billion times the largest deflection,
  since rounding would then hide a gap.
- A case also fails if the transforms and a direct sum disagree about a deflection, which would be a
  fault in the program.
- In the ranking, profiles that tie, and those that are ruled out, stay in the study's order.
- A profile is sampled at the patches' centers, so a feature shorter than a patch adds nothing to the
  pressures. It can only cause a warning.
- A grid may have 1 to 2^24 patches along and 4 to 2^24 across, and is otherwise limited by memory.
- `approach` is measured at the roller's middle, from where a plain, aligned cylinder would just
  touch. It can be negative for a tilted roller under a light load.
- `edge peak` means that an end row's pressure is above the next row's, or that its fall slows over
  the last three rows.
- `spike` means that the peak is over 1% above the mean of the rows beside it, or that any row is
  over 1% above both of its neighbors, or that a measured high spot between rows is estimated to
  carry 1% more than the peak. That estimate errs toward warning, so a smooth trace may be marked.
- `coarse` means that under 8 rows or columns touch. No warning changes the ranking.
- A terminal map is shaded up to its own peak. The SVG's maps share one scale, whose colors end at
  1.25 times the recommended profile's peak, or at the highest peak if that's lower.
- Unknown fields in a study are refused. Names are one line of printable text, and no two profiles
  or two load cases share one.
- `--svg` replaces its file or writes to a pipe. It refuses the study that's named, and any file that
  holds the same bytes as the study, since one from standard input has no name.
