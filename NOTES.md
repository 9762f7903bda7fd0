# Notes

## Open questions about the spec
- **Is every load tried at every misalignment?** Here a load case is one load with one
  misalignment, since a heavy load and a large tilt may never come together. To cross them, list
  each pair.
- **What is the peak at a sharp end?** In elastic theory it's infinite, so the calculated one grows
  as the grid is refined. Such a profile is still ranked by its calculated peak, as the spec asks,
  and the report warns of it.
- **How wide is "within tolerance"?** The spec gives no number. It's one part in a billion of the
  load.

## Rules that must always hold
1. Pressure is never negative.
2. The pressure adds up to the applied load, within tolerance.
3. Every patch is classed exactly once, as touching or clear.
4. A profile is never recommended if any of its load cases failed to converge.
5. Of the other profiles, the recommended one has the lowest worst-case peak.
6. A load case only counts as converged if the surfaces meet wherever there's pressure, and pass
   through each other nowhere.
7. A map never hides a peak, however few cells it has to draw it in.
