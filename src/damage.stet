// What a measured trace shows, and the pressures on a grid can miss: a bump between two rows, and a
// hollow. caveat.stet warns of either as a spike. Lengths are in mm.
import ./grid { Spacing }
import ./profile { Measured, Shape }

// Flattening a bump takes about this many times the modulus, times its height over the length of a
// patch. It's an estimate, which test/refine.py tries against finer grids.
const bump_stiffness = 2.0

// A crown, a chamfer or any other sound shape bulges everywhere, but a scratch is hollow, and so
// are the feet of a burr. A trace is hollow where it's over `hollow_depth` below the straight line
// between the places `hollow_reach` to either side.
const hollow_reach = 0.1
const hollow_depth = 0.02e-3

// The nearest rows whose centers enclose a hollow, as far as the grid has any.
pub data Hollow { first_row: Size, last_row: Size }

// On either side of each row, its bump is the most that the surface rises above a straight line
// from one row's center to the next.
pub data Damage { bumps: List<F64>, hollows: List<Hollow> }

pub const undamaged = Damage { bumps: [], hollows: [] }

// `drops` are the shape's at the rows' centers. Only a measured shape can be damaged, since the
// others are smooth.
pub fn Damage.new(shape: Shape, spacing: Spacing, drops: [F64]) -> Damage {
  :measured(trace) = shape else return undamaged
  Damage { bumps: bumps_of(trace, spacing, drops), hollows: hollows_of(trace, spacing) }
}

// The first and last lines run on to the roller's ends, but never above the end row.
fn bumps_of(trace: Measured, spacing: Spacing, drops: [F64]) -> List<F64> {
  var bumps = List.filled(drops.size, 0.0)
  if drops.size < 2 { return bumps }
  for point in trace.points {
    along = point.at_mm.clamp(-spacing.length / 2.0, spacing.length / 2.0)
    place = spacing.place(along)
    row = place.floor().to_int_clamped(0, drops.size - 2)
    (share, slope) = (place - F64(row), drops[row + 1] - drops[row])
    line = drops[row] + max(share * slope, share.clamp(0.0, 1.0) * slope)
    height = line - trace.drop(along)
    for edit bump in bumps[row..row + 2] {
      if height > bump { bump = height }
    }
  }

  bumps
}

// How a solved case presses on any bumps. Each row's center line started at its separation, and the
// bodies have closed by `approach`. `modulus` is in MPa.
pub data Squeeze { separations: List<F64>, approach: F64, modulus: F64, patch_length: F64 }

// Estimates whether a bump would take its row past `limit` MPa, if the grid could see it. A bump
// first has to cross the row's gap, which is at least its separation less the approach.
pub fn Damage.has_a_bump_over(self, limit: F64, row_peaks: [F64], squeeze: Squeeze) -> Bool {
  stiffness = bump_stiffness * squeeze.modulus / squeeze.patch_length
  for row, height in @bumps {
    gap = max(squeeze.separations[row] - squeeze.approach, 0.0)
    if row_peaks[row] + stiffness * max(height - gap, 0.0) > limit { return true }
  }

  false
}

// A hollow is deepest where its middle or one of its sides is at a point, so only those places are
// tried. Only the part of the trace that's on the roller counts.
fn hollows_of(trace: Measured, spacing: Spacing) -> List<Hollow> {
  end = spacing.length / 2.0
  var hollows = List<Hollow>()
  for point in trace.points {
    for middle in [point.at_mm - hollow_reach, point.at_mm, point.at_mm + hollow_reach] {
      if middle.abs() >= end { continue }
      (from, to) = (max(middle - hollow_reach, -end), min(middle + hollow_reach, end))
      share = (middle - from) / (to - from)
      line = (1.0 - share) * trace.drop(from) + share * trace.drop(to)
      if trace.drop(middle) - line > hollow_depth {
        hollows.push(Hollow {
          first_row: spacing.place(from).floor().to_int_clamped(0, spacing.rows - 1),
          last_row: spacing.place(to).ceil().to_int_clamped(0, spacing.rows - 1),
        })
      }
    }
  }

  hollows
}

// The rows inside a scratch may be clear, so this takes in all that's between the contact's ends.
pub fn Damage.has_a_hollow_in_contact(self, row_peaks: [F64]) -> Bool {
  first = row_peaks.find_where(peak => peak > 0.0) else return false
  last = row_peaks.find_last_where(peak => peak > 0.0) else return false
  @hollows.any(hollow => hollow.first_row <= last and first <= hollow.last_row)
}
