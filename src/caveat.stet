// Reasons that a converged peak may still be too low, because it depends on the grid.
import ./damage { Damage, Squeeze }
import ./profile { Shape }

// With fewer patches than this along or across a contact, its peak is a rough average.
const enough_patches = 8

// A smooth peak on enough patches is closer than this to the mean of the rows beside it.
const spike_ratio = 1.01

// A logarithmic profile's end row may carry this share of the peak without a warning.
const logarithmic_end_share = 0.9

pub table Caveat | label: Str  | explanation: Str {
  edge_peak      | "edge peak" | "pressure climbs into an end of the roller, and will be higher there on a finer grid"
  spike          | "spike"     | "a peak is too narrow for the grid, as at a corner or a burr in the profile"
  coarse         | "coarse"    | "the contact is under 8 patches long or wide, so use a finer grid"
}

// What the warnings need to know of a case, besides its pressures.
pub data Clues { shape: read Shape, damage: read Damage, squeeze: Squeeze }

// Takes the peaks of an end row and the next two. Pressure that ends smoothly falls ever faster. If
// its fall slows instead, it climbs again within the last patch.
fn turns_upward(end: F64, next: F64, third: F64) -> Bool {
  end > next or (end > 0.0 and next - end < third - next)
}

fn has_an_end_over(row_peaks: [F64], limit: F64) -> Bool {
  row_peaks[0] > limit or row_peaks[row_peaks.size - 1] > limit
}

fn climbs_into_an_end(row_peaks: [F64]) -> Bool {
  last = row_peaks.size - 1
  if last < 2 { return row_peaks.first() != row_peaks.last() }
  turns_upward(row_peaks[0], row_peaks[1], row_peaks[2])
    or turns_upward(row_peaks[last], row_peaks[last - 1], row_peaks[last - 2])
}

// A sharp end has an infinite peak under any pressure at all, however smoothly the rows lead up to
// it. Only a logarithmic profile has no sharp end, so only there does it matter how they do. Near
// its design load it peaks within the last patch.
fn has_an_edge_peak(row_peaks: [F64], peak: F64, shape: Shape) -> Bool {
  if shape is :logarithmic(_) {
    has_an_end_over(row_peaks, logarithmic_end_share * peak) or climbs_into_an_end(row_peaks)
  } else {
    has_an_end_over(row_peaks, 0.0)
  }
}

fn peaks_in_a_spike(row_peaks: [F64]) -> Bool {
  at = row_peaks.find_max_by(peak => peak) else return false
  0 < at < row_peaks.size - 1
    and row_peaks[at] > spike_ratio * (row_peaks[at - 1] + row_peaks[at + 1]) / 2.0
}

// A corner's spike may be below the peak on this grid, and far above it on a finer one.
fn has_a_lower_spike(row_peaks: [F64]) -> Bool {
  for at in 1..row_peaks.size - 1 {
    if row_peaks[at] > spike_ratio * max(row_peaks[at - 1], row_peaks[at + 1]) { return true }
  }

  false
}

// Takes the highest pressure in each row and in all, and how many columns the contact reaches out.
pub fn all_for(row_peaks: [F64], peak: F64, reach: Size, clues: Clues) -> List<Caveat> {
  require row_peaks.size > 0

  touching_rows = row_peaks.count(pressure => pressure > 0.0)
  Caveat.all.filter(caveat => match caveat {
    :edge_peak => has_an_edge_peak(row_peaks, peak, clues.shape)
    :spike => peaks_in_a_spike(row_peaks)
      or has_a_lower_spike(row_peaks)
      or clues.damage.has_a_bump_over(spike_ratio * peak, row_peaks, clues.squeeze)
      or clues.damage.has_a_hollow_in_contact(row_peaks)
    :coarse => min(touching_rows, 2 * reach) < enough_patches
  })
}
