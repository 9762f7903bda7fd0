// Decides when a peak has stopped depending on the grid, as its rows are doubled.
import ./caveat { Caveat }

// A doubling is steady if the peak changes by at most this share of its new value.
const steady_share = 0.01

fn is_steady(before: F64, after: F64) -> Bool { (after - before).abs() <= steady_share * after }

// Whether the last `count` doublings were all steady.
fn ends_steadily(peaks: [F64], count: Size) -> Bool {
  peaks.size > count
    and every i in peaks.size - count..peaks.size { is_steady(peaks[i - 1], peaks[i]) }
}

spec fn is_within_1_percent(peaks: [F64], at: Int) -> Bool {
  1 <= at < peaks.size and (peaks[at] - peaks[at - 1]).abs() <= 0.01 * peaks[at]
}

// Takes a case's peak on every grid so far, and its caveats on the latest. A corner keeps its spike
// on any grid, so one that has stopped growing is accepted once there's no finer grid to try.
pub fn has_settled(peaks: [F64], caveats: [Caveat], is_last_grid: Bool) -> Bool {
  claim result
    == (is_within_1_percent(peaks, peaks.size - 1)
      and (caveats.size == 0
        or (caveats == [:spike] and is_last_grid and is_within_1_percent(peaks, peaks.size - 2))))

  match caveats {
    [] => ends_steadily(peaks, 1)
    [:spike] => is_last_grid and ends_steadily(peaks, 2)
    else => false
  }
}
