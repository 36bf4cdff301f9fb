// What an estimate of a delay promises. Only proofs use this.

part of peaks

// No reference is nearer to the time, and none that's as near is earlier.
spec fn is_nearest(references: [Int], time: Int, chosen: Int) -> Bool {
  (any reference in references { reference == chosen }) and every other in references {
    (time - chosen).abs() < (time - other).abs()
      or ((time - chosen).abs() == (time - other).abs() and chosen <= other)
  }
}

// This stretch of the sorted differences fits in the window. Any other that does is smaller, or is
// as large and no lower.
spec fn is_peak(sorted: [Delay], window: Int, peak: Group) -> Bool {
  Group { start, size } = peak
  0 <= start <= start + size <= sorted.size
    and (size == 0 or sorted[start + size - 1] - sorted[start] <= window)
    and every last in 0..sorted.size {
      every first in 0..last + 1 {
        if sorted[last] - sorted[first] <= window {
          last + 1 - first < size or (last + 1 - first == size and start <= first)
        }
      }
    }
}

spec fn is_estimate_of(estimate: Estimate, sorted: [Delay], window: Int) -> Bool {
  any peak: Group {
    any next_peak: Group { follows_from(estimate, sorted, window, peak, next_peak) }
  }
}

spec fn follows_from(
  estimate: Estimate,
  sorted: [Delay],
  window: Int,
  peak: Group,
  next_peak: Group,
) -> Bool {
  is_peak(sorted, window, peak)
    and is_peak(sorted[..peak.start] + sorted[peak.start + peak.size..], window, next_peak)
    and estimate.kept == sorted.size
    and estimate.peak_size == peak.size
    and if peak.size >= 5 and peak.size > 2 * next_peak.size {
      estimate.delay == sorted[peak.start + peak.size.ceil_div(2) - 1]
    } else {
      estimate.delay is none
    }
}

// All of a peak is within the window of any value that's inside it.
proof fn peak_is_near(sorted: [Delay], window: Int, peak: Group, value: Delay) {
  require sorted.is_sorted(), is_peak(sorted, window, peak), peak.size > 0
  require sorted[peak.start] <= value <= sorted[peak.start + peak.size - 1]

  claim sorted.count(difference => (difference - value).abs() <= window) >= peak.size

  (start, end) = (peak.start, peak.start + peak.size)
  prove sorted[start..end].count(difference => (difference - value).abs() <= window) == peak.size
}
