// Works out one channel's delay, from how its times differ from a reference's.

part peak_rules

import ./clocks { Ticks }
import ./setups { Delay, max_delay }

const min_peak_size = 5

pub type Reach = Int where 0 <= it <= max_delay

// `delay` is none if the channel is unmeasured.
pub data Estimate { kept: Int, peak_size: Int, delay: Delay? }

// A stretch of a sorted list of differences.
data Group { start: Int = 0, size: Int = 0 }

// Returns each time less the nearest reference, if that's within reach.
pub fn kept_differences(times: [Int], references: [Int], reach: Reach) -> List<Delay> {
  proved require references.is_sorted()

  times.filter_map(time => kept_difference(time, references, reach))
}

fn kept_difference(time: Int, references: [Int], reach: Reach) -> Delay? {
  proved require references.is_sorted()
  claim (result is not none) == any reference in references { (time - reference).abs() <= reach }
  claim if result is some(difference) { is_nearest(references, time, time - difference) }

  difference = time - (try nearest(references, time))
  if difference.abs() <= reach { Delay(difference) } else { none }
}

// On a tie, this returns the earlier.
fn nearest(references: [Int], time: Int) -> Int? {
  proved require references.is_sorted()
  claim (result is none) == references.is_empty()
  claim if result is some(reference) { is_nearest(references, time, reference) }

  next = references.partition_point(reference => reference <= time)
  earlier = references.get(next - 1) else return references.first()
  later = references.get(next) else return earlier
  if time - earlier <= later - time { earlier } else { later }
}

pub fn estimate(kept: [Delay], window: Ticks) -> Estimate {
  claim is_estimate_of(result, kept.sorted(), window)

  // A delay is never made up: it's a difference that was seen, and enough others are near it.
  claim if result.delay is some(delay) {
    kept.has(delay) and kept.count(difference => (difference - delay).abs() <= window) >= 5
  }

  differences = kept.sorted()
  peak = find_peak(differences, window)
  next_peak = find_peak(differences[..peak.start] + differences[peak.start + peak.size..], window)
  is_measured = peak.size >= min_peak_size and peak.size > 2 * next_peak.size
  delay = if is_measured { some(differences[peak.start + (peak.size - 1) / 2]) } else { none }
  found = Estimate { kept: differences.size, peak_size: peak.size, delay }

  if delay is some(median) {
    proof peak_is_near(differences, window, peak, median)
  }

  found
}

// Returns the largest group that fits in the window, or the lowest of those.
fn find_peak(differences: [Delay], window: Ticks) -> Group {
  proved require differences.is_sorted()
  claim is_peak(differences, window, result)

  var peak = Group {}, start = 0
  for last, highest in differences {
    invariant 0 <= start <= last and is_peak(differences[..last], window, peak)
    invariant every i in 0..start { last > 0 and differences[last - 1] - differences[i] > window }

    while highest - differences[start] > window {
      invariant 0 <= start <= last and every i in 0..start { highest - differences[i] > window }

      start += 1
    }

    size = last + 1 - start
    if size > peak.size { peak = Group { start, size } }
  }

  peak
}
