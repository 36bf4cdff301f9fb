// Works out one channel's delay, from how its times differ from a reference's.

import ./clocks { Ticks }
import ./setups { Delay, max_delay }

const min_peak_size = 5

pub type Reach = Int where 0 <= it <= max_delay

// `delay` is none if the channel is unmeasured.
pub data Estimate { kept: Int, peak_size: Int, delay: Delay? }

// A stretch of a sorted list of differences.
data Group { start: Int = 0, size: Int = 0 }

// Returns each time less the nearest reference, if that's within reach.
pub fn kept_differences(times: [Int], references: [Int], reach: Reach) -> List<Delay> {
  proved require references.is_sorted()

  var kept = List<Delay>()
  for time in times {
    reference = nearest(references, time) else continue
    difference = time - reference
    if difference.abs() <= reach { kept.push(difference) }
  }

  kept
}

// On a tie, this returns the earlier.
fn nearest(references: [Int], time: Int) -> Int? {
  proved require references.is_sorted()

  next = references.partition_point(reference => reference <= time)
  earlier = references.get(next - 1) else return references.first()
  later = references.get(next) else return earlier
  if time - earlier <= later - time { earlier } else { later }
}

pub fn estimate(take differences: List<Delay>, window: Ticks) -> Estimate {
  differences.sort()
  peak = find_peak(differences, window)
  remaining = differences[..peak.start] + differences[peak.start + peak.size..]
  is_measured = peak.size >= min_peak_size and peak.size > 2 * find_peak(remaining, window).size
  Estimate {
    kept: differences.size,
    peak_size: peak.size,
    delay: if is_measured { differences[peak.start + (peak.size - 1) / 2] } else { none },
  }
}

// Returns the largest group that fits in the window, or the lowest of those.
fn find_peak(differences: [Delay], window: Ticks) -> Group {
  proved require differences.is_sorted()

  var peak = Group {}, start = 0
  for last, highest in differences {
    while highest - differences[start] > window { start += 1 }
    size = last + 1 - start
    if size > peak.size { peak = Group { start, size } }
  }

  peak
}
