// Turns one board's ticks into shared time, and knows when it can't.
//
// This file has the timeline and its intervals. Each of the three jobs is a part: clock_markers
// judges the markers, clock_placing places ticks, and clock_findings serves the health report.
//
// The rules of sync are stated twice. sync_rules says what a board's blocks mean, which is what the
// crew relies on. clock_rules says the same by index in a list of changes, which is what the code
// can see. The code is proved against clock_rules, and sync_proofs carries that over to sync_rules.
//
//   clock_markers       clock_rules            sync_rules
//   Timeline.new        are_in_order           is_built_from, is_fresh_in
//   list_changes        is_record_of           records
//   is_late             is_late_at             is_late_in
//   is_outvoted         is_outvoted_at         is_outvoted_in
//   overshoots          overshoots_at          overshoots_in
//   find_gaps                                  has_gap_at
//   is_measured (here)  is_measured_at         is_measured_in
//
//   clock_placing       clock_rules            sync_rules
//   place               keeps_sync_at          keeps_sync_in, is_right_placement
//   is_contradicted     is_contradicted_at     contradicts
//   estimate            is_estimate_at         is_on_line, is_plausible, uses_a_measured_rate
//   passes_next_marker  passes_next_marker_at  may_pass_a_marker
//
//   clock_findings      warning_rules
//   went_back           spec_went_back
//   is_outlasted_by     spec_is_outlasted_by
//   differs_in_rate     spec_differs_in_rate
//   count_rate_changes  changes_rate_at

part clock_markers, clock_placing, clock_findings
part clock_rules, sync_rules, sync_proofs, warning_rules

import ./blocks { MarkerTime, Signal, SignalKind }
import ./spans { Span, is_orderly }

const million = 1_000_000

pub type PartsPerMillion = Int where 0 <= it <= million
pub type Ticks = Int where it >= 0

pub data Tolerance {
  holdover: Ticks,             // how long a marker is trusted for
  max_drift: PartsPerMillion,  // how fast or slow a healthy clock may run
}

// Why a board isn't synchronized.
pub type Loss = no_marker_yet | broken_stream | unlock | stale_marker | slip | marker_overdue

pub type Placement = at(Int) | lost(Loss)

// Something that starts or ends synchronization.
pub data Change { tick: Int, kind: ChangeKind }
pub type ChangeKind = marker(MarkerTime) | loss(Loss)

// A gap, where blocks are missing, ends synchronization too. It isn't among the changes because the
// clock runs on through it, so the markers on either side can still be compared.
pub type Timeline {
  pub readonly changes: List<Change>,
  gaps: List<Int>,  // the first tick of each gap
  pub readonly marker_times: List<MarkerTime>,  // the shared time of each marker that was trusted
  measured_starts: List<Int>,  // the index in `changes` at which each measured interval starts
  tolerance: Tolerance,
}
  claim are_in_order(@changes)
  claim @gaps.is_sorted()
  claim lists_marker_times(@marker_times, @changes)
  claim lists_measured_starts(@measured_starts, @changes, @tolerance)

// From one marker to the next, with no other change between them.
data Interval { ticks: Int, shared_ticks: Int }

// Returns none unless the change at `index` and the next are both markers.
fn interval_after(changes: [Change], index: Int) -> Interval? {
  first = try changes.get(index)
  second = try changes.get(index + 1)
  (:marker(from), :marker(to)) = (first.kind, second.kind) else return none
  Interval { ticks: second.tick - first.tick, shared_ticks: to - from }
}

// A marker arrives between two ticks, so even a perfect clock may be one tick out.
fn Interval.is_slip(self, max_drift: PartsPerMillion) -> Bool {
  i128((@shared_ticks - @ticks).abs() - 1) * million > i128(@shared_ticks) * max_drift
}

// Whether a measured interval starts at `index`, which is one that shows no slip.
fn is_measured(changes: [Change], index: Int, tolerance: Tolerance) -> Bool {
  claim result == is_measured_at(changes, tolerance, index)

  interval_after(changes, index) is some(interval) and not interval.is_slip(tolerance.max_drift)
}

fn Timeline.measured_interval(self, start: Int) -> Interval {
  interval_after(@changes, start) else panic("a measured interval starts there")
}
