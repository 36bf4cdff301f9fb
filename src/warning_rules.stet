// When a board gets each warning, and why a healthy one gets none. Only proofs use this.
//
// These rules check clock_findings.stet.

part of clocks

// Two stale markers have no trusted one between them.
pub spec fn Timeline.spec_went_back(self) -> Bool {
  any j in 0..@changes.size {
    @changes[j].kind is :loss(:stale_marker) and @follows_stale(j)
  }
}

spec fn Timeline.follows_stale(self, j: Int) -> Bool {
  any i, change in @changes {
    i < j and change.kind is :loss(:stale_marker) and every k in i..j { not @is_marker(k) }
  }
}

// It has markers, and a measured interval of the other's ends more than the holdover after them
// all.
pub spec fn Timeline.spec_is_outlasted_by(self, other: Timeline) -> Bool {
  not @marker_times.is_empty() and any i in 0..other.changes.size {
    other.is_measured_at(i)
      and every time in @marker_times { time + @tolerance.holdover < other.time_of(i + 1) }
  }
}

// The difference in rate, times the shorter length, is more than the window and two ticks. Both
// sides are multiplied by the two lengths, so that nothing is rounded.
spec fn spec_differs_in_rate(first: (Int, Int), second: (Int, Int), window: Int) -> Bool {
  ((ticks, length), (other_ticks, other_length)) = (first, second)
  (ticks * other_length - other_ticks * length).abs() * min(length, other_length)
    > (window + 2) * length * other_length
}

spec fn Timeline.lengths_after(self, i: Int) -> (Int, Int) {
  (@ticks_after(i), @shared_ticks_after(i))
}

// Whether measured interval number `n` differs in rate from the one before it.
spec fn Timeline.changes_rate_at(self, n: Int, window: Int) -> Bool {
  0 < n < @measured_starts.size
    and spec_differs_in_rate(
      @lengths_after(@measured_starts[n]),
      @lengths_after(@measured_starts[n - 1]),
      window,
    )
}

spec fn has_markers_in_order(spans: [Span]) -> Bool {
  every early: Change {
    every late: Change {
      if records_marker(spans, early) and records_marker(spans, late) and early.tick < late.tick {
        early.time() < late.time()
      }
    }
  }
}

pub proof fn ordered_markers_never_go_back(
  timeline: Timeline,
  spans: [Span],
  tolerance: Tolerance,
) {
  require timeline.is_built_from(spans, tolerance), has_markers_in_order(spans)

  claim not timeline.spec_went_back()
}

// A board that records every marker that another does, in order, never looks stopped beside it.
pub proof fn no_stop_without_a_missed_marker(
  timeline: Timeline,
  spans: [Span],
  other: Timeline,
  other_spans: [Span],
  tolerance: Tolerance,
) {
  require timeline.is_built_from(spans, tolerance), has_markers_in_order(spans)
  require other.is_built_from(other_spans, tolerance)
  require every marker: Change {
    if records_marker(other_spans, marker) {
      any own: Change { records(spans, own) and own.kind == marker.kind }
    }
  }

  claim not timeline.spec_is_outlasted_by(other)

  // None of its markers is stale, so it trusts every time that the other does.
  prove every own: Change {
    if records_marker(spans, own) { meaning(spans, tolerance, own) == own }
  }

  prove every marker in other.changes {
    if marker.kind is :marker(time) { timeline.marker_times.has(time) }
  }
}

// A clock that counts `ticks` in every `shared_ticks`, and reads `start / shared_ticks` at time 0.
pub spec data SteadyClock { ticks: Int, shared_ticks: Int, start: Int }

spec fn SteadyClock.is_on_tick(self, tick: Int, time: Int) -> Bool {
  0 <= @start + time * @ticks - tick * @shared_ticks < @shared_ticks
}

pub proof fn one_rate_is_no_change(
  timeline: Timeline,
  spans: [Span],
  tolerance: Tolerance,
  clock: SteadyClock,
  window: Ticks,
  n: Int,
) {
  require timeline.is_built_from(spans, tolerance)
  require every marker: Change {
    if records_marker(spans, marker) { clock.is_on_tick(marker.tick, marker.time()) }
  }

  claim not timeline.changes_rate_at(n, window)

  if 0 < n < timeline.measured_starts.size {
    (first, second) = (timeline.measured_starts[n], timeline.measured_starts[n - 1])
    rounding_is_no_change(
      clock,
      timeline.lengths_after(first),
      timeline.lengths_after(second),
      window,
    )
  }
}

// Two intervals that are each within a tick of one rate never differ in rate.
proof fn rounding_is_no_change(
  clock: SteadyClock,
  first: (Int, Int),
  second: (Int, Int),
  window: Ticks,
) {
  require first.1 > 0,
    (first.0 * clock.shared_ticks - first.1 * clock.ticks).abs() < clock.shared_ticks
  require second.1 > 0,
    (second.0 * clock.shared_ticks - second.1 * clock.ticks).abs() < clock.shared_ticks

  claim not spec_differs_in_rate(first, second, window)

  // The clock's own rate cancels out, which leaves a tick of rounding from each interval.
  cross = (first.0 * second.1 - second.0 * first.1).abs()
  prove cross * clock.shared_ticks <= (first.1 + second.1) * clock.shared_ticks
}
