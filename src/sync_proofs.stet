// Proves that a timeline which keeps to clock_rules.stet keeps to sync_rules.stet too. Each lemma
// that's named `same_` shows that a term means the same of a list of changes as of the blocks.

part of clocks

pub proof fn placement_is_right(
  timeline: Timeline,
  spans: [Span],
  tolerance: Tolerance,
  tick: Int,
) {
  require timeline.is_built_from(spans, tolerance)

  claim if timeline.place(tick) returns placement {
    is_right_placement(spans, tolerance, tick, placement)
  }

  prove every i in 0..timeline.changes.size {
    timeline.keeps_sync_at(i, tick) == keeps_sync_in(spans, tolerance, timeline.changes[i], tick)
  } by {
    // Being in sync means the same of the timeline as it does of the blocks.
    same_sync(timeline, spans, tolerance, i, tick)
  }

  prove every i in 0..timeline.changes.size {
    every time: Int {
      if timeline.keeps_sync_at(i, tick)
          and timeline.is_estimate_at(i, tick - timeline.tick_of(i), time - timeline.time_of(i)) {
        is_right_placement(spans, tolerance, tick, :at(time))
          and if timeline.passes_next_marker_at(i, time) {
            may_pass_a_marker(spans, tolerance, timeline.changes[i], tick)
          }
      }
    }
  } by {
    if timeline.keeps_sync_at(i, tick)
        and timeline.is_estimate_at(i, tick - timeline.tick_of(i), time - timeline.time_of(i)) {
      estimate_is_right(timeline, spans, tolerance, i, tick, time)
    }
  }
}

proof fn estimate_is_right(
  timeline: Timeline,
  spans: [Span],
  tolerance: Tolerance,
  i: Int,
  tick: Int,
  time: Int,
) {
  require timeline.is_built_from(spans, tolerance), timeline.keeps_sync_at(i, tick)
  require timeline.is_estimate_at(i, tick - timeline.tick_of(i), time - timeline.time_of(i))

  claim is_right_placement(spans, tolerance, tick, :at(time))
  claim if timeline.passes_next_marker_at(i, time) {
    may_pass_a_marker(spans, tolerance, timeline.changes[i], tick)
  }

  (ticks, shared_ticks) = (timeline.ticks_after(i), timeline.shared_ticks_after(i))
  (elapsed, shared_elapsed) = (tick - timeline.tick_of(i), time - timeline.time_of(i))
  same_sync(timeline, spans, tolerance, i, tick)
  same_next(timeline, spans, tolerance, i)
  estimate_uses_a_measured_rate(timeline, spans, tolerance, i, elapsed, shared_elapsed)
  rate_keeps_order(ticks, shared_ticks, (elapsed, shared_elapsed), (ticks, shared_ticks))
  prove is_plausible(tolerance, timeline.changes[i], tick, time)
  prove if timeline.has_interval(i) { time <= timeline.time_of(i + 1) }
}

proof fn estimate_uses_a_measured_rate(
  timeline: Timeline,
  spans: [Span],
  tolerance: Tolerance,
  i: Int,
  elapsed: Int,
  shared_elapsed: Int,
) {
  require timeline.is_built_from(spans, tolerance),
    timeline.is_estimate_at(i, elapsed, shared_elapsed)

  claim uses_a_measured_rate(spans, tolerance, elapsed, shared_elapsed)

  measured = timeline.measured_for(i)
  if timeline.is_measured_at(measured) {
    prove is_measured_in(
      spans,
      tolerance,
      timeline.changes[measured],
      timeline.changes[measured + 1],
    )
  } else {
    prove every j in 0..timeline.changes.size {
      every to: Change {
        not is_measured_in(spans, tolerance, timeline.changes[j], to)
      }
    }
  }
}

pub proof fn no_time_without_a_marker(
  timeline: Timeline,
  spans: [Span],
  tolerance: Tolerance,
  tick: Int,
) {
  require timeline.is_built_from(spans, tolerance)

  claim if timeline.place(tick) returns :at(_) { has_marker_since_any_loss(spans, tick) }

  prove every loss: Int {
    if unlocks_at(spans, loss) {
      shows(spans, tolerance, Change { tick: loss, kind: :loss(:unlock) })
    }
  }

  prove every loss: Int {
    if jumps_at(spans, loss) {
      shows(spans, tolerance, Change { tick: loss, kind: :loss(:broken_stream) })
    }
  }
}

// One marker that reads later than the next, and disagrees with the one before, never costs a board
// any of its other markers, if those are in order.
pub proof fn late_marker_spoils_no_other(
  timeline: Timeline,
  spans: [Span],
  tolerance: Tolerance,
  previous: Change,
  late: Change,
  next: Change,
) {
  require timeline.is_built_from(spans, tolerance)
  require are_adjacent(spans, previous, late), not agree(tolerance, previous, late)
  require are_successive(spans, late, next), next.time() < late.time()
  require every a: Change, b: Change {
    if records_marker(spans, a) and records_marker(spans, b) and a != late and b != late {
      if a.tick < b.tick { a.time() < b.time() }
    }
  }

  claim every marker: Change {
    if records_marker(spans, marker) { timeline.changes.has(marker) == (marker != late) }
  }
}

spec fn has_same_next(timeline: Timeline, spans: [Span], i: Int) -> Bool {
  0 <= i < timeline.changes.size and every next: Change {
    if next.kind is not :loss(:broken_stream) {
      is_next(spans, timeline.tolerance, timeline.changes[i], next)
        == (i + 1 < timeline.changes.size and next == timeline.changes[i + 1])
    }
  }
}

proof fn same_next(timeline: Timeline, spans: [Span], tolerance: Tolerance, i: Int) {
  require timeline.is_built_from(spans, tolerance)

  claim if timeline.is_marker(i) { has_same_next(timeline, spans, i) }
}

proof fn same_sync(timeline: Timeline, spans: [Span], tolerance: Tolerance, i: Int, tick: Int) {
  require timeline.is_built_from(spans, tolerance), 0 <= i < timeline.changes.size

  claim timeline.keeps_sync_at(i, tick)
    == keeps_sync_in(spans, tolerance, timeline.changes[i], tick)

  same_next(timeline, spans, tolerance, i)
}

proof fn same_neighbors(recorded: [Change], spans: [Span], i: Int) {
  require is_record_of(recorded, spans), 0 <= i < recorded.size, recorded[i].kind is :marker(_)

  claim every next: Change {
    are_adjacent(spans, recorded[i], next)
      == (i + 1 < recorded.size and next == recorded[i + 1] and next.kind is :marker(_))
  }

  claim every previous: Change {
    are_adjacent(spans, previous, recorded[i])
      == (i > 0 and previous == recorded[i - 1] and previous.kind is :marker(_))
  }
}

proof fn same_lateness(recorded: [Change], spans: [Span], tolerance: Tolerance, i: Int) {
  require is_record_of(recorded, spans), 0 <= i < recorded.size, recorded[i].kind is :marker(_)

  claim is_late_in(spans, tolerance, recorded[i]) == is_late_at(recorded, tolerance, i)

  same_neighbors(recorded, spans, i)
}
