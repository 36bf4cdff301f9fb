// When a board is in sync, in terms of what its blocks hold. Only proofs use this.

part of clocks

spec fn has_marker_at(spans: [Span], tick: Int, time: Int) -> Bool {
  any span in spans {
    any signal in span.block.signals {
      span.start + signal.offset == tick and signal.kind is :marker(found) and found == time
    }
  }
}

spec fn breaks_at(spans: [Span], tick: Int) -> Bool {
  any i in 1..spans.size {
    not spans[i].is_continuation and spans[i - 1].start + spans[i - 1].block.ticks == tick
  }
}

spec fn has_gap_at(spans: [Span], tick: Int) -> Bool {
  any i in 1..spans.size {
    spans[i].follows_gap and spans[i - 1].start + spans[i - 1].block.ticks == tick
  }
}

// A jump is any break that isn't a gap.
spec fn jumps_at(spans: [Span], tick: Int) -> Bool {
  any i in 1..spans.size {
    follows_jump(spans[i]) and spans[i - 1].start + spans[i - 1].block.ticks == tick
  }
}

spec fn follows_jump(span: Span) -> Bool { not span.is_continuation and not span.follows_gap }

// Whether a board's blocks hold this marker, unlock or jump.
spec fn records(spans: [Span], change: Change) -> Bool {
  opaque
  (change.kind is :loss(:broken_stream) and jumps_at(spans, change.tick)) or any span in spans {
    any signal in span.block.signals {
      span.start + signal.offset == change.tick and change.kind == kind_of(signal.kind)
    }
  }
}

spec fn kind_of(kind: SignalKind) -> ChangeKind {
  if kind is :marker(time) { :marker(time) } else { :loss(:unlock) }
}

spec fn is_record_of(changes: [Change], spans: [Span]) -> Bool {
  ticks_rise(changes)
    and (every change in changes { records(spans, change) })
    and every change: Change {
      if records(spans, change) { changes.has(change) }
    }
}

// Whether these are two markers with no other marker, unlock or jump between them.
spec fn are_adjacent(spans: [Span], from: Change, to: Change) -> Bool {
  opaque
  (from.kind, to.kind) is (:marker(_), :marker(_))
    and records(spans, from)
    and records(spans, to)
    and from.tick < to.tick
    and every other: Change {
      if from.tick < other.tick <= to.tick and records(spans, other) { other == to }
    }
}

// Whether `to` is the first marker after `from`, whatever else lies between them.
spec fn are_successive(spans: [Span], from: Change, to: Change) -> Bool {
  opaque
  records_marker(spans, to) and from.tick < to.tick and every other: Change {
    if from.tick < other.tick <= to.tick and records_marker(spans, other) { other == to }
  }
}

spec fn is_late_in(spans: [Span], tolerance: Tolerance, marker: Change) -> Bool {
  opaque
  is_outvoted_in(spans, tolerance, marker) or overshoots_in(spans, tolerance, marker)
}

// The next marker is no later than this one, and the one after backs it, but none backs this one.
spec fn is_outvoted_in(spans: [Span], tolerance: Tolerance, marker: Change) -> Bool {
  opaque
  (any next: Change {
    are_adjacent(spans, marker, next) and next.time() <= marker.time() and any third: Change {
      are_adjacent(spans, next, third) and agree(tolerance, next, third)
    }
  })
    and every previous: Change {
      if are_adjacent(spans, previous, marker) { not agree(tolerance, previous, marker) }
    }
}

// This marker disagrees with the one before, and the next reads after that one and before this.
spec fn overshoots_in(spans: [Span], tolerance: Tolerance, marker: Change) -> Bool {
  opaque
  any previous: Change, next: Change {
    are_adjacent(spans, previous, marker)
      and not agree(tolerance, previous, marker)
      and are_successive(spans, marker, next)
      and previous.time() < next.time() < marker.time()
  }
}

// Whether a marker is later than every one before it, apart from those that read too late.
spec fn is_fresh_in(spans: [Span], tolerance: Tolerance, marker: Change) -> Bool {
  opaque
  every earlier: Change {
    if records(spans, earlier) and earlier.tick < marker.tick and earlier.kind is :marker(time) {
      time < marker.time() or is_late_in(spans, tolerance, earlier)
    }
  }
}

spec fn meaning(spans: [Span], tolerance: Tolerance, change: Change) -> Change {
  is_stale = change.kind is :marker(_)
    and (is_late_in(spans, tolerance, change) or not is_fresh_in(spans, tolerance, change))
  if is_stale { Change { tick: change.tick, kind: :loss(:stale_marker) } } else { change }
}

// Whether a board's blocks show this marker, unlock, stale marker or jump.
spec fn shows(spans: [Span], tolerance: Tolerance, change: Change) -> Bool {
  opaque
  any recorded: Change {
    records(spans, recorded) and change == meaning(spans, tolerance, recorded)
  }
}

// The timeline has every change and gap that the blocks show, and no other.
pub spec fn Timeline.is_built_from(self, spans: [Span], tolerance: Tolerance) -> Bool {
  @tolerance == tolerance
    and (every tick: Int { @gaps.has(tick) == has_gap_at(spans, tick) })
    and (every change in @changes { shows(spans, tolerance, change) })
    and every change: Change {
      if shows(spans, tolerance, change) { @changes.has(change) }
    }
}

spec fn lists_signals(changes: [Change], start: Int, signals: [Signal]) -> Bool {
  every signal in signals {
    any change in changes {
      change.tick == start + signal.offset and change.kind == kind_of(signal.kind)
    }
  }
}

spec fn lists_jump_before(changes: [Change], spans: [Span], i: Int) -> Bool {
  if 0 < i < spans.size and follows_jump(spans[i]) {
    any change in changes {
      change.tick == spans[i - 1].start + spans[i - 1].block.ticks
        and change.kind is :loss(:broken_stream)
    }
  }
}

// The harm that must never happen, in the plainest terms: whatever the tolerance, a tick gets a
// shared time only if a marker came at or before it, with no unlock and no break since.
pub spec fn has_marker_since_any_loss(spans: [Span], tick: Int) -> Bool {
  any marker: Change {
    marker.kind is :marker(time)
      and has_marker_at(spans, marker.tick, time)
      and marker.tick <= tick
      and every loss: Int {
        if marker.tick < loss <= tick { not unlocks_at(spans, loss) and not breaks_at(spans, loss) }
      }
  }
}

spec fn unlocks_at(spans: [Span], tick: Int) -> Bool {
  any span in spans {
    any signal in span.block.signals {
      signal.kind is :unlock and span.start + signal.offset == tick
    }
  }
}

// The whole rule: when a tick gets a shared time, and which.
pub spec fn is_right_placement(
  spans: [Span],
  tolerance: Tolerance,
  tick: Int,
  placement: Placement,
) -> Bool {
  match placement {
    :at(time) => any marker: Change {
      keeps_sync_in(spans, tolerance, marker, tick)
        and is_plausible(tolerance, marker, tick, time)
        and uses_a_measured_rate(spans, tolerance, tick - marker.tick, time - marker.time())
        and every next: Change {
          if is_next_marker(spans, tolerance, marker, next) { is_on_line(marker, next, tick, time) }
        }
    }

    :lost(loss) => every marker: Change {
      if keeps_sync_in(spans, tolerance, marker, tick) {
        loss is :slip and may_pass_a_marker(spans, tolerance, marker, tick)
      }
    }
  }
}

spec fn Change.time(self) -> Int {
  if @kind is :marker(time) { time } else { 0 }
}

spec fn shows_marker(spans: [Span], tolerance: Tolerance, change: Change) -> Bool {
  change.kind is :marker(_) and shows(spans, tolerance, change)
}

// The marker is recent, nothing has happened since, and the next one finds no slip.
spec fn keeps_sync_in(spans: [Span], tolerance: Tolerance, marker: Change, tick: Int) -> Bool {
  shows_marker(spans, tolerance, marker)
    and 0 <= tick - marker.tick <= tolerance.holdover
    and (every gap: Int {
      if marker.tick < gap <= tick { not has_gap_at(spans, gap) }
    })
    and (every other: Change {
      if marker.tick < other.tick <= tick { not shows(spans, tolerance, other) }
    })
    and every next: Change {
      if is_next(spans, tolerance, marker, next) { not contradicts(tolerance, marker, next) }
    }
}

// Nothing says which of two markers is wrong if they disagree, as a stale one always does.
spec fn contradicts(tolerance: Tolerance, marker: Change, next: Change) -> Bool {
  match next.kind {
    :marker(_) => not agree(tolerance, marker, next)
    :loss(loss) => loss is :stale_marker
  }
}

// Whether two markers' times fit the ticks between them.
spec fn agree(tolerance: Tolerance, from: Change, to: Change) -> Bool {
  is_within_drift(to.tick - from.tick, to.time() - from.time(), tolerance.max_drift, 1)
}

spec fn is_measured_in(spans: [Span], tolerance: Tolerance, from: Change, to: Change) -> Bool {
  shows_marker(spans, tolerance, from)
    and is_next_marker(spans, tolerance, from, to)
    and agree(tolerance, from, to)
}

// If the clock's rate was measured anywhere in the run, no time goes uncorrected.
spec fn uses_a_measured_rate(
  spans: [Span],
  tolerance: Tolerance,
  elapsed: Int,
  shared_elapsed: Int,
) -> Bool {
  opaque
  (every from: Change {
    every to: Change { not is_measured_in(spans, tolerance, from, to) }
  })
    or any from: Change {
      any to: Change {
        is_measured_in(spans, tolerance, from, to)
          and is_at_rate(to.tick - from.tick, to.time() - from.time(), elapsed, shared_elapsed)
      }
    }
}

// `next` follows `marker` with no loss between them but gaps.
spec fn is_next_marker(spans: [Span], tolerance: Tolerance, marker: Change, next: Change) -> Bool {
  next.kind is :marker(_) and is_next(spans, tolerance, marker, next)
}

spec fn is_next(spans: [Span], tolerance: Tolerance, marker: Change, next: Change) -> Bool {
  shows(spans, tolerance, next) and marker.tick < next.tick and every other: Change {
    if marker.tick < other.tick <= next.tick and shows(spans, tolerance, other) { other == next }
  }
}

spec fn is_plausible(tolerance: Tolerance, marker: Change, tick: Int, time: Int) -> Bool {
  marker.time() <= time
    and is_within_drift(tick - marker.tick, time - marker.time(), tolerance.max_drift, 2)
}

// The time is within half a tick of the straight line between two markers.
spec fn is_on_line(from: Change, to: Change, tick: Int, time: Int) -> Bool {
  is_at_rate(to.tick - from.tick, to.time() - from.time(), tick - from.tick, time - from.time())
}

// A loss came before the next marker, and the clock could put the tick later than a marker to come.
spec fn may_pass_a_marker(spans: [Span], tolerance: Tolerance, marker: Change, tick: Int) -> Bool {
  (every next: Change { not is_next_marker(spans, tolerance, marker, next) })
    and any later: Change {
      shows_marker(spans, tolerance, later) and tick < later.tick and any time: Int {
        later.time() < time and is_plausible(tolerance, marker, tick, time)
      }
    }
}

pub proof fn placement_is_right(
  timeline: Timeline,
  spans: [Span],
  tolerance: Tolerance,
  tick: Int,
) {
  require timeline.is_built_from(spans, tolerance)

  claim if timeline.place(tick) returns placement {
    is_right_placement(spans, tolerance, tick, placement)
  }

  prove every i in 0..timeline.changes.size {
    timeline.keeps_sync_at(i, tick) == keeps_sync_in(spans, tolerance, timeline.changes[i], tick)
  } by {
    // Being in sync means the same of the timeline as it does of the blocks.
    same_sync(timeline, spans, tolerance, i, tick)
  }

  prove every i in 0..timeline.changes.size {
    every time: Int {
      if timeline.keeps_sync_at(i, tick)
          and timeline.is_estimate_at(i, tick - timeline.tick_of(i), time - timeline.time_of(i)) {
        is_right_placement(spans, tolerance, tick, :at(time))
          and if timeline.passes_next_marker_at(i, time) {
            may_pass_a_marker(spans, tolerance, timeline.changes[i], tick)
          }
      }
    }
  } by {
    if timeline.keeps_sync_at(i, tick)
        and timeline.is_estimate_at(i, tick - timeline.tick_of(i), time - timeline.time_of(i)) {
      estimate_is_right(timeline, spans, tolerance, i, tick, time)
    }
  }
}

proof fn estimate_is_right(
  timeline: Timeline,
  spans: [Span],
  tolerance: Tolerance,
  i: Int,
  tick: Int,
  time: Int,
) {
  require timeline.is_built_from(spans, tolerance), timeline.keeps_sync_at(i, tick)
  require timeline.is_estimate_at(i, tick - timeline.tick_of(i), time - timeline.time_of(i))

  claim is_right_placement(spans, tolerance, tick, :at(time))
  claim if timeline.passes_next_marker_at(i, time) {
    may_pass_a_marker(spans, tolerance, timeline.changes[i], tick)
  }

  (ticks, shared_ticks) = (timeline.ticks_after(i), timeline.shared_ticks_after(i))
  (elapsed, shared_elapsed) = (tick - timeline.tick_of(i), time - timeline.time_of(i))
  same_sync(timeline, spans, tolerance, i, tick)
  same_next(timeline, spans, tolerance, i)
  estimate_uses_a_measured_rate(timeline, spans, tolerance, i, elapsed, shared_elapsed)
  rate_keeps_order(ticks, shared_ticks, (elapsed, shared_elapsed), (ticks, shared_ticks))
  prove is_plausible(tolerance, timeline.changes[i], tick, time)
  prove if timeline.has_interval(i) { time <= timeline.time_of(i + 1) }
}

proof fn estimate_uses_a_measured_rate(
  timeline: Timeline,
  spans: [Span],
  tolerance: Tolerance,
  i: Int,
  elapsed: Int,
  shared_elapsed: Int,
) {
  require timeline.is_built_from(spans, tolerance),
    timeline.is_estimate_at(i, elapsed, shared_elapsed)

  claim uses_a_measured_rate(spans, tolerance, elapsed, shared_elapsed)

  measured = timeline.measured_for(i)
  if timeline.is_measured_at(measured) {
    prove is_measured_in(
      spans,
      tolerance,
      timeline.changes[measured],
      timeline.changes[measured + 1],
    )
  } else {
    prove every j in 0..timeline.changes.size {
      every to: Change {
        not is_measured_in(spans, tolerance, timeline.changes[j], to)
      }
    }
  }
}

pub proof fn no_time_without_a_marker(
  timeline: Timeline,
  spans: [Span],
  tolerance: Tolerance,
  tick: Int,
) {
  require timeline.is_built_from(spans, tolerance)

  claim if timeline.place(tick) returns :at(_) { has_marker_since_any_loss(spans, tick) }

  prove every loss: Int {
    if unlocks_at(spans, loss) {
      shows(spans, tolerance, Change { tick: loss, kind: :loss(:unlock) })
    }
  }

  prove every loss: Int {
    if jumps_at(spans, loss) {
      shows(spans, tolerance, Change { tick: loss, kind: :loss(:broken_stream) })
    }
  }
}

// One marker that reads later than the next, and disagrees with the one before, never costs a board
// any of its other markers, if those are in order.
pub proof fn late_marker_spoils_no_other(
  timeline: Timeline,
  spans: [Span],
  tolerance: Tolerance,
  previous: Change,
  late: Change,
  next: Change,
) {
  require timeline.is_built_from(spans, tolerance)
  require are_adjacent(spans, previous, late), not agree(tolerance, previous, late)
  require are_successive(spans, late, next), next.time() < late.time()
  require every a: Change, b: Change {
    if records_marker(spans, a) and records_marker(spans, b) and a != late and b != late {
      if a.tick < b.tick { a.time() < b.time() }
    }
  }

  claim every marker: Change {
    if records_marker(spans, marker) { timeline.changes.has(marker) == (marker != late) }
  }
}

spec fn has_same_next(timeline: Timeline, spans: [Span], i: Int) -> Bool {
  0 <= i < timeline.changes.size and every next: Change {
    if next.kind is not :loss(:broken_stream) {
      is_next(spans, timeline.tolerance, timeline.changes[i], next)
        == (i + 1 < timeline.changes.size and next == timeline.changes[i + 1])
    }
  }
}

proof fn same_next(timeline: Timeline, spans: [Span], tolerance: Tolerance, i: Int) {
  require timeline.is_built_from(spans, tolerance)

  claim if timeline.is_marker(i) { has_same_next(timeline, spans, i) }
}

proof fn same_sync(timeline: Timeline, spans: [Span], tolerance: Tolerance, i: Int, tick: Int) {
  require timeline.is_built_from(spans, tolerance), 0 <= i < timeline.changes.size

  claim timeline.keeps_sync_at(i, tick)
    == keeps_sync_in(spans, tolerance, timeline.changes[i], tick)

  same_next(timeline, spans, tolerance, i)
}

proof fn same_neighbors(recorded: [Change], spans: [Span], i: Int) {
  require is_record_of(recorded, spans), 0 <= i < recorded.size, recorded[i].kind is :marker(_)

  claim every next: Change {
    are_adjacent(spans, recorded[i], next)
      == (i + 1 < recorded.size and next == recorded[i + 1] and next.kind is :marker(_))
  }

  claim every previous: Change {
    are_adjacent(spans, previous, recorded[i])
      == (i > 0 and previous == recorded[i - 1] and previous.kind is :marker(_))
  }
}

proof fn same_lateness(recorded: [Change], spans: [Span], tolerance: Tolerance, i: Int) {
  require is_record_of(recorded, spans), 0 <= i < recorded.size, recorded[i].kind is :marker(_)

  claim is_late_in(spans, tolerance, recorded[i]) == is_late_at(recorded, tolerance, i)

  same_neighbors(recorded, spans, i)
}
