// When a board is in sync, in terms of what its blocks hold. Only proofs use this.
//
// These are the rules of sync that a readout promises. They go by the blocks, so they would expose
// a timeline that had left out a marker or an unlock, which those in clock_rules.stet can't.

part of clocks

spec fn has_marker_at(spans: [Span], tick: Int, time: Int) -> Bool {
  any span in spans {
    any signal in span.block.signals {
      span.start + signal.offset == tick and signal.kind is :marker(found) and found == time
    }
  }
}

spec fn breaks_at(spans: [Span], tick: Int) -> Bool {
  any i in 1..spans.size {
    not spans[i].is_continuation and spans[i - 1].start + spans[i - 1].block.ticks == tick
  }
}

spec fn has_gap_at(spans: [Span], tick: Int) -> Bool {
  any i in 1..spans.size {
    spans[i].follows_gap and spans[i - 1].start + spans[i - 1].block.ticks == tick
  }
}

// A jump is any break that isn't a gap.
spec fn jumps_at(spans: [Span], tick: Int) -> Bool {
  any i in 1..spans.size {
    follows_jump(spans[i]) and spans[i - 1].start + spans[i - 1].block.ticks == tick
  }
}

spec fn follows_jump(span: Span) -> Bool { not span.is_continuation and not span.follows_gap }

// Whether a board's blocks hold this marker, unlock or jump.
spec fn records(spans: [Span], change: Change) -> Bool {
  opaque
  (change.kind is :loss(:broken_stream) and jumps_at(spans, change.tick)) or any span in spans {
    any signal in span.block.signals {
      span.start + signal.offset == change.tick and change.kind == kind_of(signal.kind)
    }
  }
}

spec fn records_marker(spans: [Span], change: Change) -> Bool {
  change.kind is :marker(_) and records(spans, change)
}

spec fn kind_of(kind: SignalKind) -> ChangeKind {
  if kind is :marker(time) { :marker(time) } else { :loss(:unlock) }
}

// Whether these are two markers with no other marker, unlock or jump between them.
spec fn are_adjacent(spans: [Span], from: Change, to: Change) -> Bool {
  opaque
  (from.kind, to.kind) is (:marker(_), :marker(_))
    and records(spans, from)
    and records(spans, to)
    and from.tick < to.tick
    and every other: Change {
      if from.tick < other.tick <= to.tick and records(spans, other) { other == to }
    }
}

// Whether `to` is the first marker after `from`, whatever else lies between them.
spec fn are_successive(spans: [Span], from: Change, to: Change) -> Bool {
  opaque
  records_marker(spans, to) and from.tick < to.tick and every other: Change {
    if from.tick < other.tick <= to.tick and records_marker(spans, other) { other == to }
  }
}

spec fn is_late_in(spans: [Span], tolerance: Tolerance, marker: Change) -> Bool {
  opaque
  is_outvoted_in(spans, tolerance, marker) or overshoots_in(spans, tolerance, marker)
}

// The next marker is no later than this one, and the one after backs it, but none backs this one.
spec fn is_outvoted_in(spans: [Span], tolerance: Tolerance, marker: Change) -> Bool {
  opaque
  (any next: Change {
    are_adjacent(spans, marker, next) and next.time() <= marker.time() and any third: Change {
      are_adjacent(spans, next, third) and agree(tolerance, next, third)
    }
  })
    and every previous: Change {
      if are_adjacent(spans, previous, marker) { not agree(tolerance, previous, marker) }
    }
}

// This marker disagrees with the one before, and the next reads after that one and before this.
spec fn overshoots_in(spans: [Span], tolerance: Tolerance, marker: Change) -> Bool {
  opaque
  any previous: Change, next: Change {
    are_adjacent(spans, previous, marker)
      and not agree(tolerance, previous, marker)
      and are_successive(spans, marker, next)
      and previous.time() < next.time() < marker.time()
  }
}

// Whether a marker is later than every one before it, apart from those that read too late.
spec fn is_fresh_in(spans: [Span], tolerance: Tolerance, marker: Change) -> Bool {
  opaque
  every earlier: Change {
    if records(spans, earlier) and earlier.tick < marker.tick and earlier.kind is :marker(time) {
      time < marker.time() or is_late_in(spans, tolerance, earlier)
    }
  }
}

spec fn meaning(spans: [Span], tolerance: Tolerance, change: Change) -> Change {
  is_stale = change.kind is :marker(_)
    and (is_late_in(spans, tolerance, change) or not is_fresh_in(spans, tolerance, change))
  if is_stale { Change { tick: change.tick, kind: :loss(:stale_marker) } } else { change }
}

// Whether a board's blocks show this marker, unlock, stale marker or jump.
spec fn shows(spans: [Span], tolerance: Tolerance, change: Change) -> Bool {
  opaque
  any recorded: Change {
    records(spans, recorded) and change == meaning(spans, tolerance, recorded)
  }
}

// The timeline has every change and gap that the blocks show, and no other.
pub spec fn Timeline.is_built_from(self, spans: [Span], tolerance: Tolerance) -> Bool {
  @tolerance == tolerance
    and (every tick: Int { @gaps.has(tick) == has_gap_at(spans, tick) })
    and (every change in @changes { shows(spans, tolerance, change) })
    and every change: Change {
      if shows(spans, tolerance, change) { @changes.has(change) }
    }
}

// The harm that must never happen, in the plainest terms: whatever the tolerance, a tick gets a
// shared time only if a marker came at or before it, with no unlock and no break since.
pub spec fn has_marker_since_any_loss(spans: [Span], tick: Int) -> Bool {
  any marker: Change {
    marker.kind is :marker(time)
      and has_marker_at(spans, marker.tick, time)
      and marker.tick <= tick
      and every loss: Int {
        if marker.tick < loss <= tick { not unlocks_at(spans, loss) and not breaks_at(spans, loss) }
      }
  }
}

spec fn unlocks_at(spans: [Span], tick: Int) -> Bool {
  any span in spans {
    any signal in span.block.signals {
      signal.kind is :unlock and span.start + signal.offset == tick
    }
  }
}

// The whole rule: when a tick gets a shared time, and which.
pub spec fn is_right_placement(
  spans: [Span],
  tolerance: Tolerance,
  tick: Int,
  placement: Placement,
) -> Bool {
  match placement {
    :at(time) => any marker: Change {
      keeps_sync_in(spans, tolerance, marker, tick)
        and is_plausible(tolerance, marker, tick, time)
        and uses_a_measured_rate(spans, tolerance, tick - marker.tick, time - marker.time())
        and every next: Change {
          if is_next_marker(spans, tolerance, marker, next) { is_on_line(marker, next, tick, time) }
        }
    }

    :lost(loss) => every marker: Change {
      if keeps_sync_in(spans, tolerance, marker, tick) {
        loss is :slip and may_pass_a_marker(spans, tolerance, marker, tick)
      }
    }
  }
}

spec fn Change.time(self) -> Int {
  if @kind is :marker(time) { time } else { 0 }
}

spec fn shows_marker(spans: [Span], tolerance: Tolerance, change: Change) -> Bool {
  change.kind is :marker(_) and shows(spans, tolerance, change)
}

// The marker is recent, nothing has happened since, and the next one finds no slip.
spec fn keeps_sync_in(spans: [Span], tolerance: Tolerance, marker: Change, tick: Int) -> Bool {
  shows_marker(spans, tolerance, marker)
    and 0 <= tick - marker.tick <= tolerance.holdover
    and (every gap: Int {
      if marker.tick < gap <= tick { not has_gap_at(spans, gap) }
    })
    and (every other: Change {
      if marker.tick < other.tick <= tick { not shows(spans, tolerance, other) }
    })
    and every next: Change {
      if is_next(spans, tolerance, marker, next) { not contradicts(tolerance, marker, next) }
    }
}

// Nothing says which of two markers is wrong if they disagree, as a stale one always does.
spec fn contradicts(tolerance: Tolerance, marker: Change, next: Change) -> Bool {
  match next.kind {
    :marker(_) => not agree(tolerance, marker, next)
    :loss(loss) => loss is :stale_marker
  }
}

// Whether a clock that counted `ticks` in `shared_ticks` kept to its drift, but for `slack` ticks.
pub spec fn is_within_drift(ticks: Int, shared_ticks: Int, max_drift: Int, slack: Int) -> Bool {
  ((shared_ticks - ticks).abs() - slack) * 1_000_000 <= shared_ticks * max_drift
}

// Whether `elapsed` ticks come to `shared_elapsed`, to the nearest tick, if the clock counted
// `ticks` in `shared_ticks`. Past that many, it's taken to be exact.
pub spec fn is_at_rate(ticks: Int, shared_ticks: Int, elapsed: Int, shared_elapsed: Int) -> Bool {
  measured = min(elapsed, ticks)
  2 * ((shared_elapsed - (elapsed - measured)) * ticks - measured * shared_ticks).abs() <= ticks
}

// Whether two markers' times fit the ticks between them.
spec fn agree(tolerance: Tolerance, from: Change, to: Change) -> Bool {
  is_within_drift(to.tick - from.tick, to.time() - from.time(), tolerance.max_drift, 1)
}

spec fn is_measured_in(spans: [Span], tolerance: Tolerance, from: Change, to: Change) -> Bool {
  shows_marker(spans, tolerance, from)
    and is_next_marker(spans, tolerance, from, to)
    and agree(tolerance, from, to)
}

// If the clock's rate was measured anywhere in the run, no time goes uncorrected.
spec fn uses_a_measured_rate(
  spans: [Span],
  tolerance: Tolerance,
  elapsed: Int,
  shared_elapsed: Int,
) -> Bool {
  opaque
  (every from: Change {
    every to: Change { not is_measured_in(spans, tolerance, from, to) }
  })
    or any from: Change {
      any to: Change {
        is_measured_in(spans, tolerance, from, to)
          and is_at_rate(to.tick - from.tick, to.time() - from.time(), elapsed, shared_elapsed)
      }
    }
}

// `next` follows `marker` with no loss between them but gaps.
spec fn is_next_marker(spans: [Span], tolerance: Tolerance, marker: Change, next: Change) -> Bool {
  next.kind is :marker(_) and is_next(spans, tolerance, marker, next)
}

spec fn is_next(spans: [Span], tolerance: Tolerance, marker: Change, next: Change) -> Bool {
  shows(spans, tolerance, next) and marker.tick < next.tick and every other: Change {
    if marker.tick < other.tick <= next.tick and shows(spans, tolerance, other) { other == next }
  }
}

spec fn is_plausible(tolerance: Tolerance, marker: Change, tick: Int, time: Int) -> Bool {
  marker.time() <= time
    and is_within_drift(tick - marker.tick, time - marker.time(), tolerance.max_drift, 2)
}

// The time is within half a tick of the straight line between two markers.
spec fn is_on_line(from: Change, to: Change, tick: Int, time: Int) -> Bool {
  is_at_rate(to.tick - from.tick, to.time() - from.time(), tick - from.tick, time - from.time())
}

// A loss came before the next marker, and the clock could put the tick later than a marker to come.
spec fn may_pass_a_marker(spans: [Span], tolerance: Tolerance, marker: Change, tick: Int) -> Bool {
  (every next: Change { not is_next_marker(spans, tolerance, marker, next) })
    and any later: Change {
      shows_marker(spans, tolerance, later) and tick < later.tick and any time: Int {
        later.time() < time and is_plausible(tolerance, marker, tick, time)
      }
    }
}
