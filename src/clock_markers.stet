// Builds a board's timeline from its blocks, and judges which of its markers can be trusted.

part of clocks

pub fn Timeline.new(spans: [Span], tolerance: Tolerance) -> Timeline {
  proved require is_orderly(spans)
  claim result.is_built_from(spans, tolerance)

  recorded = list_changes(spans)
  var changes = List<Change>(), marker_times = List<MarkerTime>()
  for index, change in recorded {
    invariant changes.size == index
    invariant every i in 0..index { changes[i] == meaning(spans, tolerance, recorded[i]) }
    invariant are_in_order(changes) and lists_marker_times(marker_times, changes)
    invariant every i in 0..index {
      if recorded[i].kind is :marker(time) and not is_late_in(spans, tolerance, recorded[i]) {
        marker_times.last() is some(latest) and time <= latest
      }
    }

    :marker(time) = change.kind else {
      changes.push(change)
      continue
    }

    // Trusting a marker that isn't fresh would put two different moments at the same shared time.
    is_fresh = if marker_times.last() is some(latest) { latest < time } else { true }

    // Both tests mean the same of the list as they do of the blocks.
    prove is_fresh == is_fresh_in(spans, tolerance, change)
    proof same_lateness(recorded, spans, tolerance, index)

    if not is_fresh or is_late(recorded, index, tolerance) {
      changes.push(Change { tick: change.tick, kind: :loss(:stale_marker) })
    } else {
      changes.push(change)
      marker_times.push(time)
    }
  }

  measured_starts = find_measured_starts(changes, tolerance)
  Timeline { changes, gaps: find_gaps(spans), marker_times, measured_starts, tolerance }
}

// Returns every jump, unlock and marker, whether or not the marker can be trusted.
fn list_changes(spans: [Span]) -> List<Change> {
  proved require is_orderly(spans)
  claim is_record_of(result, spans)

  var changes = List<Change>()
  for index, span in spans {
    invariant every change in changes {
      index > 0 and change.tick < spans[index - 1].start + spans[index - 1].block.ticks
    }

    invariant ticks_rise(changes)
    invariant every change in changes { records(spans, change) }
    invariant every done in spans[..index] {
      lists_signals(changes, done.start, done.block.signals)
    }

    invariant every i in 1..index { lists_jump_before(changes, spans, i) }

    if index > 0 and not span.is_continuation and not span.follows_gap {
      changes.push(Change { tick: spans[index - 1].end(), kind: :loss(:broken_stream) })
    }

    for at, signal in span.block.signals {
      // Every change so far comes before this signal, apart from a jump on its own tick.
      invariant every change in changes {
        (change.tick < span.start
            or (change.tick == span.start and change.kind is :loss(:broken_stream)))
          or (at > 0 and change.tick <= span.start + span.block.signals[at - 1].offset)
      }

      kind: ChangeKind = match signal.kind {
        :marker(time) => :marker(time)
        :unlock => :loss(:unlock)
      }

      changes.push(Change { tick: span.start + signal.offset, kind })
    }
  }

  changes
}

// Whether a marker is known to read too late. Trusting it would make the good ones after it stale.
fn is_late(recorded: [Change], index: Size, tolerance: Tolerance) -> Bool {
  claim result == is_late_at(recorded, tolerance, index)

  is_outvoted(recorded, index, tolerance) or overshoots(recorded, index, tolerance)
}

// The next two markers agree on an earlier time, and the one before doesn't back this one.
fn is_outvoted(recorded: [Change], index: Size, tolerance: Tolerance) -> Bool {
  claim result == is_outvoted_at(recorded, tolerance, index)

  (interval_after(recorded, index) is some(interval) and interval.shared_ticks <= 0)
    and is_measured(recorded, index + 1, tolerance)
    and not is_measured(recorded, index - 1, tolerance)
}

// This marker shows a slip against the one before, and the next reads between the two. It has to be
// the later of the two, or the good marker that follows a late one would be stale as well.
fn overshoots(recorded: [Change], index: Size, tolerance: Tolerance) -> Bool {
  claim result == overshoots_at(recorded, tolerance, index)

  some(:marker(previous)) = recorded.get(index - 1)?.kind else return false
  some(:marker(time)) = recorded.get(index)?.kind else return false
  if is_measured(recorded, index - 1, tolerance) { return false }

  for later in index + 1..recorded.size {
    if recorded[later].kind is :marker(next) { return previous < next < time }
  }

  false
}

fn find_gaps(spans: [Span]) -> List<Int> {
  proved require is_orderly(spans)
  claim result.is_sorted()
  claim every tick: Int { result.has(tick) == has_gap_at(spans, tick) }

  var gaps = List<Int>()
  for index in 1..spans.size {
    if spans[index].follows_gap { gaps.push(spans[index - 1].end()) }
  }

  gaps
}

fn find_measured_starts(changes: [Change], tolerance: Tolerance) -> List<Int> {
  claim lists_measured_starts(result, changes, tolerance)

  var starts = List<Int>()
  for index in 0..changes.size {
    invariant every i: Int {
      starts.has(i) == (i < index and is_measured_at(changes, tolerance, i))
    }

    if is_measured(changes, index, tolerance) { starts.push(index) }
  }

  starts
}
