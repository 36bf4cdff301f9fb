// What a timeline promises, in terms of its own list of changes. Only proofs use this.
//
// The code works on that list, so these rules check it a function at a time. They're the step from
// the code to sync_rules.stet, which states the same rules of the blocks.

part of clocks

// Ticks never go back, and only a break is followed on its own tick.
spec fn ticks_rise(changes: [Change]) -> Bool {
  every j, later in changes {
    every i in 0..j {
      changes[i].tick <= later.tick
        and (changes[i].tick < later.tick or changes[i].kind is :loss(:broken_stream))
    }
  }
}

// The markers' times rise too.
spec fn are_in_order(changes: [Change]) -> Bool {
  ticks_rise(changes) and every j, later in changes {
    every i in 0..j {
      if changes[i].kind is :marker(time) and later.kind is :marker(next) { time < next }
    }
  }
}

spec fn is_record_of(changes: [Change], spans: [Span]) -> Bool {
  ticks_rise(changes)
    and (every change in changes { records(spans, change) })
    and every change: Change {
      if records(spans, change) { changes.has(change) }
    }
}

spec fn lists_signals(changes: [Change], start: Int, signals: [Signal]) -> Bool {
  every signal in signals {
    any change in changes {
      change.tick == start + signal.offset and change.kind == kind_of(signal.kind)
    }
  }
}

spec fn lists_jump_before(changes: [Change], spans: [Span], i: Int) -> Bool {
  if 0 < i < spans.size and follows_jump(spans[i]) {
    any change in changes {
      change.tick == spans[i - 1].start + spans[i - 1].block.ticks
        and change.kind is :loss(:broken_stream)
    }
  }
}

spec fn lists_marker_times(times: [MarkerTime], changes: [Change]) -> Bool {
  (every j in 0..times.size {
    every i in 0..j { times[i] < times[j] }
  })
    and (every change in changes {
      if change.kind is :marker(time) { times.has(time) }
    })
    and every time in times {
      any change in changes { change.kind == :marker(time) }
    }
}

spec fn lists_measured_starts(starts: [Int], changes: [Change], tolerance: Tolerance) -> Bool {
  (every j in 0..starts.size {
    every i in 0..j { starts[i] < starts[j] }
  }) and every i: Int { starts.has(i) == is_measured_at(changes, tolerance, i) }
}

spec fn is_measured_at(changes: [Change], tolerance: Tolerance, i: Int) -> Bool {
  0 <= i < changes.size - 1
    and changes[i].kind is :marker(_)
    and changes[i + 1].kind is :marker(_)
    and agree(tolerance, changes[i], changes[i + 1])
}

spec fn is_late_at(changes: [Change], tolerance: Tolerance, i: Int) -> Bool {
  is_outvoted_at(changes, tolerance, i) or overshoots_at(changes, tolerance, i)
}

spec fn is_outvoted_at(changes: [Change], tolerance: Tolerance, i: Int) -> Bool {
  0 <= i < changes.size - 1
    and changes[i].kind is :marker(time)
    and changes[i + 1].time() <= time
    and is_measured_at(changes, tolerance, i + 1)
    and not is_measured_at(changes, tolerance, i - 1)
}

spec fn overshoots_at(changes: [Change], tolerance: Tolerance, i: Int) -> Bool {
  0 < i < changes.size
    and changes[i - 1].kind is :marker(previous)
    and changes[i].kind is :marker(time)
    and not agree(tolerance, changes[i - 1], changes[i])
    and any j in i + 1..changes.size {
      changes[j].kind is :marker(next)
        and previous < next < time
        and every k in i + 1..j { changes[k].kind is :loss(_) }
    }
}

spec fn Timeline.is_marker(self, i: Int) -> Bool {
  0 <= i < @changes.size and @changes[i].kind is :marker(_)
}

spec fn Timeline.time_of(self, i: Int) -> Int {
  if 0 <= i < @changes.size and @changes[i].kind is :marker(time) { time } else { 0 }
}

spec fn Timeline.tick_of(self, i: Int) -> Int {
  if 0 <= i < @changes.size { @changes[i].tick } else { 0 }
}

spec fn Timeline.has_interval(self, i: Int) -> Bool { @is_marker(i) and @is_marker(i + 1) }
spec fn Timeline.ticks_after(self, i: Int) -> Int { @tick_of(i + 1) - @tick_of(i) }
spec fn Timeline.shared_ticks_after(self, i: Int) -> Int { @time_of(i + 1) - @time_of(i) }

spec fn Timeline.is_measured_at(self, i: Int) -> Bool { is_measured_at(@changes, @tolerance, i) }

spec fn Timeline.is_contradicted_at(self, i: Int) -> Bool {
  (@has_interval(i) and not @is_measured_at(i))
    or (0 <= i + 1 < @changes.size and @changes[i + 1].kind is :loss(:stale_marker))
}

spec fn Timeline.keeps_sync_at(self, i: Int, tick: Int) -> Bool {
  @is_marker(i)
    and 0 <= tick - @tick_of(i) <= @tolerance.holdover
    and (i + 1 == @changes.size or tick < @tick_of(i + 1))
    and not @is_contradicted_at(i)
    and every gap in @gaps { gap <= @tick_of(i) or tick < gap }
}

spec fn Timeline.is_estimate_at(self, i: Int, elapsed: Int, shared_elapsed: Int) -> Bool {
  measured = @measured_for(i)
  if not @is_measured_at(measured) { return shared_elapsed == elapsed }
  is_at_rate(@ticks_after(measured), @shared_ticks_after(measured), elapsed, shared_elapsed)
}

// The last measured interval that starts at or before `i`, or else the first of all.
spec fn Timeline.measured_for(self, i: Int) -> Int {
  opaque

  claim if @is_measured_at(i) { result == i }
  claim every j: Int {
    if @is_measured_at(j) { @is_measured_at(result) }
  }

  claim every j: Int {
    if @is_measured_at(j) {
      if j <= i { j <= result <= i } else { result <= j }
    }
  }

  @measured_starts.get(@measured_starts.find_last_where(start => start <= i) else 0) else i
}

spec fn Timeline.passes_next_marker_at(self, i: Int, time: Int) -> Bool {
  any j in i + 1..@changes.size { @is_marker(j) and @time_of(j) < time }
}

// A board's times never go back, whatever happened between the two ticks.
pub proof fn times_keep_their_order(timeline: Timeline, early: Int, late: Int) {
  require early <= late

  claim if timeline.place(early) returns :at(first) {
    if timeline.place(late) returns :at(second) { first <= second }
  }

  prove every i in 0..timeline.changes.size {
    every first: Int {
      every second: Int {
        (tick, time) = (timeline.tick_of(i), timeline.time_of(i))
        if early < late
            and timeline.is_estimate_at(i, early - tick, first - time)
            and timeline.is_estimate_at(i, late - tick, second - time) {
          first <= second
        }
      }
    }
  } by {
    spec measured = timeline.measured_for(i)
    spec (tick, time) = (timeline.tick_of(i), timeline.time_of(i))
    rate_keeps_order(
      timeline.ticks_after(measured),
      timeline.shared_ticks_after(measured),
      (early - tick, first - time),
      (late - tick, second - time),
    )
  }
}

proof fn rate_keeps_order(ticks: Int, shared_ticks: Int, early: (Int, Int), late: (Int, Int)) {
  claim if ticks > 0
      and shared_ticks > 0
      and early.0 < late.0
      and is_at_rate(ticks, shared_ticks, early.0, early.1)
      and is_at_rate(ticks, shared_ticks, late.0, late.1) {
    early.1 <= late.1
  }
}

// Correcting for drift never moves a time by more than the allowed drift and two ticks, or to
// before its marker.
proof fn estimate_is_bounded(timeline: Timeline, i: Int, elapsed: Int, shared_elapsed: Int) {
  about timeline.is_estimate_at(i, elapsed, shared_elapsed)

  require elapsed >= 0 and timeline.is_estimate_at(i, elapsed, shared_elapsed)

  claim shared_elapsed >= 0
  claim is_within_drift(elapsed, shared_elapsed, timeline.tolerance.max_drift, 2)

  measured = timeline.measured_for(i)
  if timeline.is_measured_at(measured) {
    (ticks, shared_ticks) = (timeline.ticks_after(measured), timeline.shared_ticks_after(measured))
    part = min(elapsed, ticks)
    shared_part = shared_elapsed - (elapsed - part)
    part_is_within_drift(ticks, shared_ticks, part, shared_part, timeline.tolerance.max_drift)
  }
}

// Part of a measured interval is within the drift too, but for one more tick that rounding may add.
proof fn part_is_within_drift(
  ticks: Int,
  shared_ticks: Int,
  part: Int,
  shared_part: Int,
  drift: Int,
) {
  require ticks > 0, shared_ticks > 0, 0 <= part <= ticks, 0 <= drift <= 1_000_000
  require is_within_drift(ticks, shared_ticks, drift, 1)
  require 2 * (shared_part * ticks - part * shared_ticks).abs() <= ticks

  claim shared_part >= 0 and is_within_drift(part, shared_part, drift, 2)

  (error, part_error) = ((shared_ticks - ticks).abs(), (shared_part - part).abs())

  // The part has its share of the error, and up to half a tick from rounding.
  prove 2 * part_error * ticks <= 2 * part * error + ticks

  // That share is within its share of what the whole interval was allowed.
  prove part * error * 1_000_000 <= part * 1_000_000 + part * shared_ticks * drift
}
