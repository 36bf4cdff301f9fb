// Turns one board's ticks into shared time, and knows when it can't.

part clock_rules, sync_rules, warning_rules

import ./blocks { MarkerTime, Signal, SignalKind }
import ./spans { Span, is_orderly }

const million = 1_000_000

pub type PartsPerMillion = Int where 0 <= it <= million
pub type Ticks = Int where it >= 0

pub data Tolerance {
  holdover: Ticks,             // how long a marker is trusted for
  max_drift: PartsPerMillion,  // how fast or slow a healthy clock may run
}

// Why a board isn't synchronized.
pub type Loss = no_marker_yet | broken_stream | unlock | stale_marker | slip | marker_overdue

pub type Placement = at(Int) | lost(Loss)

// Something that starts or ends synchronization.
pub data Change { tick: Int, kind: ChangeKind }
pub type ChangeKind = marker(MarkerTime) | loss(Loss)

// A gap, where blocks are missing, ends synchronization too. It isn't among the changes because the
// clock runs on through it, so the markers on either side can still be compared.
pub type Timeline {
  pub readonly changes: List<Change>,
  gaps: List<Int>,  // the first tick of each gap
  pub readonly marker_times: List<MarkerTime>,  // the shared time of each marker that was trusted
  measured_starts: List<Int>,  // the index in `changes` at which each measured interval starts
  tolerance: Tolerance,
}
  claim are_in_order(@changes)
  claim @gaps.is_sorted()
  claim lists_marker_times(@marker_times, @changes)
  claim lists_measured_starts(@measured_starts, @changes, @tolerance)

// From one marker to the next, with no other change between them.
data Interval { ticks: Int, shared_ticks: Int }

pub fn Timeline.new(spans: [Span], tolerance: Tolerance) -> Timeline {
  proved require is_orderly(spans)
  claim result.is_built_from(spans, tolerance)

  recorded = list_changes(spans)
  var changes = List<Change>(), marker_times = List<MarkerTime>()
  for index, change in recorded {
    invariant changes.size == index
    invariant every i in 0..index { changes[i] == meaning(spans, tolerance, recorded[i]) }
    invariant are_in_order(changes) and lists_marker_times(marker_times, changes)
    invariant every i in 0..index {
      if recorded[i].kind is :marker(time) and not is_late_in(spans, tolerance, recorded[i]) {
        marker_times.last() is some(latest) and time <= latest
      }
    }

    :marker(time) = change.kind else {
      changes.push(change)
      continue
    }

    // Trusting a marker that isn't fresh would put two different moments at the same shared time.
    is_fresh = if marker_times.last() is some(latest) { latest < time } else { true }

    // Both tests mean the same of the list as they do of the blocks.
    prove is_fresh == is_fresh_in(spans, tolerance, change)
    proof same_lateness(recorded, spans, tolerance, index)

    if not is_fresh or is_late(recorded, index, tolerance) {
      changes.push(Change { tick: change.tick, kind: :loss(:stale_marker) })
    } else {
      changes.push(change)
      marker_times.push(time)
    }
  }

  measured_starts = find_measured_starts(changes, tolerance)
  Timeline { changes, gaps: find_gaps(spans), marker_times, measured_starts, tolerance }
}

// Returns every jump, unlock and marker, whether or not the marker can be trusted.
fn list_changes(spans: [Span]) -> List<Change> {
  proved require is_orderly(spans)
  claim is_record_of(result, spans)

  var changes = List<Change>()
  for index, span in spans {
    invariant every change in changes {
      index > 0 and change.tick < spans[index - 1].start + spans[index - 1].block.ticks
    }

    invariant ticks_rise(changes)
    invariant every change in changes { records(spans, change) }
    invariant every done in spans[..index] {
      lists_signals(changes, done.start, done.block.signals)
    }

    invariant every i in 1..index { lists_jump_before(changes, spans, i) }

    if index > 0 and not span.is_continuation and not span.follows_gap {
      changes.push(Change { tick: spans[index - 1].end(), kind: :loss(:broken_stream) })
    }

    for at, signal in span.block.signals {
      // Every change so far comes before this signal, apart from a jump on its own tick.
      invariant every change in changes {
        (change.tick < span.start
            or (change.tick == span.start and change.kind is :loss(:broken_stream)))
          or (at > 0 and change.tick <= span.start + span.block.signals[at - 1].offset)
      }

      kind: ChangeKind = match signal.kind {
        :marker(time) => :marker(time)
        :unlock => :loss(:unlock)
      }

      changes.push(Change { tick: span.start + signal.offset, kind })
    }
  }

  changes
}

// Whether a marker is known to read too late. Trusting it would make the good ones after it stale.
fn is_late(recorded: [Change], index: Size, tolerance: Tolerance) -> Bool {
  claim result == is_late_at(recorded, tolerance, index)

  is_outvoted(recorded, index, tolerance) or overshoots(recorded, index, tolerance)
}

// The next two markers agree on an earlier time, and the one before doesn't back this one.
fn is_outvoted(recorded: [Change], index: Size, tolerance: Tolerance) -> Bool {
  claim result == is_outvoted_at(recorded, tolerance, index)

  (interval_after(recorded, index) is some(interval) and interval.shared_ticks <= 0)
    and is_measured(recorded, index + 1, tolerance)
    and not is_measured(recorded, index - 1, tolerance)
}

// This marker shows a slip against the one before, and the next reads between the two. It has to be
// the later of the two, or the good marker that follows a late one would be stale as well.
fn overshoots(recorded: [Change], index: Size, tolerance: Tolerance) -> Bool {
  claim result == overshoots_at(recorded, tolerance, index)

  some(:marker(previous)) = recorded.get(index - 1)?.kind else return false
  some(:marker(time)) = recorded.get(index)?.kind else return false
  if is_measured(recorded, index - 1, tolerance) { return false }

  for later in index + 1..recorded.size {
    if recorded[later].kind is :marker(next) { return previous < next < time }
  }

  false
}

fn is_measured(changes: [Change], index: Int, tolerance: Tolerance) -> Bool {
  claim result == is_measured_at(changes, tolerance, index)

  interval_after(changes, index) is some(interval) and not interval.is_slip(tolerance.max_drift)
}

fn find_gaps(spans: [Span]) -> List<Int> {
  proved require is_orderly(spans)
  claim result.is_sorted()
  claim every tick: Int { result.has(tick) == has_gap_at(spans, tick) }

  var gaps = List<Int>()
  for index in 1..spans.size {
    if spans[index].follows_gap { gaps.push(spans[index - 1].end()) }
  }

  gaps
}

fn find_measured_starts(changes: [Change], tolerance: Tolerance) -> List<Int> {
  claim lists_measured_starts(result, changes, tolerance)

  var starts = List<Int>()
  for index in 0..changes.size {
    invariant every i: Int {
      starts.has(i) == (i < index and is_measured_at(changes, tolerance, i))
    }

    if is_measured(changes, index, tolerance) { starts.push(index) }
  }

  starts
}

pub fn Timeline.place(self, tick: Int) -> Placement {
  // A time needs a recent marker, which is the latest change, and which no later one contradicts.
  claim if result is :at(time) {
    any i in 0..@changes.size {
      @keeps_sync_at(i, tick)
        and @is_estimate_at(i, tick - @changes[i].tick, time - @time_of(i))
        and not @passes_next_marker_at(i, time)
    }
  }

  // Nothing else costs a tick its time.
  claim if result is :lost(loss) {
    every i in 0..@changes.size {
      if @keeps_sync_at(i, tick) {
        loss is :slip and any time: Int {
          @is_estimate_at(i, tick - @changes[i].tick, time - @time_of(i))
            and @passes_next_marker_at(i, time)
        }
      }
    }
  }

  index = @changes.partition_point(change => change.tick <= tick) - 1
  if @first_gap_after(index) is some(gap) and gap <= tick { return :lost(:broken_stream) }

  latest = @changes.get(index) else return :lost(:no_marker_yet)
  match latest.kind {
    :loss(loss) => :lost(loss)
    :marker(time) => {
      elapsed = tick - latest.tick
      if elapsed > @tolerance.holdover { return :lost(:marker_overdue) }

      // Nothing says when the clock slipped, so the whole interval is in doubt.
      if @is_contradicted(index) { return :lost(:slip) }

      estimate = @estimate(index, time, elapsed)
      if @passes_next_marker(time, estimate) { :lost(:slip) } else { :at(estimate) }
    }
  }
}

// Returns the first gap after the change at `index`, or the first of all if `index` is -1.
fn Timeline.first_gap_after(self, index: Int) -> Int? {
  change = @changes.get(index) else return @gaps.first()
  @gaps.get(@gaps.partition_point(gap => gap <= change.tick))
}

fn Timeline.estimate(self, index: Int, time: MarkerTime, elapsed: Int) -> Int {
  proved require 0 <= index < @changes.size and elapsed >= 0
  claim @is_estimate_at(index, elapsed, result - time)

  time + elapsed + @drift_correction(index, elapsed)
}

// No interval is measured across an unlock or a jump, but the marker after one still came after
// every tick before it. A time that's later than that marker's is wrong, and could make a false
// event.
fn Timeline.passes_next_marker(self, time: MarkerTime, estimate: Int) -> Bool {
  claim result == any change in @changes { change.kind is :marker(next) and time < next < estimate }

  next = @marker_times.get(@marker_times.partition_point(each => each <= time)) else return false
  estimate > next
}

// Returns none unless the change at `index` and the next are both markers.
fn interval_after(changes: [Change], index: Int) -> Interval? {
  first = try changes.get(index)
  second = try changes.get(index + 1)
  (:marker(from), :marker(to)) = (first.kind, second.kind) else return none
  Interval { ticks: second.tick - first.tick, shared_ticks: to - from }
}

// A marker arrives between two ticks, so even a perfect clock may be one tick out.
fn Interval.is_slip(self, max_drift: PartsPerMillion) -> Bool {
  i128((@shared_ticks - @ticks).abs() - 1) * million > i128(@shared_ticks) * max_drift
}

fn Timeline.is_contradicted(self, index: Int) -> Bool {
  claim result == @is_contradicted_at(index)

  if @changes.get(index + 1)?.kind is some(:loss(:stale_marker)) { return true }
  interval_after(@changes, index) is some(interval) and interval.is_slip(@tolerance.max_drift)
}

fn Timeline.measured_interval(self, start: Int) -> Interval {
  interval_after(@changes, start) else panic("a measured interval starts there")
}

// Spreads an interval's drift evenly over it. With no next marker, the last measured interval
// before stands in, or else the first after, but for no more than its own length, since a short one
// says little about the clock's rate.
fn Timeline.drift_correction(self, index: Int, elapsed: Int) -> Int {
  count_so_far = @measured_starts.partition_point(start => start <= index)
  nearest = @measured_starts[..count_so_far].last() else @measured_starts.first() else return 0
  interval = @measured_interval(nearest)
  drift = interval.shared_ticks - interval.ticks
  drift.mul_div(min(elapsed, interval.ticks), interval.ticks, :half_even)
    else panic("two markers are never on the same tick")
}

// Returns each thing that went wrong in a recording that stopped just before the tick `end`.
pub fn Timeline.faults(self, end: Int) -> List<Loss> {
  var faults = List.filled(@gaps.size, Loss.broken_stream)
  for index, change in @changes {
    match change.kind {
      :loss(loss) => faults.push(loss)
      :marker(_) => {
        next_change = @changes.get(index + 1)?.tick else end
        last_tick = min(next_change, @first_gap_after(index) else end) - 1
        last_trusted = change.tick + min(last_tick - change.tick, @tolerance.holdover)
        if @place(last_trusted) is :lost(:slip) { faults.push(:slip) }
        if last_tick - change.tick > @tolerance.holdover { faults.push(:marker_overdue) }
      }
    }
  }

  faults
}

// Whether the shared time went back. One stale marker alone may just have been misread.
pub fn Timeline.went_back(self) -> Bool {
  claim result == @spec_went_back()

  var is_last_stale = false
  for index, change in @changes {
    invariant is_last_stale == @follows_stale(index)

    match change.kind {
      :marker(_) => is_last_stale = false
      :loss(:stale_marker) if is_last_stale => return true
      :loss(:stale_marker) => is_last_stale = true
      :loss(_) => {}
    }
  }

  false
}

// Whether another board was still running more than the holdover after this one's last marker.
// Only a measured interval shows that, since a marker that's outside one may have been misread.
pub fn Timeline.is_outlasted_by(self, other: Timeline) -> Bool {
  claim result == @spec_is_outlasted_by(other)

  last_marker = @marker_times.last() else return false
  start = other.measured_starts.last() else return false
  :marker(end) = other.changes[start + 1].kind else panic("a measured interval ends at a marker")
  end - last_marker > @tolerance.holdover
}

// Counts the measured intervals whose rate differs from that of the measured interval before.
pub fn Timeline.count_rate_changes(self, window: Ticks) -> Int {
  claim result == range_list(1, @measured_starts.size).count(n => @changes_rate_at(n, window))

  var count = 0
  for i in 1..@measured_starts.size {
    invariant count == range_list(1, i).count(n => @changes_rate_at(n, window))

    previous = @measured_interval(@measured_starts[i - 1])
    if @measured_interval(@measured_starts[i]).differs_in_rate(previous, window) { count += 1 }
  }

  count
}

// Whether two rates are more than the window apart over the shorter interval, even if each interval
// is a tick out.
fn Interval.differs_in_rate(self, other: Interval, window: Ticks) -> Bool {
  claim if @shared_ticks > 0 and other.shared_ticks > 0 {
    result
      == spec_differs_in_rate((@ticks, @shared_ticks), (other.ticks, other.shared_ticks), window)
  }

  // The shorter length cancels out of both sides, which keeps them within an i128.
  (i128(@ticks) * other.shared_ticks - i128(other.ticks) * @shared_ticks).abs()
    > (i128(window) + 2) * max(@shared_ticks, other.shared_ticks)
}

// Returns how fast the clock ran, in parts per million, if any measured interval measured it.
pub fn Timeline.drift(self) -> F64? {
  var ticks = 0, shared_ticks = 0
  for start in @measured_starts {
    interval = @measured_interval(start)
    ticks += interval.ticks
    shared_ticks += interval.shared_ticks
  }

  if shared_ticks == 0 { return none }
  F64(ticks - shared_ticks) * F64(million) / F64(shared_ticks)
}
