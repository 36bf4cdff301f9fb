// Works out what the health report says of a board's clock.

part of clocks

// Returns each thing that went wrong in a recording that stopped just before the tick `end`.
pub fn Timeline.faults(self, end: Int) -> List<Loss> {
  var faults = List.filled(@gaps.size, Loss.broken_stream)
  for index, change in @changes {
    match change.kind {
      :loss(loss) => faults.push(loss)
      :marker(_) => {
        next_change = @changes.get(index + 1)?.tick else end
        last_tick = min(next_change, @first_gap_after(index) else end) - 1
        last_trusted = change.tick + min(last_tick - change.tick, @tolerance.holdover)
        if @place(last_trusted) is :lost(:slip) { faults.push(:slip) }
        if last_tick - change.tick > @tolerance.holdover { faults.push(:marker_overdue) }
      }
    }
  }

  faults
}

// Whether the shared time went back. One stale marker alone may just have been misread.
pub fn Timeline.went_back(self) -> Bool {
  claim result == @spec_went_back()

  var is_last_stale = false
  for index, change in @changes {
    invariant is_last_stale == @follows_stale(index)

    match change.kind {
      :marker(_) => is_last_stale = false
      :loss(:stale_marker) if is_last_stale => return true
      :loss(:stale_marker) => is_last_stale = true
      :loss(_) => {}
    }
  }

  false
}

// Whether another board was still running more than the holdover after this one's last marker.
// Only a measured interval shows that, since a marker that's outside one may have been misread.
pub fn Timeline.is_outlasted_by(self, other: Timeline) -> Bool {
  claim result == @spec_is_outlasted_by(other)

  last_marker = @marker_times.last() else return false
  start = other.measured_starts.last() else return false
  :marker(end) = other.changes[start + 1].kind else panic("a measured interval ends at a marker")
  end - last_marker > @tolerance.holdover
}

// Counts the measured intervals whose rate differs from that of the measured interval before.
pub fn Timeline.count_rate_changes(self, window: Ticks) -> Int {
  claim result == range_list(1, @measured_starts.size).count(n => @changes_rate_at(n, window))

  var count = 0
  for i in 1..@measured_starts.size {
    invariant count == range_list(1, i).count(n => @changes_rate_at(n, window))

    previous = @measured_interval(@measured_starts[i - 1])
    if @measured_interval(@measured_starts[i]).differs_in_rate(previous, window) { count += 1 }
  }

  count
}

// Whether two rates are more than the window apart over the shorter interval, even if each interval
// is a tick out.
fn Interval.differs_in_rate(self, other: Interval, window: Ticks) -> Bool {
  claim if @shared_ticks > 0 and other.shared_ticks > 0 {
    result
      == spec_differs_in_rate((@ticks, @shared_ticks), (other.ticks, other.shared_ticks), window)
  }

  // The shorter length cancels out of both sides, which keeps them within an i128.
  (i128(@ticks) * other.shared_ticks - i128(other.ticks) * @shared_ticks).abs()
    > (i128(window) + 2) * max(@shared_ticks, other.shared_ticks)
}

// Returns how fast the clock ran, in parts per million, if any measured interval measured it.
pub fn Timeline.drift(self) -> F64? {
  var ticks = 0, shared_ticks = 0
  for start in @measured_starts {
    interval = @measured_interval(start)
    ticks += interval.ticks
    shared_ticks += interval.shared_ticks
  }

  if shared_ticks == 0 { return none }
  F64(ticks - shared_ticks) * F64(million) / F64(shared_ticks)
}
