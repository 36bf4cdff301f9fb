// Gives a tick its shared time, or the reason why it has none.

part of clocks

pub fn Timeline.place(self, tick: Int) -> Placement {
  // A time needs a recent marker, which is the latest change, and which no later one contradicts.
  claim if result is :at(time) {
    any i in 0..@changes.size {
      @keeps_sync_at(i, tick)
        and @is_estimate_at(i, tick - @changes[i].tick, time - @time_of(i))
        and not @passes_next_marker_at(i, time)
    }
  }

  // Nothing else costs a tick its time.
  claim if result is :lost(loss) {
    every i in 0..@changes.size {
      if @keeps_sync_at(i, tick) {
        loss is :slip and any time: Int {
          @is_estimate_at(i, tick - @changes[i].tick, time - @time_of(i))
            and @passes_next_marker_at(i, time)
        }
      }
    }
  }

  index = @changes.partition_point(change => change.tick <= tick) - 1
  if @first_gap_after(index) is some(gap) and gap <= tick { return :lost(:broken_stream) }

  latest = @changes.get(index) else return :lost(:no_marker_yet)
  match latest.kind {
    :loss(loss) => :lost(loss)
    :marker(time) => {
      elapsed = tick - latest.tick
      if elapsed > @tolerance.holdover { return :lost(:marker_overdue) }

      // Nothing says when the clock slipped, so the whole interval is in doubt.
      if @is_contradicted(index) { return :lost(:slip) }

      estimate = @estimate(index, time, elapsed)
      if @passes_next_marker(time, estimate) { :lost(:slip) } else { :at(estimate) }
    }
  }
}

// Returns the first gap after the change at `index`, or the first of all if `index` is -1.
fn Timeline.first_gap_after(self, index: Int) -> Int? {
  change = @changes.get(index) else return @gaps.first()
  @gaps.get(@gaps.partition_point(gap => gap <= change.tick))
}

fn Timeline.is_contradicted(self, index: Int) -> Bool {
  claim result == @is_contradicted_at(index)

  if @changes.get(index + 1)?.kind is some(:loss(:stale_marker)) { return true }
  interval_after(@changes, index) is some(interval) and interval.is_slip(@tolerance.max_drift)
}

fn Timeline.estimate(self, index: Int, time: MarkerTime, elapsed: Int) -> Int {
  proved require 0 <= index < @changes.size and elapsed >= 0
  claim @is_estimate_at(index, elapsed, result - time)

  time + elapsed + @drift_correction(index, elapsed)
}

// Spreads an interval's drift evenly over it. With no next marker, the last measured interval
// before stands in, or else the first after, but for no more than its own length, since a short one
// says little about the clock's rate.
fn Timeline.drift_correction(self, index: Int, elapsed: Int) -> Int {
  count_so_far = @measured_starts.partition_point(start => start <= index)
  nearest = @measured_starts[..count_so_far].last() else @measured_starts.first() else return 0
  interval = @measured_interval(nearest)
  drift = interval.shared_ticks - interval.ticks
  drift.mul_div(min(elapsed, interval.ticks), interval.ticks, :half_even)
    else panic("two markers are never on the same tick")
}

// No interval is measured across an unlock or a jump, but the marker after one still came after
// every tick before it. A time that's later than that marker's is wrong, and could make a false
// event.
fn Timeline.passes_next_marker(self, time: MarkerTime, estimate: Int) -> Bool {
  claim result == any change in @changes { change.kind is :marker(next) and time < next < estimate }

  next = @marker_times.get(@marker_times.partition_point(each => each <= time)) else return false
  estimate > next
}
