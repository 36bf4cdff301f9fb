// Checks the times of generated runs against when their hits really happened.
//
// The model in random_runs.tests follows the command's rules, so it shares their mistakes. These
// tests know only the truth, and use the laboratory's own scale and the default tolerance.

import ./blocks
import ./clocks { Placement, Tolerance }
import ./old_writer { Setup }
import ./readout { Rules }
import ./recording { Input, joined, record }

const marker_period = 1_000_000
const blocks_per_period = 10
const block_ticks = marker_period / blocks_per_period
const rules = Rules { window: 10, tolerance: Tolerance { holdover: 1_100_000, max_drift: 100 } }

// How long after a period's marker each thing happens.
const hit_delays = [100_000, 400_000, 700_000, 900_000]
const loss_delay = 800_000

type Drift = Int where -100 <= it <= 100
type Loss = nothing | unlock | lost_block

// What happens to a board from one marker to the next.
data Period { loss: Loss }
type Periods = List<Period> where 1 <= it.size <= 8

// Returns what the command makes of each hit, and the hit's true time.
fn placements(periods: [Period], drift: Drift) -> List<(Placement, Int)> {
  // Everything happens near the middle of a block.
  var inputs = List<(Int, Input)>(), true_times = List<Int>(), lead = block_ticks / 2
  for index, period in periods {
    start = index * marker_period
    for delay in 0..marker_period by block_ticks {
      time = start + delay
      tick = lead + time + time * drift / 1_000_000
      if delay == 0 { inputs.push((tick, :marker(time))) }
      if hit_delays.has(delay) {
        inputs.push((tick, :pulse(0, [1])))
        true_times.push(time)
      }

      if delay == loss_delay and period.loss is :unlock {
        inputs.push((tick, :unlock))
        lead += 777
      }
    }
  }

  var arriving = record(Setup { clock: 0xfff00000, block_ticks }, inputs)
  for index, period in reverse periods {
    if period.loss is :lost_block {
      _ = arriving.remove(index * blocks_per_period + loss_delay / block_ticks)
    }
  }

  unmatched = readout.build(blocks.decode(joined(arriving)).blocks, rules).unmatched
  expect unmatched.size == true_times.size
  unmatched.map(each => (each.placement, true_times[each.pulse_id]))
}

test "a hit gets its true time, unless a fault comes near it" (periods: Periods, drift: Drift) {
  // Without one healthy period between two markers, the clock's rate may be unknown.
  is_measured = periods[..periods.size - 1].any(period => period.loss is :nothing)
  max_error = if is_measured { 1 } else { drift.abs() }

  for (placement, true_time) in placements(periods, drift) {
    period = periods[true_time / marker_period]
    match placement {
      :at(time) => expect (time - true_time).abs() <= max_error
      :lost(_) => expect period.loss is not :nothing and true_time % marker_period > loss_delay
    }
  }
}
