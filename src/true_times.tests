// Checks the times of generated runs against when their hits really happened.
//
// The model in random_runs.tests follows the command's rules, so it shares their mistakes. These
// tests know only the truth, and use the laboratory's own scale and the default tolerance.

import ./blocks
import ./clocks { Placement, Tolerance }
import ./old_writer { WriterSettings }
import ./readout { Rules }
import ./recording { Input, joined, record }

const marker_period = 1_000_000
const blocks_per_period = 10
const block_ticks = marker_period / blocks_per_period
const rules = Rules { window: 10, tolerance: Tolerance { holdover: 1_100_000, max_drift: 100 } }

// How long after a period's marker each thing happens.
const hit_delays = [100_000, 400_000, 700_000, 900_000]
const slip_delay = 200_000
const loss_delay = 800_000

type Drift = Int where -100 <= it <= 100
type Loss = nothing | unlock | lost_block | repeated_block
type HalfPeriods = Int where 0 <= it <= 20

table Slip | ticks: Int {
  gains    | 300
  loses    | -300
}

// What happens to a board from one marker to the next.
data Period { misread_marker: HalfPeriods?, slip: Slip?, loss: Loss }
type Periods = List<Period> where 1 <= it.size <= 8

fn marker_reading(periods: [Period], index: Int) -> Int {
  (periods[index].misread_marker else (2 * index)) * marker_period / 2
}

fn marker_error(periods: [Period], index: Int) -> Int {
  marker_reading(periods, index) - index * marker_period
}

// How far out a time is, apart from drift, if it's counted from its period's marker.
fn clock_error(periods: [Period], index: Int, delay: Int) -> Int {
  slipped = if delay > slip_delay { periods[index].slip?.ticks else 0 } else { 0 }
  marker_error(periods, index) + slipped
}

// How far the next marker is from where the clock should put it, if the two can be compared.
fn mismatch(periods: [Period], index: Int) -> Int? {
  if index + 1 == periods.size or periods[index].loss is :unlock | :repeated_block { return none }
  marker_error(periods, index + 1) - clock_error(periods, index, marker_period)
}

// Whether a period is healthy, and begins with a marker that can't be taken for a repeat.
fn shows_rate(periods: [Period], index: Int) -> Bool {
  mismatch(periods, index) == 0
    and every i in 0..index { marker_reading(periods, i) < marker_reading(periods, index) }
}

fn follows_loss(periods: [Period], time: Int) -> Bool {
  periods[time / marker_period].loss is not :nothing and time % marker_period > loss_delay
}

// Returns what the command makes of each hit, and the hit's true time.
fn placements(periods: [Period], drift: Drift) -> List<(Placement, Int)> {
  // Everything happens near the middle of a block.
  var inputs = List<(Int, Input)>(), true_times = List<Int>(), lead = block_ticks / 2
  for index, period in periods {
    start = index * marker_period
    for delay in 0..marker_period by block_ticks {
      time = start + delay
      tick = lead + time + time * drift / 1_000_000
      if delay == 0 { inputs.push((tick, :marker(marker_reading(periods, index)))) }

      if hit_delays.has(delay) {
        inputs.push((tick, :pulse(0, [1])))
        true_times.push(time)
      }

      if delay == slip_delay and period.slip is some(slip) { lead += slip.ticks }
      if delay == loss_delay and period.loss is :unlock {
        inputs.push((tick, :unlock))
        lead += 777
      }
    }
  }

  var arriving = record(WriterSettings { clock: 0xfff00000, block_ticks }, inputs)
  for index, period in reverse periods {
    at = index * blocks_per_period + loss_delay / block_ticks
    if period.loss is :lost_block { _ = arriving.remove(at) }
    if period.loss is :repeated_block { arriving.insert(at, arriving[at]) }
  }

  unmatched = readout.build(blocks.decode(joined(arriving)).blocks, rules).unmatched
  expect unmatched.size == true_times.size
  unmatched.map(each => (each.placement, true_times[each.pulse_id]))
}

test "no hit gets a wrong time, if the markers can show it" (periods: Periods, drift: Drift) {
  is_measured = any index in 0..periods.size { shows_rate(periods, index) }
  max_error = if is_measured { 1 } else { drift.abs() }

  for (placement, true_time) in placements(periods, drift) {
    :at(time) = placement else continue
    index = true_time / marker_period
    is_exposed = mismatch(periods, index) is some(ticks) and ticks != 0
    hidden_error = if is_exposed {
      0
    } else {
      clock_error(periods, index, true_time % marker_period)
    }

    expect (time - hidden_error - true_time).abs() <= max_error
  }
}

test "a hit gets a time, unless a fault explains why not" (periods: Periods, drift: Drift) {
  for (placement, true_time) in placements(periods, drift) {
    index = true_time / marker_period
    errors = List.filled_by(periods.size, i => marker_error(periods, i)).first_items(index + 2)
    has_slip = periods[index].slip is not none
    expect placement is :at(_)
      or follows_loss(periods, true_time)
      or has_slip
      or errors.any(error => error != 0)
  }
}

type EarlyPeriod = Int where 0 <= it <= 5

test "one misread marker costs only the periods on either side of it" (
  misread: EarlyPeriod,
  reading: HalfPeriods,
  loses_block: [Bool; 8],
  drift: Drift,
) {
  var periods = loses_block.map(loses => {
    Period { misread_marker: none, slip: none, loss: if loses { :lost_block } else { :nothing } }
  })

  periods[misread].misread_marker = reading
  for (placement, true_time) in placements(periods, drift) {
    index = true_time / marker_period
    match placement {
      :at(time) => expect (time - true_time).abs() <= 1
      :lost(_) => expect misread - 1 <= index <= misread or follows_loss(periods, true_time)
    }
  }
}

type LaterPeriod = Int where 1 <= it <= 7

test "a misread marker that the one before exposes costs no more, whatever follows it" (
  misread: LaterPeriod,
  reading: HalfPeriods,
  losses: [Loss; 8],
  drift: Drift,
) {
  var periods = losses.map(loss => Period { misread_marker: none, slip: none, loss })
  periods[misread].misread_marker = reading
  if mismatch(periods, misread - 1) is none { periods[misread - 1].loss = :nothing }

  // If it reads the same as the next marker, that one may pass for a repeat.
  last_spoiled = if reading == 2 * (misread + 1) { misread + 1 } else { misread }
  for (placement, true_time) in placements(periods, drift) {
    expect placement is :at(_)
      or misread - 1 <= true_time / marker_period <= last_spoiled
      or follows_loss(periods, true_time)
  }
}
