// The command's tests of which pulses get a time, and which make an event.

import ../main { run_with }
import ../old_writer { WriterSettings }
import ../recording { Input, joined, record }
import ./helpers/boards { Hit, long_block, long_period, on_channel, record_for }
import ./helpers/command { save_with_any_damage }
import ./helpers/lines { event_json, pulse_json, unmatched_json }
import ./helpers/sample_run { save_run }

with main

// Returns a hit 20 ticks into each of these periods, whose sample is `base` plus the period.
fn hits_in(periods: [Int], base: Int) -> List<Hit> {
  periods.map(period => Hit(period * long_period + 20, value: u16(base + period)))
}

// Returns the events that such hits make, if board 0's base is 60 and board 1's is 70.
fn events_in(periods: [Int]) -> Text {
  var lines = ""
  for hit in hits_in(periods, 60) {
    Hit { tick, value, .. } = hit
    lines += event_json(
      tick,
      pulse_json(0, tick, tick, value),
      pulse_json(1, tick, tick, value + 10),
    )
  }

  lines
}

test "a narrower window or a shorter holdover breaks up the event" {
  save_run()
  (option, reason) = each(("--window 9", "alone"), ("--holdover 29", "marker_overdue"))
  expect run_with("first second {option}") == 0
  expect not Stdout.out.contains("event")
  expect Stdout.out.contains(
    `"{reason}","pulse":{"board":2,"channel":9`.replace(`{reason}`, reason)
  )
}

test "a hit that's alone leaves the next to open a window, which never stretches" {
  start: List<(Int, Input)> = [(0, :marker(0))]
  exit_code = save_with_any_damage(
    "run",
    record_for(80, WriterSettings { board: 0 }, start, on_channel(0, [10, 18]))
      + record_for(80, WriterSettings { board: 1 }, start, [Hit(28)])
      + record_for(80, WriterSettings { board: 2 }, start, [Hit(29)]),
  )

  expect run_with("run") == exit_code and Stderr.out.contains("events: 1, unmatched pulses: 2")
  expect Stdout.out
    == event_json(18, pulse_json(0, 18, 18, 40), pulse_json(1, 28, 28, 40))
      + unmatched_json("alone", pulse_json(0, 10, 10, 40))
      + unmatched_json("alone", pulse_json(2, 29, 29, 40))
}

test "a pulse has no time if it begins after the holdover and before the next marker" {
  first = record_for(
    80,
    WriterSettings { board: 0 },
    [(0, :marker(0)), (25, :marker(25)), (60, :marker(60))],
    on_channel(0, [30, 62]),
  )

  second = record_for(
    80,
    WriterSettings { board: 1 },
    [(0, :marker(0)), (59, :pulse(2, [40, 40])), (60, :marker(60))],
    [Hit(30), Hit(31, channel: 1), Hit(60, channel: 3)],
  )

  exit_code = save_with_any_damage("run", first + second)
  expect run_with("run --holdover 30") == exit_code and Stderr.out.contains("1 marker_overdue")
  reaches_marker = `{"board":1,"channel":2,"tick":59,"is_cut":false,"samples":[40,40]}`
  expect Stdout.out
    == event_json(30, pulse_json(0, 30, 30, 40), pulse_json(1, 30, 30, 40))
      + event_json(60, pulse_json(1, 60, 60, 40, channel: 3), pulse_json(0, 62, 62, 40))
      + unmatched_json("marker_overdue", pulse_json(1, none, 31, 40, channel: 1))
      + unmatched_json("marker_overdue", reaches_marker)
}

test "the allowed drift decides what's a slip" {
  Fs.files["fast"] =
    joined(record(WriterSettings {}, [(0, :marker(0)), (5, :pulse(0, [1])), (103, :marker(100))]))
  (limit, reason) = each((19_999, "slip"), (20_000, "alone"))
  expect run_with("fast --max-drift {limit}") == 0 and Stdout.out.contains(reason)
}

test "a clock at the limit of its drift makes an exact event, and one more tick is a slip" {
  recorded = [(0, 100, 60), (1, 106, 64), (2, 107, 64)].flat_map(
    ((board, marker_tick, hit_tick)) => {
      settings = WriterSettings { board: u8(board), block_ticks: 120 }
      record_for(120, settings, [(0, :marker(0)), (marker_tick, :marker(100))], [Hit(hit_tick)])
    }
  )

  exit_code = save_with_any_damage("run", recorded)
  expect run_with("run --max-drift 50000 --window 0") == exit_code
  expect Stderr.out.contains("60000.0  none")
  expect Stdout.out
    == event_json(60, pulse_json(0, 60, 60, 40), pulse_json(1, 60, 64, 40))
      + unmatched_json("slip", pulse_json(2, none, 64, 40))
}

test "a missing block cuts the pulses beside it, and ends sync until the next marker" {
  healthy = record_for(
    120,
    WriterSettings { board: 0, block_ticks: 120 },
    [(0, :marker(0)), (100, :marker(100))],
    on_channel(0, [10, 90, 110]),
  )

  broken = record_for(
    120,
    WriterSettings { board: 1, block_ticks: 40 },
    [(0, :marker(0)), (38, :pulse(2, [41, 42])), (80, :pulse(2, [41, 43])), (100, :marker(100))],
    [12, 91, 111].map(tick => Hit(tick, value: 41)),
  )

  exit_code = save_with_any_damage("run", [broken[0], healthy[0], broken[2]])
  expect run_with("run") == exit_code and Stderr.out.contains("1 broken_stream")
  before_gap = `{"board":1,"channel":2,"time":38,"tick":38,"is_cut":true,"samples":[41,42]}`
  after_gap = `{"board":1,"channel":2,"tick":80,"is_cut":true,"samples":[41,43]}`
  expect Stdout.out
    == event_json(10, pulse_json(0, 10, 10, 40), pulse_json(1, 12, 12, 41))
      + event_json(110, pulse_json(0, 110, 110, 40), pulse_json(1, 111, 111, 41))
      + unmatched_json("alone", pulse_json(0, 90, 90, 40))
      + unmatched_json("alone", before_gap)
      + unmatched_json("broken_stream", after_gap)
      + unmatched_json("broken_stream", pulse_json(1, none, 91, 41))
}

test "a missing block doesn't hide a slip" {
  // Board 1's clock gains 50 ticks soon after its first marker, so its hit came at 20.
  var slipped = record(WriterSettings { board: 1 }, [
    (0, :marker(0)),
    (70, :pulse(0, [1])),
    (250, :marker(200)),
  ])

  if each(false, true) { _ = slipped.remove(1) }
  exact = record(WriterSettings { board: 2 }, [(0, :marker(0)), (70, :pulse(0, [2]))])
  Fs.files["run"] = joined(slipped + exact)
  expect run_with("run") == 0 and not Stdout.out.contains("event")
  expect Stdout.out.contains(`"slip","pulse":{"board":1`) and Stderr.out.contains("1 slip")
}

test "a hit from before a marker makes no event with one from after it" {
  // Board 1's clock is 100 parts per million fast, so its hit came 10 ticks before the marker.
  fast = record(WriterSettings { board: 1, block_ticks: 100_000 }, [
    (0, :marker(0)),
    (1_000_090, :pulse(0, [1])),
    (1_000_095, :unlock),
    (1_000_100, :marker(1_000_000)),
  ])

  exact = record(WriterSettings { board: 2 }, [(0, :marker(1_000_000)), (90, :pulse(0, [2]))])
  Fs.files["run"] = joined(fast + exact)
  expect run_with("run") == 0 and not Stdout.out.contains("event")
  expect Stdout.out.contains(`"slip","pulse":{"board":1`) and Stderr.out.contains("1 slip")
}

test "a board that's back in sync is still corrected for its drift" {
  // Board 1's clock is 40 parts per million fast.
  fast = record(WriterSettings { board: 1, block_ticks: 100_000 }, [
    (0, :marker(0)),
    (1_000_040, :marker(1_000_000)),
    (1_500_000, :unlock),
    (2_000_080, :marker(2_000_000)),
    (2_500_100, :pulse(0, [1])),
  ])

  exact = record(WriterSettings { board: 2, block_ticks: 100_000 }, [
    (0, :marker(2_000_000)),
    (500_000, :pulse(0, [2])),
  ])

  Fs.files["run"] = joined(fast + exact)
  expect run_with("run") == 0 and Stdout.out.starts_with(`{"type":"event","time":2500000,`)
}

test "a marker that the next one goes back on makes no event" {
  // Board 1's marker at tick 100 should read 100, so its hit came long before board 2's.
  (first, reason) = each((Input.marker(0), "stale_marker"), (Input.unlock, "slip"))
  misled = record(WriterSettings { board: 1 }, [
    (0, first),
    (100, :marker(500)),
    (120, :pulse(0, [1])),
    (200, :marker(200)),
  ])

  exact = record(WriterSettings { board: 2 }, [(0, :marker(500)), (20, :pulse(0, [2]))])
  Fs.files["run"] = joined(misled + exact)
  expect run_with("run") == 0 and not Stdout.out.contains("event")
  expect Stdout.out.contains(unmatched_json(reason, pulse_json(1, none, 120, 1)))
}

test "a late marker doesn't spoil the later ones, even if an unlock follows it" {
  periods = [0, 1, 2, 3, 4]
  misread = [0, 1, 2 + (1 << 20), 3, 4]
  exit_code = save_with_any_damage("run", [
    long_block(WriterSettings { board: 0 }, periods, hits_in(periods, 60)),
    long_block(WriterSettings { board: 1 }, misread, hits_in(periods, 70), unlocks: [
      2 * long_period + 50,
    ]),
  ])

  expect run_with("run") == exit_code
  expect Stderr.out.contains("1 unlock, 1 stale_marker, 1 slip")
  expect Stdout.out
    == events_in([0, 3, 4])
      + unmatched_json("alone", pulse_json(0, 1_048_596, 1_048_596, 61))
      + unmatched_json("alone", pulse_json(0, 2_097_172, 2_097_172, 62))
      + unmatched_json("slip", pulse_json(1, none, 1_048_596, 71))
      + unmatched_json("stale_marker", pulse_json(1, none, 2_097_172, 72))
}

test "a late marker that's the last but one doesn't spoil the last" {
  exit_code = save_with_any_damage("run", [
    long_block(WriterSettings { board: 0 }, [0, 1, 2, 3], hits_in([0, 2, 3], 60)),
    long_block(WriterSettings { board: 1 }, [0, 1, 2 + (1 << 20), 3], hits_in([0, 2, 3], 70)),
  ])

  expect run_with("run") == exit_code and Stderr.out.contains("1 stale_marker, 1 slip")
  expect Stdout.out
    == events_in([0, 3])
      + unmatched_json("alone", pulse_json(0, 2_097_172, 2_097_172, 62))
      + unmatched_json("stale_marker", pulse_json(1, none, 2_097_172, 72))
}
