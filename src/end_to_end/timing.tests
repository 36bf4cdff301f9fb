// The command's tests of which pulses get a time, and which make an event.

import ../main { run_with }
import ../old_writer { WriterSettings }
import ../recording { Input, joined, record }
import ./helpers/boards { Hit, long_block, long_period }
import ./helpers/command { save_with_any_damage }
import ./helpers/lines { event_json, pulse_json, unmatched_json }
import ./helpers/sample_run { save_run }

with main

// Returns a hit 20 ticks into each of these periods, whose sample is `base` plus the period.
fn hits_in(periods: [Int], base: Int) -> List<Hit> {
  periods.map(period => Hit(period * long_period + 20, value: u16(base + period)))
}

// Returns the events that such hits make, if board 0's base is 60 and board 1's is 70.
fn events_in(periods: [Int]) -> Text {
  var lines = ""
  for hit in hits_in(periods, 60) {
    Hit { tick, value, .. } = hit
    lines += event_json(
      tick,
      pulse_json(0, tick, tick, value),
      pulse_json(1, tick, tick, value + 10),
    )
  }

  lines
}

test "a narrower window or a shorter holdover breaks up the event" {
  save_run()
  (option, reason) = each(("--window 9", "alone"), ("--holdover 29", "marker_overdue"))
  expect run_with("first second {option}") == 0
  expect not Stdout.out.contains("event")
  expect Stdout.out.contains(
    `"{reason}","pulse":{"board":2,"channel":9`.replace(`{reason}`, reason)
  )
}

test "the allowed drift decides what's a slip" {
  Fs.files["fast"] =
    joined(record(WriterSettings {}, [(0, :marker(0)), (5, :pulse(0, [1])), (103, :marker(100))]))
  (limit, reason) = each((19_999, "slip"), (20_000, "alone"))
  expect run_with("fast --max-drift {limit}") == 0 and Stdout.out.contains(reason)
}

test "a missing block doesn't hide a slip" {
  // Board 1's clock gains 50 ticks soon after its first marker, so its hit came at 20.
  var slipped = record(WriterSettings { board: 1 }, [
    (0, :marker(0)),
    (70, :pulse(0, [1])),
    (250, :marker(200)),
  ])

  if each(false, true) { _ = slipped.remove(1) }
  exact = record(WriterSettings { board: 2 }, [(0, :marker(0)), (70, :pulse(0, [2]))])
  Fs.files["run"] = joined(slipped + exact)
  expect run_with("run") == 0 and not Stdout.out.contains("event")
  expect Stdout.out.contains(`"slip","pulse":{"board":1`) and Stderr.out.contains("1 slip")
}

test "a hit from before a marker makes no event with one from after it" {
  // Board 1's clock is 100 parts per million fast, so its hit came 10 ticks before the marker.
  fast = record(WriterSettings { board: 1, block_ticks: 100_000 }, [
    (0, :marker(0)),
    (1_000_090, :pulse(0, [1])),
    (1_000_095, :unlock),
    (1_000_100, :marker(1_000_000)),
  ])

  exact = record(WriterSettings { board: 2 }, [(0, :marker(1_000_000)), (90, :pulse(0, [2]))])
  Fs.files["run"] = joined(fast + exact)
  expect run_with("run") == 0 and not Stdout.out.contains("event")
  expect Stdout.out.contains(`"slip","pulse":{"board":1`) and Stderr.out.contains("1 slip")
}

test "a board that's back in sync is still corrected for its drift" {
  // Board 1's clock is 40 parts per million fast.
  fast = record(WriterSettings { board: 1, block_ticks: 100_000 }, [
    (0, :marker(0)),
    (1_000_040, :marker(1_000_000)),
    (1_500_000, :unlock),
    (2_000_080, :marker(2_000_000)),
    (2_500_100, :pulse(0, [1])),
  ])

  exact = record(WriterSettings { board: 2, block_ticks: 100_000 }, [
    (0, :marker(2_000_000)),
    (500_000, :pulse(0, [2])),
  ])

  Fs.files["run"] = joined(fast + exact)
  expect run_with("run") == 0 and Stdout.out.starts_with(`{"type":"event","time":2500000,`)
}

test "a marker that the next one goes back on makes no event" {
  // Board 1's marker at tick 100 should read 100, so its hit came long before board 2's.
  (first, reason) = each((Input.marker(0), "stale_marker"), (Input.unlock, "slip"))
  misled = record(WriterSettings { board: 1 }, [
    (0, first),
    (100, :marker(500)),
    (120, :pulse(0, [1])),
    (200, :marker(200)),
  ])

  exact = record(WriterSettings { board: 2 }, [(0, :marker(500)), (20, :pulse(0, [2]))])
  Fs.files["run"] = joined(misled + exact)
  expect run_with("run") == 0 and not Stdout.out.contains("event")
  expect Stdout.out.contains(unmatched_json(reason, pulse_json(1, none, 120, 1)))
}

test "a late marker doesn't spoil the later ones, even if an unlock follows it" {
  periods = [0, 1, 2, 3, 4]
  misread = [0, 1, 2 + (1 << 20), 3, 4]
  exit_code = save_with_any_damage("run", [
    long_block(WriterSettings { board: 0 }, periods, hits_in(periods, 60)),
    long_block(WriterSettings { board: 1 }, misread, hits_in(periods, 70), unlocks: [
      2 * long_period + 50,
    ]),
  ])

  expect run_with("run") == exit_code
  expect Stderr.out.contains("1 unlock, 1 stale_marker, 1 slip")
  expect Stdout.out
    == events_in([0, 3, 4])
      + unmatched_json("alone", pulse_json(0, 1_048_596, 1_048_596, 61))
      + unmatched_json("alone", pulse_json(0, 2_097_172, 2_097_172, 62))
      + unmatched_json("slip", pulse_json(1, none, 1_048_596, 71))
      + unmatched_json("stale_marker", pulse_json(1, none, 2_097_172, 72))
}

test "a late marker that's the last but one doesn't spoil the last" {
  exit_code = save_with_any_damage("run", [
    long_block(WriterSettings { board: 0 }, [0, 1, 2, 3], hits_in([0, 2, 3], 60)),
    long_block(WriterSettings { board: 1 }, [0, 1, 2 + (1 << 20), 3], hits_in([0, 2, 3], 70)),
  ])

  expect run_with("run") == exit_code and Stderr.out.contains("1 stale_marker, 1 slip")
  expect Stdout.out
    == events_in([0, 3])
      + unmatched_json("alone", pulse_json(0, 2_097_172, 2_097_172, 62))
      + unmatched_json("stale_marker", pulse_json(1, none, 2_097_172, 72))
}
