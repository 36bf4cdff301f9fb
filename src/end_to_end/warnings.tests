// The command's tests of time going back, boards that stop, changes of rate and stuck channels.

import ../lab_runs { BoardClocks, Marker, marker_period, regular_markers }
import ../main { run_with }
import ../old_writer { WriterSettings }
import ../recording { Input, interleaved, joined, record }
import ./helpers/boards { Hit, long_block, long_period, record_for }
import ./helpers/command { save_setup, save_with_any_damage }
import ./helpers/lines {
  event_json, expect_warnings, expect_went_back, no_reference_line, pulse_json, states_and_faults,
  stuck_line, unmatched_json, went_back_line,
}
import ./helpers/sample_run { save_run }

with main

type MarkerCount = Int where 2 <= it <= 6

type MissedCount = Int where 0 <= it <= 5

type MarkerSpacing = Int where 2 <= it <= 3_000_000

// The rule allows the window and two ticks, and rounding to whole ticks can hide one more.
type SlipSize = Int where 14 <= it <= 300

// Board 1's clock gains 80 ticks in its second period, which the allowed drift would explain.
fn save_small_slip() -> u8 {
  slipped = record(WriterSettings { board: 1, block_ticks: 4 * long_period }, [
    (0, :marker(0)),
    (long_period, :marker(long_period)),
    (1_572_864, :pulse(0, [11])),
    (2 * long_period + 80, :marker(2 * long_period)),
    (3 * long_period + 80, :marker(3 * long_period)),
  ])

  save_with_any_damage(
    "run",
    [long_block(WriterSettings {}, [0, 1, 2, 3], [Hit(1_572_864, value: 11)])] + slipped,
  )
}

// Channel 0.0 has a pulse of five samples, and 1.3 has one of six that's split between two blocks.
fn save_long_pulses() -> u8 {
  markers: List<(Int, Input)> = [(0, :marker(0)), (4, :marker(4))]
  whole = markers + [(2, :pulse(0, [60, 60, 60, 60, 60]))]
  split = markers + [(1, :pulse(3, [99, 99, 99, 99, 92, 99]))]
  first = record_for(8, WriterSettings { board: 0, block_ticks: 8 }, whole)
  second = record_for(8, WriterSettings { board: 1, block_ticks: 4 }, split)
  save_with_any_damage("run", first + second)
}

const five_samples =
  `{"board":0,"channel":0,"time":2,"tick":2,"is_cut":false,"samples":[60,60,60,60,60]}`

const six_samples =
  `{"board":1,"channel":3,"time":1,"tick":1,"is_cut":false,"samples":[99,99,99,99,92,99]}`

test "a file that's given twice makes no second event" {
  save_run()
  expect run_with("first second first second") == 5
  expect_went_back([1])
  printed = Stdout.out.utf8_lossy()
  expect printed.count(`"event"`) == 1 and printed.count("stale_marker") == 3
}

test "files in the wrong order exit with 5" {
  for (name, sequence, start, value) in [("run_9", 527, 0, u16(11)), ("run_10", 528, 2, u16(32))] {
    _ = save_with_any_damage(name, [u8(0), 1].map(board => {
      settings = WriterSettings { board, sequence: u32(sequence), clock: u32(start * long_period) }
      long_block(settings, [start, start + 1], [Hit(100, value: value)])
    }))
  }

  expect run_with("run_10 run_9") == 5
  expect_went_back([0, 1])
  late = 2_097_252
  expect Stdout.out
    == event_json(late, pulse_json(0, late, late, 32), pulse_json(1, late, late, 32))
      + unmatched_json("stale_marker", pulse_json(0, none, 4_294_967_396, 11))
      + unmatched_json("stale_marker", pulse_json(1, none, 4_294_967_396, 11))
}

test "a restart of the timing unit exits with 5, and names only the board that saw it" {
  _ = save_with_any_damage("run", [
    long_block(
      WriterSettings { board: 0 },
      [0, 1, 2, 0, 1],
      [Hit(100, value: 11), Hit(3_145_828, value: 22)],
    ),
    long_block(WriterSettings { board: 1 }, [0, 1], [Hit(100, value: 22)]),
  ])

  expect run_with("run") == 5
  expect_went_back([0])
  expect Stdout.out
    == event_json(100, pulse_json(0, 100, 100, 11), pulse_json(1, 100, 100, 22))
      + unmatched_json("stale_marker", pulse_json(0, none, 3_145_828, 22))
}

test "time didn't go back if a trusted marker comes between two stale ones" {
  block = long_block(WriterSettings {}, [0, 1, 0, 3, 0, 5], [Hit(5_242_980, value: 11)])
  exit_code = save_with_any_damage("run", [block])
  expect run_with("run") == exit_code and Stderr.out.contains("2 stale_marker")
  expect_went_back([])
  expect Stdout.out == unmatched_json("alone", pulse_json(0, 5_242_980, 5_242_980, 11))
}

test "any restart with two markers on each side exits with 5" (
  board_clocks: BoardClocks,
  before: MarkerCount,
  after: MarkerCount,
  picks: List<u8>,
) {
  var markers = regular_markers(before + after)
  for edit marker in markers[before..] { marker.reading -= before * marker_period }

  boards = List.filled_by(board_clocks.size, board => board_clocks[board].blocks(board, markers))
  Fs.files["run"] = interleaved(boards, picks)
  expect run_with("run") == 5
  expect_went_back(List.filled_by(board_clocks.size, board => board))
}

test "files of two markers each exit with 5 in any order but the right one" (
  board_clocks: BoardClocks,
  ranks: [u8; 4],
) {
  boards = List.filled_by(
    board_clocks.size,
    board => board_clocks[board].blocks(board, regular_markers(8)),
  )

  // A period has four blocks, so these cuts are halfway between two markers.
  cuts = [0, 6, 14, 22]
  for file, start in cuts {
    Fs.files["{file}"] =
      boards.flat_map(own => joined(own[start..(cuts.get(file + 1) else own.size)]))
  }

  order = [0, 1, 2, 3].sorted_by(file => ranks[file])
  expect run_with(order.map(file => "{file}").join(" ")) == if order.is_sorted() { 0 } else { 5 }
  expect_went_back(List.filled_by(if order.is_sorted() { 0 } else { boards.size }, board => board))
}

test "a board stopped early if another went on for more than the holdover" {
  exit_code = save_with_any_damage("run", [
    long_block(
      WriterSettings { board: 0 },
      [0, 1, 2, 3],
      [Hit(100, value: 11), Hit(3_145_828, value: 22)],
    ),
    long_block(WriterSettings { board: 1 }, [0, 1], [Hit(100, value: 11)]),
  ])

  (option, row) = each(
    ("", "STOPPED: 1 stopped_early"),
    ("--holdover 2097151", "STOPPED: 1 stopped_early"),
    ("--holdover 2097152", "in sync: none"),
    ("--holdover 9223372036854775807", "in sync: none"),
  )

  expect run_with("run {option}") == exit_code
  expect states_and_faults() == ["in sync: none", row]
  expect Stdout.out
    == event_json(100, pulse_json(0, 100, 100, 11), pulse_json(1, 100, 100, 11))
      + unmatched_json("alone", pulse_json(0, 3_145_828, 3_145_828, 22))
}

test "one board's marker far in the future doesn't make another look stopped" {
  exit_code = save_with_any_damage("run", [
    long_block(WriterSettings { board: 0 }, [0, 1, 2 + (1 << 20)], [Hit(100, value: 11)]),
    long_block(WriterSettings { board: 1 }, [0, 1, 2], [Hit(100, value: 11)]),
  ])

  expect run_with("run") == exit_code
  expect states_and_faults() == ["in sync: 1 slip", "in sync: none"]
  expect Stdout.out == event_json(100, pulse_json(0, 100, 100, 11), pulse_json(1, 100, 100, 11))
}

test "a board that ends out of sync isn't called stopped" {
  unlocked = record(WriterSettings { board: 1 }, [(0, :marker(0)), (50, :unlock)])
  Fs.files["run"] = long_block(WriterSettings {}, [0, 1, 2, 3], []) + joined(unlocked)
  expect run_with("run") == 0
  expect states_and_faults() == ["in sync: none", "OUT OF SYNC: 1 unlock"]
}

test "any board that misses the run's last two markers is stopped, and no other is" (
  board_clocks: BoardClocks,
  missed: [MissedCount; 4],
  picks: List<u8>,
) {
  counts = missed[..board_clocks.size].map(count => 6 - count)
  boards = List.filled_by(counts.size, board => {
    board_clocks[board].blocks(board, regular_markers(counts[board]))
  })

  Fs.files["run"] = interleaved(boards, picks)
  expect run_with("run") == 0
  expect states_and_faults() == counts.map(own => {
    is_outlasted = counts.any(other => other >= own + 2)
    Text(if is_outlasted { "STOPPED: 1 stopped_early" } else { "in sync: none" })
  })
}

test "a small slip is two changes of rate" {
  exit_code = save_small_slip()
  expect run_with("run") == exit_code
  expect states_and_faults() == ["in sync: none", "in sync: 2 rate_change"]
  expect Stdout.out
    == unmatched_json("alone", pulse_json(0, 1_572_864, 1_572_864, 11))
      + unmatched_json("alone", pulse_json(1, 1_572_824, 1_572_864, 11))
}

test "a slip of up to the window and two ticks is no change of rate" {
  exit_code = save_small_slip()
  (window, faults) = each((77, "2 rate_change"), (78, "none"), (Int.max_value(), "none"))
  expect run_with("run --window {window}") == exit_code and Stderr.out.contains("25.4  {faults}\n")
  expect Stdout.out == event_json(
    1_572_824,
    pulse_json(1, 1_572_824, 1_572_864, 11),
    pulse_json(0, 1_572_864, 1_572_864, 11),
  )
}

test "any slip that's past the window is a fault of its own board alone" (
  board_clocks: BoardClocks,
  before: MarkerCount,
  after: MarkerCount,
  size: SlipSize,
  gains: Bool,
) {
  var markers = regular_markers(before + after - 1)
  for edit marker in markers[before - each(0, 1)..] {
    marker.slipped = if gains { size } else { -size }
  }

  Fs.files["run"] = joined(List.filled_by(board_clocks.size, board => {
    own = if board == 1 { markers } else { regular_markers(markers.size) }
    joined(board_clocks[board].blocks(board, own))
  }))

  expect run_with("run") == 0
  for board, row in states_and_faults() {
    if board == 1 {
      expect row.ends_with("rate_change") or row.ends_with("1 slip")
    } else {
      expect row == "in sync: none"
    }
  }
}

test "a channel is stuck if a rejoined pulse has more samples than the holdover" {
  exit_code = save_long_pulses()
  expect run_with("run --holdover 5") == exit_code
  expect Stdout.out == event_json(1, six_samples, five_samples)
  expect states_and_faults() == ["in sync: none", "in sync: 1 stuck_channel"]
  expect_warnings([stuck_line("1.3")])
}

test "a masked channel can be stuck" {
  exit_code = save_long_pulses()
  save_setup("mask 1.3\n")
  expect run_with("run --holdover 5 --setup setup") == exit_code
  expect Stdout.out == unmatched_json("alone", five_samples) + unmatched_json("masked", six_samples)
  expect Stderr.out.starts_with(stuck_line("1.3")) and Stderr.out.contains("0.0  1 stuck_channel")
  expect states_and_faults() == ["in sync: none", "in sync: 1 stuck_channel"]
}

test "a masked board's markers still show that another stopped, or that time went back" {
  Fs.files["run"] = long_block(WriterSettings { board: 0 }, [0, 1, 2, 3, 0, 1], [])
    + long_block(WriterSettings { board: 1 }, [0, 1], [])

  save_setup("mask 0")
  expect run_with("run --setup setup") == 5 and Stderr.out.contains("STOPPED")
  expect_went_back([0])
}

test "time going back is reported first, then a stuck channel, and then having no reference" {
  _ = save_with_any_damage("run", record_for(40, WriterSettings {}, [
    (0, :marker(50)),
    (4, :marker(54)),
    (8, :marker(0)),
    (12, :marker(4)),
    (20, :pulse(1, [40, 40, 40, 40, 40, 40])),
  ]))

  expect run_with("run --holdover 5 --measure 9") == 5 and Stdout.out == ""
  expect_warnings([went_back_line(0), stuck_line("0.1"), no_reference_line("9")])
}

test "healthy boards get no warning, at any spacing of markers and the strictest options" (
  board_clocks: BoardClocks,
  spacings: [MarkerSpacing; 6],
  picks: List<u8>,
) {
  times = List.filled_by(spacings.size, i => spacings[..i + 1].sum())
  markers = times.map(time => Marker { true_time: time, reading: time })
  boards = List.filled_by(board_clocks.size, board => board_clocks[board].blocks(board, markers))
  Fs.files["run"] = interleaved(boards, picks)
  expect run_with("run --window 0 --holdover 0") == 0
  for warning in ["went back", "STOPPED", "stopped_early", "rate_change"] {
    expect not Stderr.out.contains(warning)
  }
}
