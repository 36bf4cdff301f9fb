import ./blocks
import ./clocks { Tolerance }
import ./old_writer { WriterSettings }
import ./readout { Rules }
import ./recording { joined, record }

fn report_on(
  recorded: [List<u8>],
  tolerance: Tolerance,
  checked_samples: Int = 0,
  damaged_bytes: Int = 0,
) -> List<Text> {
  rules = Rules { window: 2, tolerance }
  built = readout.build(blocks.decode(joined(recorded)).blocks, rules)
  found = warnings.find(built, rules, unusable_reference: none)
  report = Report {
    readout: built,
    warnings: found,
    window: rules.window,
    has_setup: false,
    checked_samples,
    damaged_bytes,
  }

  report.text().lines().map(line => Text(line))
}

test "the report has a row for each board that sent blocks" {
  healthy = record(WriterSettings { board: 1, block_ticks: 21 }, [
    (0, :marker(500)),
    (20, :pulse(0, [1, 2])),
    (50, :pulse(0, [3])),
    (60, :pulse(0, [4])),
    (101, :marker(600)),
  ])

  faulty = record(WriterSettings { board: 2 }, [
    (0, :marker(500)),
    (20, :pulse(0, [5])),
    (30, :unlock),
    (40, :marker(400)),
    (45, :unlock),
    (50, :pulse(0, [6])),
  ])

  unplugged = record(WriterSettings { board: 255 }, [])
  tolerance = Tolerance { holdover: 1000, max_drift: 0 }
  lines = report_on(unplugged + faulty + healthy, tolerance, checked_samples: 7, damaged_bytes: 3)

  expect lines == [
    "board  at end       blocks  pulses  in events  alone  unsynced  rejoined  cut  markers"
      + "  last marker  drift ppm  faults",
    "1      in sync           5       3          1      2         0         1    0        2"
      + "          600    10000.0  none",
    "2      OUT OF SYNC       1       2          1      0         1         0    1        1"
      + "          500          -  2 unlock, 1 stale_marker",
    "255    OUT OF SYNC       1       0          0      0         0         0    0        0"
      + "            -          -  none",
    "events: 1, unmatched pulses: 3, samples that agree with the old reader: 7, damaged bytes: 3",
  ]
}

test "a board is in sync at the end only if its very last tick is within the holdover" {
  (last_tick, state, faults) =
    each((30, "in sync", "none"), (31, "OUT OF SYNC", "1 marker_overdue"))
  recorded =
    record(WriterSettings { block_ticks: 7 }, [(0, :marker(0)), (last_tick, :pulse(0, [1]))])
  tolerance = Tolerance { holdover: 30, max_drift: 0 }
  lines = report_on(recorded, tolerance)
  expect lines[1].contains(state) and lines[1].ends_with(faults)
}

test "the losses are followed by a change of rate, a stuck channel and stopping early" {
  faulty = record(WriterSettings { board: 1 }, [
    (0, :marker(0)),
    (100, :marker(100)),
    (120, :pulse(0, List.filled(101, u16(1)))),
    (150, :unlock),
    (200, :marker(200)),
    (305, :marker(300)),
  ])

  healthy = record(WriterSettings { board: 2 }, [(0, :marker(400)), (50, :marker(450))])
  tolerance = Tolerance { holdover: 100, max_drift: 100_000 }
  lines = report_on(faulty + healthy, tolerance)
  [_stuck_line, _heading, row, ..] = lines else panic("too few lines")
  expect row.ends_with(
    "  1 unlock, 1 marker_overdue, 1 rate_change, 1 stuck_channel, 1 stopped_early"
  )
}

test "each stuck channel counts once, and they go by board and channel" {
  first = record(WriterSettings { board: 10 }, [(0, :pulse(1, [1, 1]))])
  second = record(WriterSettings { board: 2 }, [
    (0, :pulse(10, [1, 1])),
    (5, :pulse(2, [1, 1])),
    (10, :pulse(10, [1, 1])),
    (15, :pulse(3, [1])),
  ])

  tolerance = Tolerance { holdover: 1, max_drift: 0 }
  lines = report_on(first + second, tolerance)
  expect lines[..3]
    == ["2.2", "2.10", "10.1"].map(place => "readout: channel {place}: stuck above the threshold")

  [_heading, board_2, board_10, ..] = lines[3..] else panic("too few lines")
  expect board_2.ends_with("  2 stuck_channel")
  expect board_10.ends_with("  1 stuck_channel")
}
