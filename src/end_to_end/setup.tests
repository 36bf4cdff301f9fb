// The command's tests of --setup.

import ../main { run_with }
import ../recording { Input }
import ./helpers/boards { Hit, short_block }
import ./helpers/command { save_setup, save_with_any_damage }
import ./helpers/lines { event_json, pulse_json, unmatched_json }
import ./helpers/sample_run { expected_output, save_long_cable, save_run }

with main

test "events are formed and ordered by times less their delays" {
  exit_code = save_with_any_damage("run", [
    short_block(0, [(0, :marker(0))], [Hit(20, value: 40), Hit(300, value: 41)]),
    short_block(
      1,
      [(0, :marker(0))],
      [Hit(18, channel: 3, value: 40), Hit(50, value: 41), Hit(340, value: 42)],
    ),
    short_block(2, [(0, :marker(0))], [Hit(15, value: 40), Hit(306, value: 41)]),
  ])

  save_setup(
    "# cables\r\ndelay 1 30\r\n\r\n\tdelay  1.3\t-2  # short cable\r\n"
      + "delay 2 -5\r\ndelay 255.15 1000000"
  )

  expect run_with("run --setup setup") == exit_code and Stderr.out.contains("events: 2,")
  tied = [
    pulse_json(0, 20, 20, 40),
    pulse_json(1, 20, 18, 40, channel: 3),
    pulse_json(1, 20, 50, 41),
  ]

  expect Stdout.out
    == event_json(20, tied.join(","), pulse_json(2, 20, 15, 40))
      + event_json(300, pulse_json(0, 300, 300, 41), pulse_json(1, 310, 340, 42))
      + unmatched_json("alone", pulse_json(2, 311, 306, 41))
}

test "a delay can make a time negative, but never moves a pulse into or out of sync" {
  signals: List<(Int, Input)> = [(30, :marker(0)), (100, :unlock)]
  exit_code = save_with_any_damage("run", [
    short_block(0, signals, [
      Hit(28, channel: 1, value: 40),
      Hit(32, value: 41),
      Hit(95, channel: 1, value: 42),
      Hit(105, value: 43),
    ]),
    short_block(1, signals, [Hit(31, value: 40), Hit(90, value: 41)]),
  ])

  save_setup("delay 0.0 20\ndelay 0.1 -10\ndelay 1.0 15\ndelay 1 7\n")
  expect run_with("run --setup setup") == exit_code and Stderr.out.contains("1 unlock")
  expect Stdout.out
    == event_json(-18, pulse_json(0, -18, 32, 41), pulse_json(1, -14, 31, 40))
      + unmatched_json("no_marker_yet", pulse_json(0, none, 28, 40, channel: 1))
      + unmatched_json("alone", pulse_json(0, 75, 95, 42, channel: 1))
      + unmatched_json("unlock", pulse_json(0, none, 105, 43))
      + unmatched_json("alone", pulse_json(1, 45, 90, 41))
}

test "a masked pulse is in no event, and is counted as masked if it has a time" {
  signals: List<(Int, Input)> = [(10, :marker(0))]
  exit_code = save_with_any_damage("run", [
    short_block(0, signals, [Hit(30, value: 40), Hit(100, value: 41)]),
    short_block(1, signals, [
      Hit(5, channel: 15, value: 40),
      Hit(25, channel: 15, value: 41),
      Hit(39, value: 42),
      Hit(104, channel: 15, value: 43),
    ]),
    short_block(2, signals, [Hit(34, channel: 7, value: 40)]),
  ])

  save_setup("mask 1.15\ndelay 1.15 3\nmask 2\nmask 1.15\n")
  expect run_with("run --setup setup") == exit_code
  expect Stdout.out
    == event_json(20, pulse_json(0, 20, 30, 40), pulse_json(1, 29, 39, 42))
      + unmatched_json("alone", pulse_json(0, 90, 100, 41))
      + unmatched_json("no_marker_yet", pulse_json(1, none, 5, 40, channel: 15))
      + unmatched_json("masked", pulse_json(1, 12, 25, 41, channel: 15))
      + unmatched_json("masked", pulse_json(1, 91, 104, 43, channel: 15))
      + unmatched_json("masked", pulse_json(2, 24, 34, 40, channel: 7))

  expect Stderr.out.starts_with(
    "board  at end   blocks  pulses  in events  alone  unsynced  masked  rejoined  cut  markers"
      + "  last marker  drift ppm  faults\n"
      + "0      in sync       1       2          1      1         0       0         0    0        1"
      + "            0          -  none\n"
      + "1      in sync       1       4          1      0         1       2         0    0        1"
      + "            0          -  none\n"
  )
}

test "an empty setup changes nothing but the report's columns" {
  save_run()
  save_setup("")
  option = each("", "--setup setup")
  expect run_with("first second {option}") == 0 and Stdout.out == expected_output()
  expect Stderr.out.contains("masked") == (option != "")
}

test "a bad setup exits with 2, and names its first bad line" {
  _ = save_with_any_damage("run", [
    short_block(0, [(0, :marker(0))], [Hit(20, value: 40)]),
    short_block(1, [(0, :marker(0))], [Hit(26, value: 40)]),
  ])

  save_setup("delay 1 6\n# spare\ndelay 1.0 6\n\ndelay 1 6\nmask 1.16\n")
  expect run_with("run --setup setup") == 2 and Stdout.out == "" and Stderr.out == ""
  expect Log.lines == ["readout: setup: line 5: this place already has a delay"]
}

test "a bad setup is reported before the run's files are read" {
  save_setup("mask 1\ndelay 1.16 4\n")
  expect run_with("absent --setup setup") == 2 and Stdout.out == ""
  expect Log.lines == [
    "readout: setup: line 2: "
      + "a place is a board (0 to 255), or a board, a dot and a channel (0 to 15)",
  ]
}

test "a CR that doesn't end its line exits with 2, even in a comment" {
  save_long_cable()
  (text, number) =
    each(("# cables\rdelay 1 30\r", 1), ("delay 0 0\r\nmask 1.15 # sparks\rdelay 1 30\r", 2))
  save_setup(text)
  expect run_with("run --setup setup") == 2 and Stdout.out == ""
  expect Log.lines == ["readout: setup: line {number}: a line has to end with LF or CRLF, not CR"]
}

test "a setup that can't be read exits with 2" {
  save_run()
  expect run_with("first second --setup absent") == 2 and Stdout.out == ""
  expect Log.lines.size == 1 and Log.lines[0].contains("absent")
}
