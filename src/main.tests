// The command's tests of its files, its options, the old reader's check and which exit code wins.
// Those of each other subject are in end_to_end/.

import ./end_to_end/helpers/boards { Hit, long_block, on_channel, record_for, short_block }
import ./end_to_end/helpers/command { make_old_reader_misread, save_with_any_damage }
import ./end_to_end/helpers/lines { event_json, no_reference_line }
import ./end_to_end/helpers/sample_run { expected_output, save_long_cable, save_run }
import ./old_writer { WriterSettings }
import ./recording { Input }

with main

test "a run gives the same lines however it's spread over files" {
  save_run()
  expect run_with(each("first second", "second first", "first-head mixed")) == 0
  expect Stdout.out == expected_output() and Log.lines == []
}

test "a pulse can continue from one file into the next" {
  first = record_for(40, WriterSettings { board: 0, block_ticks: 20 }, [
    (0, :marker(0)),
    (18, :pulse(5, [40, 41, 42])),
  ])

  second = record_for(40, WriterSettings { board: 1, clock: 50, block_ticks: 20 }, [
    (2, :marker(0)),
    (19, :pulse(7, [40, 41, 42])),
  ])

  a_code = save_with_any_damage("a", [first[0], second[0]])
  b_code = save_with_any_damage("b", [second[1], first[1]])
  expect run_with("a b") == max(a_code, b_code)

  // A damaged file has two stray bytes after each of its two blocks.
  expect Stderr.out.contains("old reader: 6, damaged bytes: {4 * (a_code + b_code)}")
  expect Stdout.out == event_json(
    17,
    `{"board":1,"channel":7,"time":17,"tick":69,"is_cut":false,"samples":[40,41,42]}`,
    `{"board":0,"channel":5,"time":18,"tick":18,"is_cut":false,"samples":[40,41,42]}`,
  )
}

test "the health report goes to standard error" {
  save_run()
  expect run_with("first second") == 0
  expect Stderr.out.starts_with("board") and Stderr.out.contains("old reader: 5,")
}

test "damage is reported, and the rest is still printed" {
  save_run()
  Fs.files["second"] = concat(["noise", Fs.files["second"]])
  expect run_with("first second") == 1 and Stdout.out == expected_output()
  expect Log.lines == ["readout: second: skipped 5 damaged bytes at offset 0"]
  expect Stderr.out.contains("damaged bytes: 5")
}

test "damage in any file is counted, even if the last is intact" {
  save_run()
  Fs.files["noise"] = concat(["noise"])
  Fs.files["first"] = concat(["ab", Fs.files["first"], "c"])
  expect run_with("noise first second") == 1 and Stdout.out == expected_output()
  expect Log.lines.size == 3 and Stderr.out.contains("damaged bytes: 8")
}

test "an empty file has no events, and exits with 1" {
  Fs.files["run.drb"] = []
  expect run_with("run.drb") == 1 and Stdout.out == ""
  expect Log.lines == ["readout: run.drb: empty file"]
}

test "each empty file is named, and the rest is still printed" {
  save_run()
  for name in ["a", "b"] { Fs.files[name] = [] }
  expect run_with(each("a first b second", "first second a b")) == 1
  expect Stdout.out == expected_output() and Stderr.out.ends_with("damaged bytes: 0\n")
  expect Log.lines == ["readout: a: empty file", "readout: b: empty file"]
}

test "damage and empty files are reported even if a later file is missing" {
  markers: List<(Int, Input)> = [(0, :marker(0)), (100, :marker(100))]
  Fs.files["run"] = concat([short_block(0, markers, on_channel(0, [10, 90, 110])), "ab"])
  Fs.files["empty"] = []
  expect run_with("run empty absent") == 2 and Stdout.out == "" and Stderr.out == ""
  expect Log.lines[..2]
    == ["readout: run: skipped 2 damaged bytes at offset 76", "readout: empty: empty file"]
}

test "a missing file or a bad option prints no events" {
  save_run()
  expect run_with(each("first second absent", "", "first --window -1", "first --max-drift 1000001"))
    == 2
  expect Stdout.out == ""
}

test "a second setup exits with 2" {
  save_long_cable()
  Fs.files["delays.txt"] = concat(["delay 1 30\n"])
  Fs.files["masks.txt"] = concat(["mask 1.15\n"])
  expect run_with("run --setup delays.txt --setup masks.txt") == 2 and Stdout.out == ""
  expect Log.lines == ["readout: --setup was given twice (see --help)"]
}

test "any option that's given twice exits with 2 and is named, even with the same value" {
  save_long_cable()
  Fs.files["1"] = []
  names = ["window", "holdover", "max-drift", "setup", "measure", "reach", "mask-above"]
  once_each = names.map(name => "--{name} 1").join(" ")
  (repeated, separator) = (names[each(0..names.size)], each(" ", "="))
  expect run_with("{once_each} run --{repeated}{separator}1") == 2 and Stdout.out == ""
  expect Log.lines == ["readout: --{repeated} was given twice (see --help)"]
}

test "nothing is printed if the old reader disagrees" {
  save_run()
  make_old_reader_misread(board: 1, clock: 0xffffffff)
  expect run_with("first second") == 4 and Stdout.out == ""
  expect Log.lines == [
    "readout: board 1, channel 0: the old reader has 7 at clock 4294967295, "
      + "but the new one has 1 at clock 4294967295",
  ]
}

test "no setup is printed if the old reader disagrees" {
  save_run()
  make_old_reader_misread(board: 1, clock: 0xffffffff)
  expect run_with("first second --measure 1") == 4 and Stdout.out == ""
}

test "an empty file gives way to time going back, and to having no reference" {
  save_run()
  Fs.files["empty"] = []
  expect run_with("first empty first") == 5
  expect run_with("empty --measure 0") == 6
}

test "time going back gives way to a missing file, and to the old reader disagreeing" {
  Fs.files["run"] = long_block(WriterSettings {}, [0, 1, 0, 1], [Hit(100, value: 11)])
  expect run_with("run absent") == 2

  make_old_reader_misread(board: 0, clock: 100)
  expect run_with("run") == 4 and Stdout.out == "" and Stderr.out == ""
  expect run_with("run") == 5
}

test "having no reference gives way to time going back, and to the old reader disagreeing" {
  Fs.files["run"] = long_block(WriterSettings {}, [0, 1, 0, 1], [Hit(100, value: 11)])
  make_old_reader_misread(board: 0, clock: 100)
  expect run_with("run --measure 09") == 4 and Stderr.out == ""
  expect run_with("run --measure 09") == 5 and Stderr.out.contains(no_reference_line("9"))
}
