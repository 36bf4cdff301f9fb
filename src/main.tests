// These tests run the real main, with the real C code, on a fake disk.
import system { FakeDisk, FakeEnv, FakeLog, FakeStdout }
import ./clocks { Loss }
import ./old_reader { Batch, OldReader }
import ./old_writer { Setup }
import ./random_runs
import ./recording { interleaved, joined, record }

shared type FakeStderr { out: List<u8> = [] }

FakeStderr is Stderr {
  fn write(edit self, bytes: [u8]) -> Stderr.write {
    @out.extend(bytes)
    :done
  }
}

with Env = FakeEnv.new(),
  Fs, Disk, FileInfo = FakeDisk.new(),
  Stderr = FakeStderr {},
  Log = FakeLog.new(),
  Stdout, Console = FakeStdout.new()

// Board 1's pulse is split as its clock wraps, and board 2's second comes 10 ticks after it.
fn save_run() {
  first = record(Setup { board: 1, clock: 0xffffffeb, block_ticks: 21 }, [
    (0, :marker(500)),
    (20, :pulse(0, [1, 2])),
    (100, :marker(600)),
  ])

  second = record(Setup { board: 2, clock: 70 }, [
    (1, :pulse(0, [4])),
    (5, :marker(500)),
    (35, :pulse(9, [5])),
    (80, :pulse(9, [6])),
  ])

  Fs.files["first"] = joined(first)
  Fs.files["second"] = joined(second)
  Fs.files["first-head"] = first[0]
  Fs.files["mixed"] = joined([first[1]] + second + first[2..])
}

const expected_lines: List<Text> = [
  `{"type":"event","time":520,"pulses":[`
    + `{"board":1,"channel":0,"time":520,"tick":4294967295,"is_cut":false,"samples":[1,2]},`
    + `{"board":2,"channel":9,"time":530,"tick":105,"is_cut":false,"samples":[5]}]}`,
  `{"type":"unmatched","reason":"no_marker_yet","pulse":`
    + `{"board":2,"channel":0,"tick":71,"is_cut":false,"samples":[4]}}`,
  `{"type":"unmatched","reason":"alone","pulse":`
    + `{"board":2,"channel":9,"time":575,"tick":150,"is_cut":true,"samples":[6]}}`,
]

fn expected_output() -> Text { expected_lines.join("\n") + "\n" }

fn run_with(arguments: Str) -> u8 {
  Env.arguments = arguments.words().map(word => Text(word))
  main()
}

test "a run gives the same lines however it's spread over files" {
  save_run()
  expect run_with(each("first second", "second first", "first-head mixed")) == 0
  expect Stdout.out == expected_output() and Log.lines == []
}

test "the health report goes to standard error" {
  save_run()
  expect run_with("first second") == 0
  expect Stderr.out.starts_with("board") and Stderr.out.contains("old reader: 5,")
}

test "a narrower window or a shorter holdover breaks up the event" {
  save_run()
  (option, reason) = each(("--window 9", "alone"), ("--holdover 29", "marker_overdue"))
  expect run_with("first second {option}") == 0
  expect not Stdout.out.contains("event")
  expect Stdout.out.contains(
    `"{reason}","pulse":{"board":2,"channel":9`.replace(`{reason}`, reason)
  )
}

test "the allowed drift decides what's a slip" {
  Fs.files["fast"] =
    joined(record(Setup {}, [(0, :marker(0)), (5, :pulse(0, [1])), (103, :marker(100))]))
  (limit, reason) = each((19_999, "slip"), (20_000, "alone"))
  expect run_with("fast --max-drift {limit}") == 0 and Stdout.out.contains(reason)
}

test "a hit from before a marker makes no event with one from after it" {
  // Board 1's clock is 100 parts per million fast, so its hit came 10 ticks before the marker.
  fast = record(Setup { board: 1, block_ticks: 100_000 }, [
    (0, :marker(0)),
    (1_000_090, :pulse(0, [1])),
    (1_000_095, :unlock),
    (1_000_100, :marker(1_000_000)),
  ])

  exact = record(Setup { board: 2 }, [(0, :marker(1_000_000)), (90, :pulse(0, [2]))])
  Fs.files["run"] = joined(fast + exact)
  expect run_with("run") == 0 and not Stdout.out.contains("event")
  expect Stdout.out.contains(`"slip","pulse":{"board":1`) and Stderr.out.contains("1 slip")
}

test "a board that's back in sync is still corrected for its drift" {
  // Board 1's clock is 40 parts per million fast.
  fast = record(Setup { board: 1, block_ticks: 100_000 }, [
    (0, :marker(0)),
    (1_000_040, :marker(1_000_000)),
    (1_500_000, :unlock),
    (2_000_080, :marker(2_000_000)),
    (2_500_100, :pulse(0, [1])),
  ])

  exact = record(Setup { board: 2, block_ticks: 100_000 }, [
    (0, :marker(2_000_000)),
    (500_000, :pulse(0, [2])),
  ])

  Fs.files["run"] = joined(fast + exact)
  expect run_with("run") == 0 and Stdout.out.starts_with(`{"type":"event","time":2500000,`)
}

test "a marker that the next one goes back on makes no event" {
  // Board 1's second marker should read 100, so its hit came long before board 2's.
  misled = record(Setup { board: 1 }, [
    (0, :marker(0)),
    (100, :marker(500)),
    (120, :pulse(0, [1])),
    (200, :marker(200)),
  ])

  exact = record(Setup { board: 2 }, [(0, :marker(500)), (20, :pulse(0, [2]))])
  Fs.files["run"] = joined(misled + exact)
  expect run_with("run") == 0 and not Stdout.out.contains("event")
  expect Stdout.out.contains(`"slip","pulse":{"board":1`)
}

test "a missing block doesn't hide a slip" {
  // Board 1's clock gains 50 ticks soon after its first marker, so its hit came at 20.
  var slipped =
    record(Setup { board: 1 }, [(0, :marker(0)), (70, :pulse(0, [1])), (250, :marker(200))])

  if each(false, true) { _ = slipped.remove(1) }
  exact = record(Setup { board: 2 }, [(0, :marker(0)), (70, :pulse(0, [2]))])
  Fs.files["run"] = joined(slipped + exact)
  expect run_with("run") == 0 and not Stdout.out.contains("event")
  expect Stdout.out.contains(`"slip","pulse":{"board":1`) and Stderr.out.contains("1 slip")
}

test "damage is reported, and the rest is still printed" {
  save_run()
  Fs.files["second"] = concat(["noise", Fs.files["second"]])
  expect run_with("first second") == 1 and Stdout.out == expected_output()
  expect Log.lines == ["readout: second: skipped 5 damaged bytes at offset 0"]
  expect Stderr.out.contains("damaged bytes: 5")
}

test "damage in any file is counted, even if the last is intact" {
  save_run()
  Fs.files["noise"] = concat(["noise"])
  Fs.files["first"] = concat(["ab", Fs.files["first"], "c"])
  expect run_with("noise first second") == 1 and Stdout.out == expected_output()
  expect Log.lines.size == 3 and Stderr.out.contains("damaged bytes: 8")
}

test "a file that's given twice makes no second event" {
  save_run()
  expect run_with("first second first second") == 0
  printed = Stdout.out.utf8_lossy()
  expect printed.count(`"event"`) == 1 and printed.count("stale_marker") == 3
}

test "nothing is printed if the old reader disagrees" {
  save_run()
  wrong = Batch { board: 1, channels: [0], clocks: [0xffffffff], values: [7] }
  OldReader.next_batch.answer_next(some(wrong))
  expect run_with("first second") == 4 and Stdout.out == ""
  expect Log.lines == [
    "readout: board 1, channel 0: the old reader has 7 at clock 4294967295, "
      + "but the new one has 1 at clock 4294967295",
  ]
}

test "a missing file or a bad option prints no events" {
  save_run()
  expect run_with(each("first second absent", "", "first --window -1", "first --max-drift 1000001"))
    == 2
  expect Stdout.out == ""
}

test "an empty file has no events" {
  Fs.files["empty"] = []
  expect run_with("empty") == 0 and Stdout.out == ""
}

// Runs the command on a random run, compares it with the model, and returns the lines.
fn check_random_run(seed: u64, picks: [u8]) -> List<Text> {
  histories = random_runs.random_histories(seed)
  Fs.files["run"] = interleaved(histories.map(history => history.arriving_blocks()), picks)
  Stdout.out.clear()
  Stderr.out.clear()

  exit_code = run_with("run {random_runs.options()}")
  lines = Stdout.out.utf8_lossy().lines().map(line => Text(line))
  expect lines == random_runs.expected_lines(histories)
  expect exit_code == if histories.any(history => history.has_damage()) { 1 } else { 0 }

  report = Stderr.out.utf8_lossy().lines().map(line => line.words().list().join(" "))
  expect report[1..report.size - 1] == histories.filter_map(history => history.health_row(lines))
  lines
}

test "drifting, faulty boards give the model's lines and health in any interleaving" (
  seed: u64,
  picks: List<u8>,
) {
  set_time_limit(120s)
  _ = check_random_run(seed, picks)
}

test "the random runs reach every kind of line" {
  set_time_limit(120s)
  printed = List.filled_by(60, seed => check_random_run(u64(seed), []).join("\n")).join("\n")
  for loss in Loss.all { expect printed.count(loss.name) >= 10 }
  for part in [`"event"`, "alone", `"channel":1`, `"is_cut":true`] {
    expect printed.count(part) >= 10
  }
}
