// These tests run the real main, with the real C code, on a fake disk.

import random
import ./clocks { Loss }
import ./end_to_end/helpers/boards { Hit, exact_blocks, long_block }
import ./end_to_end/helpers/command { make_old_reader_misread, measure_twice, save_setup }
import ./end_to_end/helpers/lines { expect_warnings, no_reference_line, stuck_line, went_back_line }
import ./end_to_end/helpers/sample_run { expected_output, save_long_cable, save_run }
import ./old_writer { Channel, WriterSettings }
import ./random_runs
import ./random_setups { Entry, Sighting, places, random_entries, setup_text }
import ./recording { interleaved, joined }

with main

test "a run gives the same lines however it's spread over files" {
  save_run()
  expect run_with(each("first second", "second first", "first-head mixed")) == 0
  expect Stdout.out == expected_output() and Log.lines == []
}

test "the health report goes to standard error" {
  save_run()
  expect run_with("first second") == 0
  expect Stderr.out.starts_with("board") and Stderr.out.contains("old reader: 5,")
}

test "damage is reported, and the rest is still printed" {
  save_run()
  Fs.files["second"] = concat(["noise", Fs.files["second"]])
  expect run_with("first second") == 1 and Stdout.out == expected_output()
  expect Log.lines == ["readout: second: skipped 5 damaged bytes at offset 0"]
  expect Stderr.out.contains("damaged bytes: 5")
}

test "damage in any file is counted, even if the last is intact" {
  save_run()
  Fs.files["noise"] = concat(["noise"])
  Fs.files["first"] = concat(["ab", Fs.files["first"], "c"])
  expect run_with("noise first second") == 1 and Stdout.out == expected_output()
  expect Log.lines.size == 3 and Stderr.out.contains("damaged bytes: 8")
}

test "nothing is printed if the old reader disagrees" {
  save_run()
  make_old_reader_misread(board: 1, clock: 0xffffffff)
  expect run_with("first second") == 4 and Stdout.out == ""
  expect Log.lines == [
    "readout: board 1, channel 0: the old reader has 7 at clock 4294967295, "
      + "but the new one has 1 at clock 4294967295",
  ]
}

test "a missing file or a bad option prints no events" {
  save_run()
  expect run_with(each("first second absent", "", "first --window -1", "first --max-drift 1000001"))
    == 2
  expect Stdout.out == ""
}

test "an empty file has no events, and exits with 1" {
  Fs.files["run.drb"] = []
  expect run_with("run.drb") == 1 and Stdout.out == ""
  expect Log.lines == ["readout: run.drb: empty file"]
}

test "each empty file is named, and the rest is still printed" {
  save_run()
  for name in ["a", "b"] { Fs.files[name] = [] }
  expect run_with(each("a first b second", "first second a b")) == 1
  expect Stdout.out == expected_output() and Stderr.out.ends_with("damaged bytes: 0\n")
  expect Log.lines == ["readout: a: empty file", "readout: b: empty file"]
}

test "an empty file gives way to time going back, and to having no reference" {
  save_run()
  Fs.files["empty"] = []
  expect run_with("first empty first") == 5
  expect run_with("empty --measure 0") == 6
}

// Runs the command on a random run, compares it with the model, and returns the lines.
fn check_random_run(seed: u64, picks: [u8], entries: List<Entry>? = none) -> List<Text> {
  histories = random_runs.random_histories(seed)
  Fs.files["run"] = interleaved(histories.map(history => history.arriving_blocks()), picks)
  Stdout.out.clear()
  Stderr.out.clear()

  if entries is some(given) { save_setup(setup_text(given)) }
  option = if entries is none { "" } else { "--setup setup" }
  exit_code = run_with("run {random_runs.options()} {option}")
  lines = Stdout.out.utf8_lossy().lines().map(line => Text(line))
  expect lines == random_runs.expected_lines(histories, entries else [])

  went_back = random_runs.boards_that_went_back(histories)
  has_damage = histories.any(history => history.has_damage())
  expect exit_code == if not went_back.is_empty() { 5 } else if has_damage { 1 } else { 0 }

  stuck = histories.flat_map(history => history.stuck_places())
  warnings = went_back.map(went_back_line) + stuck.map(place => stuck_line(place))
  expect_warnings(warnings)

  report = Stderr.out.utf8_lossy().lines().map(line => line.words().list().join(" "))
  expect report[warnings.size + 1..report.size - 1]
    == histories.filter_map(history => history.health_row(histories, lines, entries is not none))
  lines
}

test "drifting, faulty boards give the model's lines and health in any interleaving" (
  seed: u64,
  picks: List<u8>,
) {
  set_time_limit(120s)
  _ = check_random_run(seed, picks)
}

test "the random runs reach every kind of line" {
  set_time_limit(120s)
  var printed = "", reports = ""
  for seed in 0..60 {
    printed += check_random_run(u64(seed), []).join("\n")
    reports += Stderr.out.utf8_lossy()
  }

  for warning in ["went back", "stopped_early", "rate_change", "stuck_channel"] {
    expect reports.count(warning) >= 5
  }

  for loss in Loss.all { expect printed.count(loss.name) >= 10 }
  for part in [`"event"`, "alone", `"channel":1`, `"is_cut":true`] {
    expect printed.count(part) >= 10
  }
}

test "faulty boards give the model's lines and health with any setup" (
  seed: u64,
  setup_seed: u64,
  picks: List<u8>,
) {
  set_time_limit(120s)
  var rng = random.new(setup_seed)
  _ = check_random_run(seed, picks, random_entries(edit rng))
}

test "the random setups reach events, masked pulses and negative times" {
  set_time_limit(120s)
  var printed = "", rng = random.new(0)
  for seed in 0..60 {
    printed += check_random_run(u64(seed), [], random_entries(edit rng)).join("\n")
  }

  for part in [`"event"`, "masked", `"time":-`] { expect printed.count(part) >= 5 }
}

test "time going back gives way to a missing file, and to the old reader disagreeing" {
  Fs.files["run"] = long_block(WriterSettings {}, [0, 1, 0, 1], [Hit(100, value: 11)])
  expect run_with("run absent") == 2

  make_old_reader_misread(board: 0, clock: 100)
  expect run_with("run") == 4 and Stdout.out == "" and Stderr.out == ""
  expect run_with("run") == 5
}

test "a second setup exits with 2" {
  save_long_cable()
  Fs.files["delays.txt"] = concat(["delay 1 30\n"])
  Fs.files["masks.txt"] = concat(["mask 1.15\n"])
  expect run_with("run --setup delays.txt --setup masks.txt") == 2 and Stdout.out == ""
  expect Log.lines == ["readout: --setup was given twice (see --help)"]
}

test "any option that's given twice exits with 2 and is named, even with the same value" {
  save_long_cable()
  Fs.files["1"] = []
  names = ["window", "holdover", "max-drift", "setup", "measure", "reach", "mask-above"]
  once_each = names.map(name => "--{name} 1").join(" ")
  (repeated, separator) = (names[each(0..names.size)], each(" ", "="))
  expect run_with("{once_each} run --{repeated}{separator}1") == 2 and Stdout.out == ""
  expect Log.lines == ["readout: --{repeated} was given twice (see --help)"]
}

test "no setup is printed if the old reader disagrees" {
  save_run()
  make_old_reader_misread(board: 1, clock: 0xffffffff)
  expect run_with("first second --measure 1") == 4 and Stdout.out == ""
}

test "measuring faulty boards gives the model's setup, and the usual report and exit code" (
  seed: u64,
  picks: List<u8>,
) {
  set_time_limit(120s)
  histories = random_runs.random_histories(seed)
  Fs.files["run"] = interleaved(histories.map(history => history.arriving_blocks()), picks)

  var rng = random.new(~seed)
  entries = random_entries(edit rng)
  (reference, reach) = (places[rng.below(places.size)], rng.below(60))
  for mask_above in [none, some(rng.below(12))] {
    save_setup(setup_text(entries))
    expected = random_runs.expected_setup(histories, entries, reference, reach, mask_above)
    options = "{random_runs.options()} --reach {reach}"
    expect measure_twice(options, reference, mask_above, expected.has_reference)
      == expected.text.bytes
  }
}

// Saves a run with enough particles to measure, close enough together to make ties and second
// peaks.
fn save_busy_run(edit rng: random.Rng) -> List<Sighting> {
  particles = List.filled_by(rng.below(25), _ => 10 + rng.below(400))
  var sightings = List<Sighting>(), file = List<u8>()
  for board in 0..3 {
    var hits = List<Hit>()
    for channel in 0..2 {
      (cable, jitter) = (rng.below(9) - 4, 1 + rng.below(4))

      // Hits on even ticks never run together into one pulse.
      var times = Set<Int>()
      for particle in particles { times.add(2 * (particle + cable + rng.below(jitter))) }
      for time in times {
        hits.push(Hit(time, Channel(channel)))
        sightings.push(Sighting { board, channel, time })
      }
    }

    file.append(joined(exact_blocks(u8(board), hits)))
  }

  Fs.files["run"] = file
  sightings
}

fn check_busy_run(seed: u64, masks_noise: Bool = false) -> Text {
  var rng = random.new(seed)
  sightings = save_busy_run(edit rng)
  entries = random_entries(edit rng)
  (reference, reach, window) = (places[rng.below(places.size)], rng.below(40), rng.below(9))
  save_setup(setup_text(entries))

  average_count = sightings.size / 6
  mask_above = if masks_noise { some(average_count) } else { none }
  expected = random_setups.expected_setup(sightings, entries, reference, reach, window, mask_above)
  options = "--reach {reach} --window {window}"
  expect measure_twice(options, reference, mask_above, expected.has_reference)
    == expected.text.bytes
  expected.text
}

test "measuring a busy run gives the model's setup, and gives it again" (seed: u64) {
  set_time_limit(120s)
  _ = check_busy_run(seed)
  _ = check_busy_run(seed, masks_noise: true)
}

test "the busy runs reach measured and unmeasured channels" {
  printed = List.filled_by(40, seed => check_busy_run(u64(seed))).join("")
  unmeasured = printed.count("unmeasured")
  expect unmeasured >= 20 and printed.count(" of ") - unmeasured >= 20
}

test "the busy runs reach new masks beside measurements" {
  printed = List.filled_by(40, seed => check_busy_run(u64(seed), masks_noise: true))
  expect printed.count(setup => setup.contains("pulses: ") and setup.contains(" of ")) >= 10
}

test "having no reference gives way to time going back, and to the old reader disagreeing" {
  Fs.files["run"] = long_block(WriterSettings {}, [0, 1, 0, 1], [Hit(100, value: 11)])
  make_old_reader_misread(board: 0, clock: 100)
  expect run_with("run --measure 09") == 4 and Stderr.out == ""
  expect run_with("run --measure 09") == 5 and Stderr.out.contains(no_reference_line("9"))
}
