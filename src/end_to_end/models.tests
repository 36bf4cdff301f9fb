// Compares the command with the slow models in random_runs.tests and random_setups.tests.

import random
import ../clocks { Loss }
import ../main { run_with }
import ../old_writer { Channel }
import ../random_runs
import ../random_setups { Entry, Sighting, places, random_entries, setup_text }
import ../recording { interleaved, joined }
import ./helpers/boards { Hit, exact_blocks }
import ./helpers/command { measure_twice, save_setup }
import ./helpers/lines { expect_warnings, stuck_line, went_back_line }

with main

// Runs the command on a random run, compares it with the model, and returns the lines.
fn check_random_run(seed: u64, picks: [u8], entries: List<Entry>? = none) -> List<Text> {
  histories = random_runs.random_histories(seed)
  Fs.files["run"] = interleaved(histories.map(history => history.arriving_blocks()), picks)
  Stdout.out.clear()
  Stderr.out.clear()

  if entries is some(given) { save_setup(setup_text(given)) }
  option = if entries is none { "" } else { "--setup setup" }
  exit_code = run_with("run {random_runs.options()} {option}")
  lines = Stdout.out.utf8_lossy().lines().map(line => Text(line))
  expect lines == random_runs.expected_lines(histories, entries else [])

  went_back = random_runs.boards_that_went_back(histories)
  has_damage = histories.any(history => history.has_damage())
  expect exit_code == if not went_back.is_empty() { 5 } else if has_damage { 1 } else { 0 }

  stuck = histories.flat_map(history => history.stuck_places())
  warnings = went_back.map(went_back_line) + stuck.map(place => stuck_line(place))
  expect_warnings(warnings)

  report = Stderr.out.utf8_lossy().lines().map(line => line.words().list().join(" "))
  expect report[warnings.size + 1..report.size - 1]
    == histories.filter_map(history => history.health_row(histories, lines, entries is not none))
  lines
}

// Saves a run with enough particles to measure, close enough together to make ties and second
// peaks.
fn save_busy_run(edit rng: random.Rng) -> List<Sighting> {
  particles = List.filled_by(rng.below(25), _ => 10 + rng.below(400))
  var sightings = List<Sighting>(), file = List<u8>()
  for board in 0..3 {
    var hits = List<Hit>()
    for channel in 0..2 {
      (cable, jitter) = (rng.below(9) - 4, 1 + rng.below(4))

      // Hits on even ticks never run together into one pulse.
      var times = Set<Int>()
      for particle in particles { times.add(2 * (particle + cable + rng.below(jitter))) }
      for time in times {
        hits.push(Hit(time, Channel(channel)))
        sightings.push(Sighting { board, channel, time })
      }
    }

    file.append(joined(exact_blocks(u8(board), hits)))
  }

  Fs.files["run"] = file
  sightings
}

fn check_busy_run(seed: u64, masks_noise: Bool = false) -> Text {
  var rng = random.new(seed)
  sightings = save_busy_run(edit rng)
  entries = random_entries(edit rng)
  (reference, reach, window) = (places[rng.below(places.size)], rng.below(40), rng.below(9))
  save_setup(setup_text(entries))

  average_count = sightings.size / 6
  mask_above = if masks_noise { some(average_count) } else { none }
  expected = random_setups.expected_setup(sightings, entries, reference, reach, window, mask_above)
  options = "--reach {reach} --window {window}"
  expect measure_twice(options, reference, mask_above, expected.has_reference)
    == expected.text.bytes
  expected.text
}

test "drifting, faulty boards give the model's lines and health in any interleaving" (
  seed: u64,
  picks: List<u8>,
) {
  set_time_limit(120s)
  _ = check_random_run(seed, picks)
}

test "the random runs reach every kind of line" {
  set_time_limit(120s)
  var printed = "", reports = ""
  for seed in 0..60 {
    printed += check_random_run(u64(seed), []).join("\n")
    reports += Stderr.out.utf8_lossy()
  }

  for warning in ["went back", "stopped_early", "rate_change", "stuck_channel"] {
    expect reports.count(warning) >= 5
  }

  for loss in Loss.all { expect printed.count(loss.name) >= 10 }
  for part in [`"event"`, "alone", `"channel":1`, `"is_cut":true`] {
    expect printed.count(part) >= 10
  }
}

test "faulty boards give the model's lines and health with any setup" (
  seed: u64,
  setup_seed: u64,
  picks: List<u8>,
) {
  set_time_limit(120s)
  var rng = random.new(setup_seed)
  _ = check_random_run(seed, picks, random_entries(edit rng))
}

test "the random setups reach events, masked pulses and negative times" {
  set_time_limit(120s)
  var printed = "", rng = random.new(0)
  for seed in 0..60 {
    printed += check_random_run(u64(seed), [], random_entries(edit rng)).join("\n")
  }

  for part in [`"event"`, "masked", `"time":-`] { expect printed.count(part) >= 5 }
}

test "measuring faulty boards gives the model's setup, and the usual report and exit code" (
  seed: u64,
  picks: List<u8>,
) {
  set_time_limit(120s)
  histories = random_runs.random_histories(seed)
  Fs.files["run"] = interleaved(histories.map(history => history.arriving_blocks()), picks)

  var rng = random.new(~seed)
  entries = random_entries(edit rng)
  (reference, reach) = (places[rng.below(places.size)], rng.below(60))
  for mask_above in [none, some(rng.below(12))] {
    save_setup(setup_text(entries))
    expected = random_runs.expected_setup(histories, entries, reference, reach, mask_above)
    options = "{random_runs.options()} --reach {reach}"
    expect measure_twice(options, reference, mask_above, expected.has_reference)
      == expected.text.bytes
  }
}

test "measuring a busy run gives the model's setup, and gives it again" (seed: u64) {
  set_time_limit(120s)
  _ = check_busy_run(seed)
  _ = check_busy_run(seed, masks_noise: true)
}

test "the busy runs reach measured and unmeasured channels" {
  printed = List.filled_by(40, seed => check_busy_run(u64(seed))).join("")
  unmeasured = printed.count("unmeasured")
  expect unmeasured >= 20 and printed.count(" of ") - unmeasured >= 20
}

test "the busy runs reach new masks beside measurements" {
  printed = List.filled_by(40, seed => check_busy_run(u64(seed), masks_noise: true))
  expect printed.count(setup => setup.contains("pulses: ") and setup.contains(" of ")) >= 10
}
