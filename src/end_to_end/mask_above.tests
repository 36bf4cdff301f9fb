// The command's tests of --mask-above.

import random
import ../main { run_with }
import ../old_writer { WriterSettings }
import ../random_runs
import ../random_setups { places, random_entries, setup_text }
import ../recording { joined }
import ../setups { Place }
import ./helpers/boards { Hit, exact_blocks, on_channel, record_for }
import ./helpers/command { measure_twice, outcome_of, save_setup, save_with_any_damage }

with main

// Five particles hit 0.0, 1.0 and 1.3, and then 1.3 sparks twice.
fn save_two_sparks() -> u8 {
  sparking = on_channel(3, [12, 32, 52, 72, 92, 104, 112])
  save_with_any_damage(
    "run",
    exact_blocks(0, on_channel(0, [10, 30, 50, 70, 90]))
      + exact_blocks(1, on_channel(0, [16, 36, 56, 76, 96]) + sparking),
  )
}

fn save_three_noisy_channels() -> u8 {
  second = on_channel(10, [5, 15, 25, 35]) + on_channel(2, [7, 17, 27]) + on_channel(0, [12])
  save_with_any_damage(
    "run",
    exact_blocks(10, on_channel(1, [5, 15, 25]))
      + exact_blocks(2, second)
      + exact_blocks(0, on_channel(0, [10, 50])),
  )
}

test "a channel with more pulses than the count gets a mask instead of a delay" {
  exit_code = save_two_sparks()
  (count, printed) = each(
    ("0", "mask 0.0 # pulses: 5\nmask 1.0 # pulses: 5\nmask 1.3 # pulses: 7\n"),
    ("6", "mask 1.3 # pulses: 7\ndelay 1.0 6 # 5 of 5\n"),
    ("+06", "mask 1.3 # pulses: 7\ndelay 1.0 6 # 5 of 5\n"),
    ("7", "delay 1.0 6 # 5 of 5\ndelay 1.3 2 # 5 of 7\n"),
    ("1000000000", "delay 1.0 6 # 5 of 5\ndelay 1.3 2 # 5 of 7\n"),
  )

  expect run_with("run --measure 0 --mask-above {count}")
    == if count == "0" { 6 } else { exit_code }
  expect Stdout.out == printed and Stderr.out.contains("events: 5,")
  expect not Stderr.out.contains("masked")
}

test "a noisy channel keeps its old delay" {
  exit_code = save_two_sparks()
  save_setup("delay 1.3 9 # old\ndelay 1.0 1\n")
  expect run_with("run --setup setup --measure 0 --mask-above 5") == exit_code
  expect Stdout.out == "delay 1.3 9 # old\nmask 1.3 # pulses: 7\ndelay 1.0 6 # 5 of 5\n"
  expect Stderr.out.contains("masked")
}

test "new masks go by board and channel, before the measurements" {
  exit_code = save_three_noisy_channels()
  expect run_with("run --measure 0.0 --mask-above 2") == exit_code
    and Stderr.out.contains("events:")
  expect Stdout.out
    == "mask 2.2 # pulses: 3\nmask 2.10 # pulses: 4\nmask 10.1 # pulses: 3\n"
      + "# 2.0 unmeasured: 1 of 1\n"
}

test "no mask is added if the given setup masks the channel or its board" {
  exit_code = save_three_noisy_channels()
  given = "mask 10  # unplugged\ndelay 2.10 4\ndelay 2.0 1\nmask 2.2\n"
  save_setup(given)
  expect run_with("run --setup setup --measure 0 --mask-above 2") == exit_code
  expect Stdout.out == given + "mask 2.10 # pulses: 4\n# 2.0 unmeasured: 1 of 1\n"
  expect Stderr.out.contains("masked")
}

test "a pulse that's cut or has no time counts, and a rejoined one counts once" {
  split: List<u16> = [40, 40, 40, 40]
  second = record_for(
    120,
    WriterSettings { board: 1, block_ticks: 60 },
    [(20, :marker(20)), (58, :pulse(4, split)), (58, :pulse(5, split))],
    on_channel(4, [0, 10, 30]) + on_channel(5, [33, 45]),
  )

  exit_code = save_with_any_damage("run", exact_blocks(0, [Hit(30)]) + second)
  expect run_with("run --measure 0 --mask-above 3") == exit_code and Stderr.out.contains("events:")
  expect Stdout.out == "mask 1.4 # pulses: 4\n# 1.5 unmeasured: 1 of 3\n"
}

test "a file that's given twice counts twice" {
  Fs.files["run"] = joined(exact_blocks(1, on_channel(3, [10, 20])))
  expect run_with("run run --measure 0 --mask-above 3") == 6
  expect Stdout.out == "mask 1.3 # pulses: 4\n"
}

test "a noisy channel is no reference, so measuring again prints the same setup" {
  sparks = on_channel(1, [118, 218, 318, 418, 518, 618])
  Fs.files["run"] = joined(
    exact_blocks(0, on_channel(0, [100, 200, 300, 400, 500]) + sparks)
      + exact_blocks(1, on_channel(0, [120, 220, 320, 420, 520]))
  )

  (count, reference, printed) = each(
    (6, "0", "delay 1.0 2 # 5 of 5\n"),
    (5, "0", "mask 0.1 # pulses: 6\ndelay 1.0 20 # 5 of 5\n"),
    (5, "0.1", "mask 0.1 # pulses: 6\n# 0.0 unmeasured: 0 of 0\n# 1.0 unmeasured: 0 of 0\n"),
  )

  save_setup("")
  expect measure_twice("", reference, count, has_reference: reference == "0") == printed
}

// This uses no model. It counts the pulses that the command itself lists.
test "the new setup reads back with the given masks, the noisy channels' and no others" (
  seed: u64,
) {
  set_time_limit(120s)
  histories = random_runs.random_histories(seed)
  Fs.files["run"] = joined(histories.flat_map(history => history.arriving_blocks()))
  listing = outcome_of("run").1.utf8_lossy()

  var rng = random.new(~seed)
  save_setup(setup_text(random_entries(edit rng)))
  (reference, count) = (places[rng.below(places.size)], rng.below(12))
  var expected = setups.parse(Fs.files["setup"]).masks
  for place in places.filter_map(text => Place.read(text)) {
    channel = place.channel else continue
    is_noisy = listing.count("\"board\":{place.board},\"channel\":{channel},") > count
    if is_noisy and not expected.has(Place { board: place.board }) { expected.add(place) }
  }

  (_, printed, _) = outcome_of("run --setup setup --measure {reference} --mask-above {count}")
  expect setups.parse(printed).masks == expected
}

test "a bad count exits with 2, and names the option" {
  _ = save_two_sparks()
  count = each("1000000001", "99999999999999999999", "-1", "1.5", "1e3", "many", "")
  expect run_with("run --measure 0 --mask-above {count}") == 2 and Stdout.out == ""
  expect Log.lines.size == 1 and Log.lines[0].starts_with("readout: --mask-above ")
}

test "--mask-above needs --measure" {
  _ = save_two_sparks()
  expect run_with("run --mask-above 6") == 2 and Stdout.out == ""
  expect Log.lines == ["readout: --mask-above needs --measure (see --help)"]
}
