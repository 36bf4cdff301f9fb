// The command's tests of --measure.

import random
import ../lab_runs { BoardClock, TrueHit, regular_markers }
import ../main { run_with }
import ../old_writer { Channel, WriterSettings }
import ../recording { joined }
import ../setups
import ./helpers/boards { Hit, exact_blocks, on_channel, record_for }
import ./helpers/command { measure_twice, outcome_of, save_setup, save_with_any_damage }
import ./helpers/lines { no_reference_line }
import ./helpers/sample_run { save_run }

with main

// Each of 2,000 particles hits one channel on each of four drifting boards, and channel 3.15
// sparks. Returns the channels' cable delays.
fn save_unequal_cables(edit rng: random.Rng, board_clocks: [BoardClock]) -> List<List<Int>> {
  cables = List.filled_by(4, _ => List.filled_by(4, _ => rng.below(200)))
  particles = List.filled_by(2000, i => 1000 + 1400 * i + rng.below(400))
  sparks = List.filled_by(6000, i => TrueHit { time: 100 + 450 * i + rng.below(400), channel: 15 })
  Fs.files["run"] = joined(List.filled_by(4, board => {
    hits = particles.map(time => {
      channel = rng.below(4)
      TrueHit { time: time + cables[board][channel] + rng.below(3), channel: Channel(channel) }
    })

    all_hits = if board == 3 { hits + sparks } else { hits }
    joined(board_clocks[board].blocks(board, regular_markers(4), all_hits))
  }))

  cables
}

// Measures against the reference, and saves the new setup in place of the old.
fn update_setup(reference: Str, options: Str = "") {
  (exit_code, printed, _) = outcome_of("run --setup setup --measure {reference} {options}")
  expect exit_code == 0
  save_setup(printed)
}

test "measuring prints a line for each channel outside the reference" {
  exit_code = save_with_any_damage(
    "run",
    exact_blocks(0, on_channel(0, [276, 788, 1300, 1812]) + on_channel(1, [532, 1044, 1556]))
      + exact_blocks(
        1,
        on_channel(3, [269, 525, 781, 1037])
          + on_channel(0, [306, 563, 820, 1078, 1335, 1596, 1853]),
      )
      + exact_blocks(2, [Hit(4096, channel: 5)]),
  )

  expect run_with("run --measure 0") == exit_code and Stderr.out.contains("events: 4,")
  expect Stdout.out == "delay 1.0 32 # 6 of 7\n# 1.3 unmeasured: 4 of 4\n# 2.5 unmeasured: 0 of 0\n"
}

test "measuring keeps the given entries, but for a measured channel's own delay" {
  exit_code = save_with_any_damage(
    "run",
    exact_blocks(
      1,
      on_channel(0, [264, 520, 776, 1032, 1288])
        + on_channel(15, [279, 535, 791, 1047, 1303])
        + on_channel(1, [326]),
    )
      + exact_blocks(
        0,
        on_channel(2, [276, 532, 788, 1044, 1300]) + on_channel(4, [285, 541, 797, 1053, 1309]),
      ),
  )

  given = "# last week\ndelay 1.0 99\n  mask 1.15   # sparks \ndelay 1 4\n\n"
    + "delay 0.2 5\ndelay 1.1 50 # 9 of 9\n"
  printed = "mask 1.15   # sparks\ndelay 1 4\ndelay 0.2 5\ndelay 1.1 50 # 9 of 9\n"
    + "delay 0.4 14 # 5 of 5\ndelay 1.0 -7 # 5 of 5\n# 1.1 unmeasured: 1 of 1\n"

  save_setup(if each(true, false) { given } else { printed })
  expect run_with("run --setup setup --measure 0.2") == exit_code and Stderr.out.contains("masked")
  expect Stdout.out == printed
}

test "measuring again prints the same setup, whatever bytes a comment holds" (
  comment: List<u8>,
  ending: [u8; 2],
) {
  set_time_limit(120s)
  save_run()
  Fs.files["run"] = Fs.files["first"] + Fs.files["second"]
  awkward: [u8; 6] = [' ', '\t', '\r', 0x0b, 0x0c, 0xa0]
  line = concat(["mask 3 #", comment.filter(byte => byte != '\n')])
    + ending.map(pick => awkward[pick % 6])
  save_setup(line)

  // Only the last byte may be a CR.
  (inner, last) = (line[..line.size - 1], line.last_items(1))
  if inner.has('\r') { expect run_with("run --setup setup --measure 1") == 2 }

  allowed = concat([inner.filter(byte => byte != '\r'), last])
  save_setup(allowed)
  expect measure_twice("", "1").starts_with(allowed.trim())
}

test "the reach and the window decide what's measured" {
  exit_code = save_with_any_damage(
    "run",
    exact_blocks(0, on_channel(0, [20, 60, 296, 552, 808, 1064, 1320, 1576, 1832, 2088]))
      + exact_blocks(1, on_channel(0, [0, 40, 316, 572, 828, 1084, 1341, 1556, 1812]))
      + exact_blocks(2, on_channel(1, [22, 62, 298, 554, 810, 1066, 1325, 1581, 1837])),
  )

  expect run_with("run --measure 0 --reach 20 --window 2") == exit_code
  expect Stdout.out == "delay 1.0 20 # 5 of 7\n# 2.1 unmeasured: 6 of 9\n"
  expect Stderr.out.contains("in sync")
}

test "the reach is 500 ticks by default" {
  Fs.files["run"] = joined(
    exact_blocks(0, [Hit(1000)])
      + exact_blocks(1, [Hit(499), Hit(500, channel: 1), Hit(1500, channel: 1), Hit(1501)])
  )
  expect run_with("run --measure 0") == 0
  expect Stdout.out == "# 1.0 unmeasured: 0 of 0\n# 1.1 unmeasured: 1 of 2\n"
}

test "a bad place or reach exits with 2" {
  save_run()
  option = each("--measure 256", "--measure 0.16", "--measure", "--reach -1", "--reach 1000001")
  expect run_with("first second {option}") == 2 and Stdout.out == ""
}

test "a bad place's message says what a place is" {
  expect run_with("run --measure 256") == 2
  expect Log.lines == [
    "readout: --measure must be a board (0 to 255), or a board, a dot and a channel (0 to 15)"
      + " (see --help)",
  ]
}

test "a reference that isn't in the run measures nothing" {
  save_run()
  expect run_with("first second --measure 255.15 --reach 1000000") == 6
  expect Stdout.out == "# 1.0 unmeasured: 0 of 0\n# 2.9 unmeasured: 0 of 0\n"
}

test "measuring against a noisy or a mistyped place exits with 6, even with damage" {
  _ = save_with_any_damage(
    "run",
    exact_blocks(0, on_channel(0, [20, 40])) + exact_blocks(1, [Hit(22)]),
  )

  place = each("0.0", "9")
  expect run_with("run --measure {place} --mask-above 1") == 6
  expect Stdout.out == "mask 0.0 # pulses: 2\n# 1.0 unmeasured: 0 of 0\n"
  expect Stderr.out.starts_with(no_reference_line(place) + "board  at end")
}

test "a pulse that's masked, cut or has no time is no reference, but one usable pulse is" {
  hits = [Hit(10, channel: 1), Hit(30, channel: 2), Hit(119, channel: 3), Hit(40, channel: 4)]
  Fs.files["run"] = joined(record_for(120, WriterSettings {}, [(20, :marker(20))], hits))
  save_setup("mask 0.2\n")
  for place in ["0.1", "0.2", "0.3"] { _ = measure_twice("", place, has_reference: false) }
  for place in ["0.4", "0"] { _ = measure_twice("", place) }
}

// This knows only the truth, and not the rules.
test "after measuring and masking, each particle is one event of four hits" {
  var rng = random.new(each(u64(1), 2, 3))
  board_clocks = [-90_000, -3000, 40_000, 100_000].map(drift => {
    BoardClock { start: 0xfff00000, drift: lab_runs.Drift(drift), phase: 0 }
  })

  cables = save_unequal_cables(edit rng, board_clocks)

  // The sparks have no peak. No particle hits two of board 0's channels, so board 1 measures those.
  save_setup("")
  masks_by_hand = each(true, false)
  if masks_by_hand {
    update_setup("0.0")
    expect Stdout.out.contains("# 3.15 unmeasured")
    save_setup(concat([Stdout.out, "mask 3.15\n"]))
  } else {
    update_setup("0.0", "--mask-above 2000")
    expect Stdout.out.starts_with("mask 3.15 # pulses: 6000\n")
  }

  update_setup("1")

  setup = setups.parse(Stdout.out)
  for board in 0..4 {
    for channel in 0..4 {
      true_delay = cables[board][channel] - cables[0][0]
      expect (setup.delay(u8(board), Channel(channel)) - true_delay).abs() <= 2
    }
  }

  (exit_code, printed, report) = outcome_of("run --setup setup")
  expect exit_code == 0 and report.contains("events: 2000, unmatched pulses: 6000,")
  text = printed.utf8_lossy()
  for line in text.lines()[..2000] { expect line.count("board") == 4 }
  expect text.count("masked") == 6000
}
