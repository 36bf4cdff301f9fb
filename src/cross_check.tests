import ./old_writer { WriterSettings }
import ./recording { joined, record }

// Two files, with a pulse that goes from the first into the second as the clock wraps.
fn files() -> List<List<u8>> {
  settings = WriterSettings { board: 3, clock: 0xfffffffe, block_ticks: 2 }
  recorded = record(settings, [(1, :pulse(15, [7, 8])), (4, :pulse(15, [9]))])
  [recorded[0], joined(recorded[1..])]
}

fn right_pulses() -> List<Pulse> {
  [
    Pulse { board: 3, channel: 15, tick: 0xffffffff, samples: [7, 8] },
    Pulse { board: 3, channel: 15, tick: 0x1_00000002, samples: [9] },
  ]
}

test "the right pulses pass, and their samples are counted" {
  expect check(files(), right_pulses()) == 3
  expect check([], []) == 0
}

test "a wrong value is caught, and both readings are given" {
  var wrong = right_pulses()
  wrong[0].samples[1] = 6
  expect check(files(), wrong) fails Disagreement {
    board: 3,
    channel: 15,
    old_sample: some(Sample { clock: 0, value: 8 }),
    new_sample: some(Sample { clock: 0, value: 6 }),
  }
}

type Slip = late | channel | board | lost_sample | extra_sample | lost_pulse | repeated | stray

test "any other slip is caught" {
  var wrong = right_pulses()
  match each(Slip.all) {
    :late => wrong[1].tick += 1
    :channel => wrong[1].channel = 14
    :board => wrong[1].board = 2
    :lost_sample => wrong[0].samples.truncate(1)
    :extra_sample => wrong[1].samples.push(9)
    :lost_pulse => wrong.truncate(1)
    :repeated => wrong.push(wrong[1])
    :stray => wrong.push(Pulse { board: 255, channel: 15, tick: 0, samples: [1] })
  }

  expect check(files(), wrong) fails Disagreement { .. }
}

test "a board that the new reader missed altogether is caught" {
  expect check(files(), []) fails Disagreement { board: 3, new_sample: none, .. }
}
