import ./old_writer { WriterSettings }
import ./recording { Input, joined, record }

fn pulses_in(board_blocks: [List<u8>]) -> List<Pulse> {
  rejoin(spans.lay_out(blocks.decode(joined(board_blocks)).blocks))
}

// Blocks of two ticks, with a pulse that lies in the first three of them.
fn split_pulse() -> List<List<u8>> {
  record(WriterSettings { board: 4, block_ticks: 2 }, [(1, :pulse(3, [1, 2, 3, 4])), (7, :unlock)])
}

test "a pulse is rejoined across three blocks" {
  expect pulses_in(split_pulse())
    == [Pulse { board: 4, channel: 3, tick: 1, samples: [1, 2, 3, 4], pieces: 3 }]
}

test "a pulse isn't joined across a missing block, and both parts are marked" {
  var board_blocks = split_pulse()
  _ = board_blocks.remove(1)
  expect pulses_in(board_blocks).map(pulse => (pulse.tick, pulse.samples, pulse.is_cut))
    == [(1, [1], true), (4, [4], true)]
}

test "a pulse isn't joined across a break that the clock doesn't show" {
  before = record(WriterSettings {}, [(1, :pulse(0, [1]))])
  after = record(WriterSettings { sequence: 9, clock: 2 }, [(0, :pulse(0, [2])), (5, :unlock)])
  expect pulses_in(before + after).map(pulse => (pulse.tick, pulse.is_cut))
    == [(1, true), (2, true)]
}

test "a pulse that's too long for any block comes back whole" {
  samples = List.filled_by(40_000, i => u16(i + 1))
  [pulse] = pulses_in(record(WriterSettings { block_ticks: 1_000_000 }, [(1, :pulse(0, samples))]))
    else panic("expected one pulse")
  expect pulse.samples == samples and pulse.pieces == 2
}

type BlockTicks = u32 where 1 <= it <= 9
type Level = u16 where it <= 3
type Ticks = List<[Level; 2]> where 1 <= it.size <= 40

test "wherever blocks end, the pulses are the loud stretches of each channel" (
  levels: Ticks,
  block_ticks: BlockTicks,
  ticks_before_wrap: u8,
) {
  clock = 0xffffffff - u32(ticks_before_wrap)
  is_loud = levels.map(pair => [pair[0] >= 2, pair[1] >= 2])

  var expected = List<(Int, u8, List<u16>, Bool)>()
  for start in 0..levels.size {
    for channel in 0..2 {
      if not is_loud[start][channel] or (start > 0 and is_loud[start - 1][channel]) { continue }
      var end = start
      while end < levels.size and is_loud[end][channel] { end += 1 }
      samples = levels[start..end].map(pair => u16(pair[channel]))
      expected.push((start + clock, u8(channel), samples, start == 0 or end == levels.size))
    }
  }

  inputs: List<(Int, Input)> = [
    (0, :pulse(0, levels.map(pair => u16(pair[0])))),
    (0, :pulse(1, levels.map(pair => u16(pair[1])))),
  ]

  found = pulses_in(record(WriterSettings { clock, block_ticks, threshold: 2 }, inputs))
  expect found.map(pulse => (pulse.tick, u8(pulse.channel), pulse.samples, pulse.is_cut))
    == expected
}
