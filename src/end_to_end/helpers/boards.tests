// Helpers that play a board whose hits and signals a test gives by hand.

import ../../old_writer { Channel, WriterSettings }
import ../../recording { Input, joined, record }

pub const long_period = 1 << 20
const short_block_ticks = 8192

// A pulse of one sample.
pub data Hit { tick: Int, channel: Channel, value: u16 }

pub fn Hit.new(tick: Int, channel: Channel = 0, value: u16 = 40) -> Hit {
  Hit { tick, channel, value }
}

pub fn on_channel(channel: Channel, ticks: [Int]) -> List<Hit> {
  ticks.map(tick => Hit(tick, channel))
}

// Returns the blocks of a board that records for this many ticks.
pub fn record_for(
  ticks: Int,
  settings: WriterSettings,
  inputs: [(Int, Input)],
  hits: [Hit] = [],
) -> List<List<u8>> {
  pulses = hits.map(hit => (hit.tick, Input.pulse(hit.channel, [hit.value])))

  // A board stops after its last input, which would cut its last pulse. A quiet sample keeps it
  // running to the end, and adds no pulse.
  quiet_end = (ticks - 1, Input.pulse(0, [0]))
  record(settings, inputs + pulses + [quiet_end])
}

fn one_block(
  ticks: Int,
  settings: WriterSettings,
  signals: [(Int, Input)],
  hits: [Hit],
) -> List<u8> {
  joined(record_for(ticks, WriterSettings { ..settings, block_ticks: u32(ticks) }, signals, hits))
}

// Returns one block that's much shorter than the default holdover.
pub fn short_block(board: u8, signals: [(Int, Input)], hits: [Hit]) -> List<u8> {
  one_block(short_block_ticks, WriterSettings { board }, signals, hits)
}

// Returns one block of whole periods. Each begins with a marker, whose reading is in periods too.
pub fn long_block(
  settings: WriterSettings,
  readings: [Int],
  hits: [Hit],
  unlocks: [Int] = [],
) -> List<u8> {
  var signals = unlocks.map(tick => (tick, Input.unlock))
  for index, reading in readings {
    signals.push((index * long_period, :marker(reading * long_period)))
  }

  one_block(readings.size * long_period, settings, signals, hits)
}

// Returns the blocks of a board whose ticks are the shared time, and which outlasts its hits. Each
// value is raised by its hit's position in time, so that the old reader's check can tell them
// apart.
pub fn exact_blocks(board: u8, hits: [Hit]) -> List<List<u8>> {
  var in_order = hits.sorted_by(hit => (hit.tick, hit.channel))
  for position, edit hit in in_order { hit.value += u16(position) }

  last_tick = in_order.last()?.tick else 0
  record_for(last_tick + 2, WriterSettings { board }, [(0, :marker(0))], in_order)
}
