// Decodes a file of readout blocks, as legacy/FORMAT.md describes them.

import crc
import cursor { Cursor }

pub const board_count = 256
pub const channel_count = 16
pub const clock_period = 1 << 32

const magic = "DRB1"
const end_mark = 0xe0
const run_kind = 1
const marker_kind = 2
const unlock_kind = 3

pub type Channel = u8 where it < channel_count
pub type MarkerTime = Int where 0 <= it < 1 << 48

// One channel's samples on consecutive ticks of one block.
pub data Run { offset: u32, channel: Channel, samples: List<u16> }

pub type SignalKind = marker(MarkerTime) | unlock
pub data Signal { offset: u32, kind: SignalKind }

pub data Block {
  board: u8,
  sequence: u32,
  clock: u32,
  ticks: u32,
  runs: List<Run> = [],
  signals: List<Signal> = [],
}

// Bytes that are in no intact block.
pub data Damage { at: Size, size: Size }

pub data Decoded { blocks: List<Block> = [], damage: List<Damage> = [] }

type BrokenRule {}

pub fn decode(file: [u8]) -> Decoded {
  var decoded = Decoded {}, at = 0
  while at < file.size {
    match take block_at_start(file[at..]) {
      some((block, size)) => {
        decoded.blocks.push(block)
        at += size
      }
      none => {
        decoded.add_damaged_byte(at)
        at += 1
      }
    }
  }

  decoded
}

fn Decoded.add_damaged_byte(edit self, at: Size) {
  if edit @damage.last() is some(last) and last.at + last.size == at {
    last.size += 1
  } else {
    @damage.push(Damage { at, size: 1 })
  }
}

// Returns the intact block that `bytes` starts with, and its size.
fn block_at_start(bytes: [u8]) -> (Block, Size)? {
  if not bytes.starts_with(magic) { return none }

  var input = cursor.new(bytes)
  block = read_block(edit input) catch _ { return none }
  checked_bytes = bytes[..input.position()]
  checksum = input.le32() catch _ { return none }
  last_byte = input.u8() catch _ { return none }
  if last_byte != end_mark or checksum != crc.crc32(0, checked_bytes) { return none }

  (block, input.position())
}

fn read_block(edit input: Cursor) -> Block {
  _ = input.bytes(magic.size)
  var block = Block {
    board: input.u8(),
    sequence: input.le32(),
    clock: input.le32(),
    ticks: input.le32(),
  }

  if block.ticks == 0 { fail BrokenRule {} }

  records_size = input.le16()
  block.read_records(input.bytes(records_size))
  block
}

fn Block.read_records(edit self, records: [u8]) {
  var input = cursor.new(records), channel_ends = [0; channel_count]
  while not input.is_at_end() {
    kind = input.u8()
    offset = input.le32()
    match kind {
      blocks.run_kind => {
        run = read_run(edit input, offset)
        end = Int(offset) + run.samples.size
        if offset < channel_ends[run.channel] or end > @ticks { fail BrokenRule {} }
        channel_ends[run.channel] = end
        @runs.push(run)
      }
      blocks.marker_kind =>
        @add_signal(Signal { offset, kind: :marker(read_marker_time(edit input)) })
      blocks.unlock_kind => @add_signal(Signal { offset, kind: :unlock })
      else => fail BrokenRule {}
    }
  }
}

fn Block.add_signal(edit self, signal: Signal) {
  if signal.offset >= @ticks { fail BrokenRule {} }
  if @signals.last() is some(last) and signal.offset <= last.offset { fail BrokenRule {} }
  @signals.push(signal)
}

fn read_run(edit input: Cursor, offset: u32) -> Run {
  channel = Channel.of(input.u8()) else fail BrokenRule {}
  count = Int(input.le16())
  if count == 0 { fail BrokenRule {} }

  bytes = input.bytes(2 * count)
  samples = List.filled_by(count, i => u16(bytes[2 * i]) | (u16(bytes[2 * i + 1]) << 8))
  Run { offset, channel, samples }
}

fn read_marker_time(edit input: Cursor) -> MarkerTime {
  low = Int(input.le32())
  high = Int(input.le16())
  (high << 32) + low
}
