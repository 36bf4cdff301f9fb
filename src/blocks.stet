// Decodes a file of readout blocks, as legacy/FORMAT.md describes them.

import crc
import cursor { Cursor }

pub const board_count = 256
pub const channel_count = 16
pub const clock_period = 1 << 32

const magic = "DRB1"
const end_mark = 0xe0
const run_kind = 1
const marker_kind = 2
const unlock_kind = 3

pub type Channel = u8 where it < channel_count
pub type MarkerTime = Int where 0 <= it < 1 << 48

// One channel's samples on consecutive ticks of one block.
pub data Run { offset: u32, channel: Channel, samples: List<u16> }

pub type SignalKind = marker(MarkerTime) | unlock
pub data Signal { offset: u32, kind: SignalKind }

pub data Block {
  board: u8,
  sequence: u32,
  clock: u32,
  ticks: u32,
  runs: List<Run> = [],
  signals: List<Signal> = [],
}

// Bytes that are in no intact block.
pub data Damage { at: Size, size: Size }

pub data Decoded { blocks: List<Block> = [], damage: List<Damage> = [] }

pub spec fn Decoded.is_intact(self) -> Bool { not @blocks.is_empty() and @damage.is_empty() }

type BrokenRule {}

// The format's rules about where a block's records lie, which the later steps rely on.
pub spec fn is_well_formed(block: Block) -> Bool {
  block.ticks > 0 and runs_fit(block.runs, block.ticks) and signals_fit(block.signals, block.ticks)
}

pub spec fn runs_fit(runs: [Run], ticks: Int) -> Bool {
  every j, run in runs {
    run.samples.size > 0 and run.offset + run.samples.size <= ticks and every i in 0..j {
      if runs[i].channel == run.channel { runs[i].offset + runs[i].samples.size <= run.offset }
    }
  }
}

pub spec fn signals_fit(signals: [Signal], ticks: Int) -> Bool {
  every j, signal in signals {
    signal.offset < ticks and every i in 0..j { signals[i].offset < signal.offset }
  }
}

// How many bytes a block takes in a file: a header, the records, a checksum and an end mark.
spec fn stored_size(block: Block) -> Int { 19 + stored_size_of_records(block) + 5 }

spec fn stored_size_of_records(block: Block) -> Int {
  block.runs.sum(run => 8 + 2 * run.samples.size)
    + block.signals.sum(signal => if signal.kind is :unlock { 5 } else { 11 })
}

pub fn decode(file: [u8]) -> Decoded {
  claim every block in result.blocks { is_well_formed(block) }

  // No byte is dropped in silence: those that aren't reported add up to the blocks' contents.
  claim result.blocks.sum(block => stored_size(block)) + result.damage.sum(damage => damage.size)
    == file.size

  claim every damage in result.damage { damage.size > 0 }

  // Damage never hides the start of an intact block.
  claim every damage in result.damage {
    damage.at + damage.size <= file.size
      and every at in damage.at..damage.at + damage.size { block_at_start(file[at..]) is none }
  }

  var decoded = Decoded {}, at = 0
  while at < file.size {
    invariant decoded.blocks.sum(block => stored_size(block))
        + decoded.damage.sum(damage => damage.size)
      == at

    match take block_at_start(file[at..]) {
      some((block, size)) => {
        decoded.blocks.push(block)
        at += size
      }
      none => {
        decoded.add_damaged_byte(at)
        at += 1
      }
    }
  }

  decoded
}

fn Decoded.add_damaged_byte(edit self, at: Size) {
  if edit @damage.last() is some(last) and last.at + last.size == at {
    last.size += 1
  } else {
    @damage.push(Damage { at, size: 1 })
  }
}

// Returns the intact block that `bytes` starts with, and its size.
fn block_at_start(bytes: [u8]) -> (Block, Size)? {
  claim if result is some((block, size)) {
    is_well_formed(block) and size == stored_size(block) and size <= bytes.size
  }

  if not bytes.starts_with(magic) { return none }

  var input = cursor.new(bytes)
  block = read_block(edit input) catch _ { return none }
  checked_bytes = bytes[..input.position()]
  checksum = input.le32() catch _ { return none }
  last_byte = input.u8() catch _ { return none }
  if last_byte != end_mark or checksum != crc.crc32(0, checked_bytes) { return none }

  (block, input.position())
}

fn read_block(edit input: Cursor) -> Block {
  claim if succeeds {
    is_well_formed(result)
      and input.position() == (old input).position() + 19 + stored_size_of_records(result)
  }

  _ = input.bytes(magic.size)
  var block = Block {
    board: input.u8(),
    sequence: input.le32(),
    clock: input.le32(),
    ticks: input.le32(),
  }

  if block.ticks == 0 { fail BrokenRule {} }

  records_size = input.le16()
  block.read_records(input.bytes(records_size))
  block
}

fn Block.read_records(edit self, records: [u8]) {
  proved require @runs.is_empty() and @signals.is_empty()
  claim @ticks == old @ticks
  claim if succeeds { runs_fit(@runs, @ticks) and signals_fit(@signals, @ticks) }
  claim if succeeds { stored_size_of_records(self) == records.size }

  var input = cursor.new(records), channel_ends = [0; channel_count]
  while not input.is_at_end() {
    invariant every run in @runs { run.offset + run.samples.size <= channel_ends[run.channel] }
    invariant stored_size_of_records(self) == input.position()

    kind = input.u8()
    offset = input.le32()
    match kind {
      blocks.run_kind => {
        run = read_run(edit input, offset)
        end = Int(offset) + run.samples.size
        if offset < channel_ends[run.channel] or end > @ticks { fail BrokenRule {} }
        channel_ends[run.channel] = end
        @runs.push(run)
      }
      blocks.marker_kind =>
        @add_signal(Signal { offset, kind: :marker(read_marker_time(edit input)) })
      blocks.unlock_kind => @add_signal(Signal { offset, kind: :unlock })
      else => fail BrokenRule {}
    }
  }
}

fn Block.add_signal(edit self, signal: Signal) {
  if signal.offset >= @ticks { fail BrokenRule {} }
  if @signals.last() is some(last) and signal.offset <= last.offset { fail BrokenRule {} }
  @signals.push(signal)
}

fn read_run(edit input: Cursor, offset: u32) -> Run {
  channel = Channel.of(input.u8()) else fail BrokenRule {}
  count = Int(input.le16())
  if count == 0 { fail BrokenRule {} }

  bytes = input.bytes(2 * count)
  samples = List.filled_by(count, i => u16(bytes[2 * i]) | (u16(bytes[2 * i + 1]) << 8))
  Run { offset, channel, samples }
}

fn read_marker_time(edit input: Cursor) -> MarkerTime {
  low = Int(input.le32())
  high = Int(input.le16())
  (high << 32) + low
}
