import codec
import ./old_reader { OldFile }
import ./old_writer { WriterSettings }
import ./recording { joined, record }

fn three_blocks() -> List<List<u8>> {
  inputs: List<(Int, recording.Input)> = [
    (0, :marker((1 << 48) - 2)),
    (2, :pulse(15, [0x0102, 0xffff, 3])),
    (9, :unlock),
  ]

  record(WriterSettings { board: 9, sequence: 5, clock: 0xfffffffe, block_ticks: 4 }, inputs)
}

// Makes a block with a good checksum from records in hex.
fn block_of(records: Str, ticks: u32 = 10) -> List<u8> {
  bytes = codec.from_hex(records.replace(" ", "")) else panic("the records aren't hex")
  var block = concat(["DRB1", [0; 9], ticks.le_bytes(), u16(bytes.size).le_bytes(), bytes])
  block.put_le32(crc.crc32(0, block))
  block.push(0xe0)
  block
}

fn old_reader_finds_samples(file: [u8]) -> Bool {
  var old_file = OldFile.open(file)
  old_file.next_batch() is not none
}

test "the old writer's blocks are decoded" {
  first = Block {
    board: 9,
    sequence: 5,
    clock: 0xfffffffe,
    ticks: 4,
    runs: [Run { offset: 2, channel: 15, samples: [0x0102, 0xffff] }],
    signals: [Signal { offset: 0, kind: :marker((1 << 48) - 2) }],
  }

  rest = Run { offset: 0, channel: 15, samples: [3] }
  second = Block { board: 9, sequence: 6, clock: 2, ticks: 4, runs: [rest] }
  unlock = Signal { offset: 1, kind: :unlock }
  third = Block { board: 9, sequence: 7, clock: 6, ticks: 2, signals: [unlock] }
  expect decode(joined(three_blocks())) == Decoded { blocks: [first, second, third] }
  expect decode([]) == Decoded {}
}

test "any changed or missing bytes in a block cost that block alone, and are reported" {
  blocks = three_blocks()
  others = decode(blocks[0] + blocks[2]).blocks
  for at in 0..blocks[1].size {
    var changed = copy blocks[1]
    changed[at] ^= 0x10
    for middle in [changed, copy blocks[1][at + 1..], copy blocks[1][..at]] {
      if middle.is_empty() { continue }
      damage = Damage { at: blocks[0].size, size: middle.size }
      expect decode(blocks[0] + middle + blocks[2]) == Decoded { blocks: others, damage: [damage] }
    }
  }
}

test "damage at both ends of a file is reported in two places" {
  block = three_blocks()[0]
  expect decode(concat(["DRB", block, "DRB1x"])).damage
    == [Damage { at: 0, size: 3 }, Damage { at: 3 + block.size, size: 5 }]
}

const good_run = "01 02000000 00 0200 0100 0200"

test "both readers refuse a block that breaks a rule, though its checksum is good" {
  broken = each(
    "04 00000000",                           // an unknown kind
    "01 00000000 10 0100 0100",              // channel 16
    "01 05000000 01 0000",                   // no samples
    "01 09000000 01 0200 0100 0100",         // a run that ends after the block
    "01 ffffffff 01 0200 0100 0100",         // a run whose end wraps
    "01 03000000 00 0100 0100",              // a run that overlaps the one before
    "01 00000000 00 0100 0100",              // a run that's out of order
    "01 05000000 01 0200 0100",              // samples that are cut short
    "02 00000000 0000000000",                // a marker that's cut short
    "03 0a000000",                           // a signal after the block
    "03 01000000 02 01000000 000000000000",  // two signals on a tick
    "03 02000000 03 01000000",               // signals that are out of order
  )

  block = block_of(good_run + broken)
  expect decode(block) == Decoded { damage: [Damage { at: 0, size: block.size }] }
  expect not old_reader_finds_samples(block)
}

test "both readers accept records at the edges of the rules" {
  block = block_of("{good_run} 01 04000000 00 0100 0100  01 09000000 0f 0100 0100  03 09000000")
  expect decode(block).blocks.size == 1 and old_reader_finds_samples(block)
}

test "a block covers at least one tick" {
  expect decode(block_of("", ticks: 1)).blocks.size == 1
  expect decode(block_of("", ticks: 0)).blocks.size == 0
}

test "a block that lost its last byte never borrows one from the block after it" {
  // Among so many checksums, some end in the "D" that the next block begins with.
  next = record(WriterSettings { board: 1 }, [(0, :pulse(0, [1]))])[0]
  for block in record(WriterSettings { block_ticks: 1 }, [(2000, :unlock)]) {
    file = block[..block.size - 1] + next
    expect decode(file).blocks == decode(next).blocks and old_reader_finds_samples(file)
  }
}

test "a file that stops partway through a block keeps the blocks before it" {
  blocks = three_blocks()
  size = each(1..blocks[1].size)
  expect decode(blocks[0] + blocks[1][..size])
    == Decoded { blocks: decode(blocks[0]).blocks, damage: [Damage { at: blocks[0].size, size }] }
}
