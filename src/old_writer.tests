import codec
import crc

fn without_trailer(block: [u8]) -> Text { codec.hex(block[..block.size - 5]) }

test "a block has the bytes that FORMAT.md gives, without its quiet samples" {
  var writer =
    Writer.open(WriterSettings { board: 7, sequence: 2, clock: 0x01020304, threshold: 5 })
  writer.marker(0xa1a2a3a4a5a6)
  for value in [u16(4), 5, 0x1234, 0] {
    writer.advance(1)
    writer.sample(3, value)
  }

  writer.unlock()
  [block] = writer.finish() else panic("expected one block")

  header = "44524231 07 02000000 04030201 05000000 1c00"
  records = "02 00000000 a6a5a4a3a2a1  03 04000000  01 02000000 03 0200 0500 3412"
  expect without_trailer(block) == "{header} {records}".replace(" ", "")
  expect block.le32(block.size - 5) == crc.crc32(0, block[..block.size - 5])
  expect block.last() == 0xe0
}

test "a pulse is split where a block ends, and the clock and the sequence wrap" {
  var writer =
    Writer.open(WriterSettings { sequence: 0xffffffff, clock: 0xffffffff, block_ticks: 2 })
  for value in [u16(1), 2] {
    writer.advance(1)
    writer.sample(0, value)
  }

  expected = [
    "44524231 00 ffffffff ffffffff 02000000 0a00  01 01000000 00 0100 0100",
    "44524231 00 00000000 01000000 01000000 0a00  01 00000000 00 0100 0200",
  ]

  expect writer.finish().map(block => without_trailer(block))
    == expected.map(block => block.replace(" ", ""))
}

test "a block that fills up is sent early" {
  var writer = Writer.open(WriterSettings { block_ticks: 1_000_000 })
  for _ in 0..2100 {
    for channel in 0..16 { writer.sample(u8(channel), 9) }
    writer.advance(1)
  }

  [full, _] = writer.finish() else panic("expected two blocks")
  expect 65_000 < full.size <= 19 + 65_535 + 5
}

test "a tick takes one sample for each channel, and one signal" {
  var writer = Writer.open(WriterSettings {})
  writer.sample(0, 9)
  writer.marker(0)
  expect writer.sample(0, 9) fails glue.LibraryError { .. }
  expect writer.marker(1) fails glue.LibraryError { .. }
  expect writer.unlock() fails glue.LibraryError { .. }
}
