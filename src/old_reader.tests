import ./old_writer { WriterSettings }
import ./recording { joined, record }

// Returns each sample's board, channel, clock and value.
fn read_all(contents: [u8]) -> List<(u8, u8, u32, u16)> {
  var file = OldFile.open(contents), samples = List<(u8, u8, u32, u16)>()
  while file.next_batch() is some(batch) {
    for i, value in batch.values {
      samples.push((batch.board, batch.channels[i], batch.clocks[i], value))
    }
  }

  samples
}

test "the old reader gives back what the old writer was given" {
  settings = WriterSettings { board: 2, clock: 0xfffffffe, block_ticks: 3 }
  blocks = record(settings, [(0, :marker(5)), (1, :pulse(15, [7, 0xffff, 9])), (20, :unlock)])
  expect read_all(joined(blocks)) == [(2, 15, 0xffffffff, 7), (2, 15, 0, 0xffff), (2, 15, 1, 9)]
}

test "a file of mixed boards is read one board at a time" {
  last = record(WriterSettings { board: 255, block_ticks: 1 }, [(0, :pulse(0, [1, 2]))])
  first = record(WriterSettings { board: 0, block_ticks: 1 }, [(0, :pulse(0, [3, 4]))])
  expect read_all(joined([last[0], first[0], last[1], first[1]]))
    == [(0, 0, 0, 3), (0, 0, 1, 4), (255, 0, 0, 1), (255, 0, 1, 2)]
}

test "a damaged block is skipped" {
  var blocks = record(WriterSettings { block_ticks: 1 }, [(0, :pulse(0, [1, 2, 3]))])
  blocks[1][27] ^= 1
  expect read_all(joined(blocks)) == [(0, 0, 0, 1), (0, 0, 2, 3)]
  expect read_all([]) == []
}
