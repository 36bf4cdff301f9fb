// The old C block writer, which the tests use to play a board. old_writer.c answers the port.

import glue

pub type Channel = u8 where it < 16
pub type MarkerTime = Int where 0 <= it < 1 << 48

pub data WriterSettings {
  board: u8 = 0,
  sequence: u32 = 0,  // the number of the first block
  clock: u32 = 0,     // what the board's clock reads at first
  block_ticks: u32 = 100,
  threshold: u16 = 1,  // samples below this are quiet
} where block_ticks > 0

pub foreign type Writer

pub port OldWriter {
  Writer.open(settings: WriterSettings) -> Writer

  // These three happen at the current tick, which takes one sample for each channel, and one marker
  // or unlock.
  Writer.sample(edit self, channel: Channel, value: u16) fails glue.LibraryError
  Writer.marker(edit self, time: MarkerTime) fails glue.LibraryError
  Writer.unlock(edit self) fails glue.LibraryError

  Writer.advance(edit self, ticks: u32)

  // Ends the recording after the current tick, and returns the bytes of each block.
  Writer.finish(take self) -> List<List<u8>>
}
