// The old C reader. old_reader.c answers the port.
//
// The old reader takes a single board's blocks, so the glue sorts a file by board first. It finds
// the blocks with the old code too, so that nothing it says depends on the new reader.

import ./blocks { Channel }

// Some of one board's samples. The three lists have an item for each.
pub data Batch { board: u8, channels: List<Channel>, clocks: List<u32>, values: List<u16> }
  where channels.size == values.size and clocks.size == values.size

pub foreign type OldFile

pub port OldReader {
  OldFile.open(contents: [u8]) -> OldFile

  // Goes through the boards from the lowest, and gives each channel's samples in order.
  OldFile.next_batch(edit self) -> Batch?
}
