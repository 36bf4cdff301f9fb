# The readout block format
A board has 16 channels, and takes a 16-bit sample of each at every *tick* of its own clock. The clock has 32 bits, and wraps. The board cuts time into blocks, and leaves out the *quiet* samples, which are those below its threshold.

A file is a series of blocks. Blocks from different boards may be mixed in any way, but each board's stay in the order that it wrote them. All numbers are unsigned and little-endian.

## A block
| Bytes | Field |
|-|-|
| 4 | `DRB1` |
| 1 | the board's number |
| 4 | sequence number: one more than that of the board's last block, and it wraps |
| 4 | the clock at the block's first tick, which is where the board's last block ended |
| 4 | how many ticks the block covers, at least 1 |
| 2 | the size of the records |
| that size | the records |
| 4 | the CRC-32 of all of the above, as in gzip |
| 1 | the end mark, 0xE0 |

Without the end mark, a block that had lost its last byte could take the `D` of the next block for the end of its checksum.

## A record
Each begins with its kind (1 byte) and its offset (4 bytes), which counts ticks from the start of the block, and lies inside it.

| Kind | Name | Then | Meaning |
|-|-|-|-|
| 1 | run | channel (1), count (2), samples (2 each) | One channel's samples on at least one tick in a row, all inside the block |
| 2 | marker | time (6) | The timing unit sent every board this reading of the shared clock |
| 3 | unlock | nothing | The board's clock lost its lock |

A channel's runs are in order, and don't overlap. Markers and unlocks are *signals*. They're in order too, with at most one on a tick.

A pulse that's still going when a block ends is split: one run reaches the end of that block, and another starts at offset 0 of the next.

## Damage
A block that breaks any rule above is damaged, and none of it is used. A reader tries again at each later byte until it finds an intact block.
