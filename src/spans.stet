// Lays one board's blocks along a count of ticks that never wraps or goes back.

import ./blocks { Block, clock_period, is_well_formed }

// A block, and the ticks that it covers. Every tick equals the board's clock, modulo its period.
pub data Span {
  start: Int,
  is_continuation: Bool,  // whether it comes straight after the span before, with nothing missing
  follows_gap: Bool = false,  // whether blocks are missing just before it
  block: Block,
} where 0 <= start <= Int.max_value() - block.ticks

pub fn Span.end(self) -> Int { @start + @block.ticks }

// Whether these are the one right way to lay out those blocks.
pub spec fn is_layout_of(spans: [Span], blocks: [Block]) -> Bool {
  spans.size == blocks.size and every i, span in spans {
    span.block == blocks[i]
      and span.start % clock_period == blocks[i].clock
      and if i == 0 {
        span.start < clock_period and not span.is_continuation
      } else {
        0 <= span.start - (spans[i - 1].start + blocks[i - 1].ticks) < clock_period
          and span.is_continuation == not is_break(blocks[i - 1], blocks[i])
          and span.follows_gap == is_gap(blocks[i - 1], blocks[i])
      }
  }
}

// A block is missing between these two, or the clock jumped.
pub spec fn is_break(previous: Block, next: Block) -> Bool {
  next.sequence != (previous.sequence + 1) % (1 << 32)
    or next.clock != (previous.clock + previous.ticks) % (1 << 32)
}

// A gap is a break at which the sequence number skips ahead, by less than half of its range.
spec fn is_gap(previous: Block, next: Block) -> Bool {
  1 < (Int(next.sequence) - previous.sequence).floor_mod(1 << 32) < 1 << 31
}

// What the later steps rely on: no two spans share a tick, and a continuation leaves no gap.
pub spec fn is_orderly(spans: [Span]) -> Bool {
  every j, span in spans {
    is_well_formed(span.block)
      and (every i in 0..j { spans[i].start + spans[i].block.ticks <= span.start })
      and if span.is_continuation {
        j > 0 and spans[j - 1].start + spans[j - 1].block.ticks == span.start
      }
  }
}

// Blocks may be missing for exactly one turn of the clock, and the clock may jump though no block
// is missing, so both numbers have to match.
fn continues(previous: Block, next: Block) -> Bool {
  next.sequence == previous.sequence +% 1 and next.clock == previous.clock +% previous.ticks
}

// The sequence goes back, and not ahead, where a block is repeated or a board has restarted.
fn skips_blocks(previous: Block, next: Block) -> Bool {
  1 < next.sequence -% previous.sequence < 1 << 31
}

// Nothing says how long a break was, so it's taken to be the shortest that fits the clock.
fn start_after(previous: Span, clock: u32) -> Int {
  previous.end() + (clock - previous.end()).floor_mod(clock_period)
}

pub fn lay_out(take board_blocks: List<Block>) -> List<Span> {
  claim is_layout_of(result, old board_blocks)
  claim if every block in old board_blocks { is_well_formed(block) } { is_orderly(result) }

  var spans = List<Span>()
  for block in take board_blocks {
    (start, is_continuation) = match spans.last() {
      some(last) => (start_after(last, block.clock), continues(last.block, block))
      none => (Int(block.clock), false)
    }

    follows_gap = spans.last() is some(last) and skips_blocks(last.block, block)
    spans.push(Span { start, is_continuation, follows_gap, block })
  }

  spans
}
