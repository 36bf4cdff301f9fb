// Lays one board's blocks along a count of ticks that never wraps or goes back.

import ./blocks { Block, clock_period }

// A block, and the ticks that it covers. Every tick equals the board's clock, modulo its period.
pub data Span {
  start: Int,
  is_continuation: Bool,  // whether it comes straight after the span before, with nothing missing
  block: Block,
}

pub fn Span.end(self) -> Int { @start + @block.ticks }

// Blocks may be missing for exactly one turn of the clock, and the clock may jump though no block
// is missing, so both numbers have to match.
fn continues(previous: Block, next: Block) -> Bool {
  next.sequence == previous.sequence +% 1 and next.clock == previous.clock +% previous.ticks
}

// Nothing says how long a break was, so it's taken to be the shortest that fits the clock.
fn start_after(previous: Span, clock: u32) -> Int {
  previous.end() + (clock - previous.end()).floor_mod(clock_period)
}

pub fn lay_out(take board_blocks: List<Block>) -> List<Span> {
  var spans = List<Span>()
  for block in take board_blocks {
    (start, is_continuation) = match spans.last() {
      some(last) => (start_after(last, block.clock), continues(last.block, block))
      none => (Int(block.clock), false)
    }

    spans.push(Span { start, is_continuation, block })
  }

  spans
}
